# Notes

## Open questions about the spec
- **What do subjects decide?** The spec gives no rule for them, so they hold nothing back. They're
  for finding the actions that affect something, and for showing what a cancellation touches. If
  actions on one subject went in order, "restore this file" would wait behind "empty the trash".
  A caller who wants an order says so with `relies_on`.
- **Who has to approve an early release?** Every approver that was named when the action was
  submitted. With none named, it can't go early.
- **Who may edit, object or cancel?** Anyone whom the calling program lets. The package takes its
  word for who a party is.
- **When is it too late?** Once the action has been released, and not as soon as its period is over.
- **Can an edit change the delay or the approvers?** No, since that would be an early release that
  nobody approved.
- **Does a save have to stand up to tampering?** No. It has no checksum, so an action that's deleted
  from it reads as released, and its dependents can go. Keeping it intact is up to the caller.

## Rules that always hold
1. Nothing takes effect before its period is over, unless all of its approvers agreed.
2. Nothing takes effect while someone objects to it.
3. Nothing takes effect before the actions that it relies on.
4. An edit restarts the period, and no approval of the earlier version counts.
5. A cancellation takes the action and all that relies on it, just as previewed, or else says that
   it's too late and changes nothing.
6. Nothing takes effect twice, or after it was canceled.
7. Nothing is lost: an action that has matured, and that nothing holds back, is released. Actions
   never wait for each other.
8. A queue's own save can always be restored, and has every action as it was.

## Other rules that a user would notice
- An action can go at the very moment that its period ends. A delay of zero is allowed, and a negative
  one is refused. A period that would outlast the range of a Moment ends at the last Moment.
- Of the actions that can go, the one that matured or was fully approved first goes first. A tie goes
  to the one that was submitted first.
- An action's period runs while it's objected to, and while it waits for another.
- A party has one objection to an action, and objecting again replaces its reason. Withdrawing one
  that isn't there returns false.
- Approving twice counts once. An approval can't be taken back, but an approver can object.
- Approval waives only the period, and not an objection or the wait for another action.
- Every edit restarts the period, even one that changes nothing. It doesn't restart the dependents'
  periods or clear their approvals.
- An action can rely on one that was released, but not on one that's canceled or unknown.
- Canceling a canceled action succeeds, and takes nothing.
- A cancellation takes the dependents that there are when it's called, which may differ from an
  earlier preview if the queue has changed since.
- If the clock is set back, releases wait for it to catch up, and an edit never ends a period sooner.
- Ids and revisions count up to 2^56, which only a made-up save can bring within reach. A submit or
  an edit that would go past that is refused with `:out_of_numbers`, and the rest of the queue works.
- Parties and subjects are compared byte for byte.
