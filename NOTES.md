# Notes

## Open questions about the spec
None.

## Rules that always hold
1. Nothing takes effect before its period is over, unless all of its approvers agreed.
2. Nothing takes effect while someone objects to it.
3. Nothing takes effect before the actions that it relies on.
4. An edit restarts the period. No action goes early on an approval of a revision from before the
   last edit of that action, or of anything that it then relied on, directly or through others.
5. A cancellation takes the action and all that relies on it, as a preview at that moment would say,
   or else says that it's too late and changes nothing. It never takes a running action.
6. Nothing is released twice, or goes after it was canceled. An action that was started is handed out
   again, by a start or a release, only after its latest attempt was reported as failed.
7. Nothing is lost: an action that has matured, and that nothing holds back, is released. Actions
   never wait for each other.
8. A queue's own save can always be restored, so long as its payloads read back, and has every action
   as it was. One that has a count of releases, and has only lost actions, canceled ids or an action's
   attempts, never can.
9. An edit never changes another action's period, draft or objections.
10. No attempt starts under an objection, before the period is over or waived, or before everything
    that the action relies on is released.
11. Only a report ends an attempt. Neither time nor a restart does.
12. An action doesn't go while it's stalled, or before its pause has passed, even if it's approved.
13. Right after a replacing submit succeeds, the new action is the only one found under its subjects.
14. An action that was replaced never takes effect.
15. A refused replacing submit cancels nothing and adds nothing.
16. A replacing submit is refused while an action on one of its subjects is running.
17. A replacing submit is refused if its draft relies on an action that it would cancel, whether for a
    shared subject or as a dependent.
18. An unmarked edit never loses a subject, or a link to an unreleased action.
19. A withdrawal removes only the objection that it names.
20. A new save with one value lost or changed never loads as a queue that differs outside its payloads.
    Missing one such change in a billion is acceptable, and so is missing a deliberate forgery.

## Other rules that a user would notice
- Subjects hold nothing back. A caller who wants an order says so with `relies_on`.
- A replacing submit gives a plain submit's refusal first. Then comes `:too_late_running`, for the
  running action that was submitted first, and then `:relies_on_replaced`, for the first in `relies_on`.
- Every named approver has to agree to an early release. With none named, an action can't go early.
- The caller decides who may act, and the package takes its word for who a party is.
- It's too late once an action is running or released, and not as soon as its period is over.
- An edit can't change the delay or the approvers.
- An edit that only reorders its links or subjects, or leaves out a repeat, drops nothing.
- A cancellation takes the dependents that there are when it's called, whatever an earlier preview said.
- Canceled ids are kept for good, so every save grows by an id for each one.
- An edit that adds a link in the middle of a very long chain, or is refused as `:circular`, may be
  slow: about 2 ms in a chain of 20,000.
- An action can go at the very moment that its period ends. A delay of zero is allowed, and a negative
  one is refused. A period that would outlast the range of a Moment ends at the last Moment.
- Of the actions that can go, the one that matured or was fully approved first goes first. A tie goes
  to the one that was submitted first. The end of a pause counts instead, if it's later.
- A pause counts from the time in the report, and has a delay's limits. A negative one is refused as
  `:negative_delay`, but only if the report is for the running attempt.
- In README.md's loop, a start that couldn't be saved still counts as an attempt. It never stalls the
  action, which can go again at once, behind those that were already due.
- A pause that has passed still shows, and sets the action's turn, until it's started or resumed.
- Resuming an action that has no stall or pause succeeds. A resumed action takes its old turn.
- The latest failure's reason stays through an edit, a resume and the next attempt. It may be empty.
- An action's period runs while it's objected to, and while it waits for another.
- A party has one objection to an action, and objecting again replaces it, even with the same reason.
  So an objection that's retried takes a new number, and only that one withdraws it.
- A withdrawal from an action that isn't waiting is refused, whatever number it names.
- Approving twice counts once. An approval can't be taken back, but an approver can object.
- Approval waives only the period, and not an objection or the wait for another action.
- Every edit restarts the period and clears approvals, even one that changes nothing.
- An action can rely on one that was released, but not on one that's canceled or unknown.
- Canceling a canceled action succeeds, and takes nothing.
- If the clock is set back, releases wait for it to catch up.
- An edit never ends a period sooner. After a wrong clock, cancel the action and submit it again.
- Ids and revisions count up to 2^56, which only a made-up save can bring within reach. A submit or
  an edit that would go past that is refused with `:out_of_numbers`, and the rest of the queue works.
  That counts the revisions of the dependents that have approvers, and comes before `:circular`.
- An action's objections count as far. Another is then refused with `:out_of_numbers`, even if it only
  replaces a reason, and those that are open stay open.
- Attempts count as far. A start is refused with `:out_of_attempts` while it's the turn of an action
  that has none left, so cancel that one, object to it or release it.
- An earlier version's save keeps its approvals, even those that outlived an edit of a prerequisite
  under that version, since nothing in it marks them.
- A save that has lost only its `checksum` or its `released` count loads, since it gives the same queue.
- A Draft that's read from JSON or bytes needs `subjects` and `relies_on`, even if they're empty.
- Parties and subjects are compared byte for byte.
