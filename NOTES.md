# Notes

## Open questions about the spec
None.

## Rules that always hold
1. No action is started or released while someone objects to it, before everything that it relies on is
   released, while it's stalled or before its pause has passed. Nor does it go before its period is over,
   unless all of its approvers agreed.
2. Nothing is lost: an action that has matured, and that nothing holds back, is released. Actions
   never wait for each other.
3. Nothing is released twice, or goes after it was canceled or replaced.
4. Only a report ends an attempt. Neither time nor a restart does. So an action that was started is handed
   out again, by a start or a release, only after its latest attempt was reported as failed.
5. An edit restarts the period. No action goes early on an approval of a revision from before the
   last edit of that action, or of anything that it then relied on, directly or through others.
6. An edit never changes another action's period, draft or objections. Unless it's marked with `may_drop`,
   it never loses a subject, or a link to an unreleased action.
7. A withdrawal removes only the objection that it names.
8. A cancellation takes the action and all that relies on it, as a preview at that moment would say,
   or else says that it's too late and changes nothing. It never takes a running action.
9. A replacing submit leaves its new action as the only one under its subjects, or else is refused and
   cancels and adds nothing. It's refused while an action on one of those subjects is running, or if its
   draft relies on an action that it would cancel, whether for a shared subject or as a dependent.
10. A queue's own save can always be restored, so long as its payloads read back, and has every action
    as it was.
11. A save that has a count of releases never loads if it has only lost actions, canceled ids or an action's
    attempts. One that was written with a checksum, and has one value lost or changed, never loads as a queue
    that differs outside its payloads. The checksum may miss one such change in a billion, or a forgery.

## Other rules that a user would notice
SPEC.md and README.md give the rest.

Submitting and canceling:
- Parties and subjects are compared byte for byte.
- An action can rely on one that was released, but not on one that's canceled or unknown.
- A replacing submit gives a plain submit's refusal first. Then comes `:too_late_running`, for the
  running action that was submitted first, and then `:relies_on_replaced`, for the first in `relies_on`.
- Canceling a canceled action succeeds, and takes nothing.

Periods and edits:
- An action can go at the very moment that its period ends. A delay of zero is allowed, and a negative
  one is refused. A period that would outlast the range of a Moment ends at the last Moment.
- An action's period runs while it's objected to, and while it waits for another.
- If the clock is set back, releases wait for it to catch up. An edit never ends a period sooner, so after
  a wrong clock, cancel the action and submit it again.
- An edit that changes nothing still restarts the period and clears approvals.
- An edit that only reorders its links or subjects, or leaves out a repeat, drops nothing.

Objections and approvals:
- A withdrawal from an action that isn't waiting is refused, whatever number it names.
- Approving twice counts once. An approval can't be taken back, but an approver can object.

Attempts:
- A pause counts from the time in the report, and has a delay's limits. A negative one is refused as
  `:negative_delay`, but only if the report is for the running attempt.
- A pause that has passed still shows, and sets the action's turn, until it's started or resumed.
- Resuming an action that has no stall or pause succeeds. A resumed action takes its old turn.
- The latest failure's reason stays through an edit, a resume and the next attempt. It may be empty.
- In README.md's loop, a start that couldn't be saved never stalls the action. It can go again at once,
  behind those that were already due.

Saves:
- A save that has lost only its `checksum` or its `released` count loads, since it gives the same queue.
- An earlier version's save keeps its approvals, even those that outlived an edit of a prerequisite
  under that version, since nothing in it marks them.
- A Draft that's read from JSON or bytes needs `subjects` and `relies_on`, even if they're empty.

Ids, revisions, objections and attempts count up to 2^56, which only a made-up save can bring within reach:
- A submit, an edit or an objection that would go past that is refused with `:out_of_numbers`, and the rest
  of the queue works. An edit needs a revision for each dependent that has approvers too, and this refusal
  comes before `:circular`. An objection is refused even if it only replaces a reason.
- A start is refused with `:out_of_attempts` while it's the turn of an action that has none left, so cancel
  that one, object to it or release it.
