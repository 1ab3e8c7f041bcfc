// Which refusal a call gets for an action of each status, and how it's worded.

import grace { Draft, Id, Queue, Refusal }
import ./helpers { add, at }

// Action 1 is released, 2 is running, 3 is canceled and 4 is waiting.
fn one_of_each_status() -> Queue<Text> {
  var queue = Queue<Text>.new()
  for name in ["released", "running", "canceled", "waiting"] { _ = add(edit queue, name, 0s) }
  _ = queue.release_next(at(0s))
  _ = queue.start(at(0s))
  _ = queue.cancel(Id(3))
  queue
}

test "a report is refused for its action or its attempt before it's refused for its pause" {
  var queue = one_of_each_status()
  (id, attempt, expected) = each(
    (Id(1), 1, Refusal.too_late(Id(1))),
    (Id(2), 1, Refusal.negative_delay),
    (Id(2), 2, Refusal.wrong_attempt(Id(2))),
    (Id(3), 1, Refusal.canceled(Id(3))),
    (Id(4), 1, Refusal.wrong_attempt(Id(4))),
    (Id(5), 1, Refusal.unknown(Id(5))),
  )

  expect queue.report_failed(id, attempt, "busy", at(0s), -1s) fails why and why == expected
  expect queue.running() == [Id(2)]
}

test "a refusal is shown in words" {
  var queue = one_of_each_status()
  expect queue.cancel(Id(5)) fails why and "{why}" == "there's no action 5"
  expect queue.resume(Id(3)) fails why and "{why}" == "action 3 has been canceled"
  expect queue.report_done(Id(4), 1) fails why
    and "{why}" == "that attempt of action 4 isn't running"
  expect queue.report_failed(Id(2), 1, "busy", at(0s), -1s) fails why
    and "{why}" == "a delay can't be negative"
  expect queue.approve(Id(4), "ann", 9, at(0s)) fails why
    and "{why}" == "that party isn't one of the action's approvers"
  expect queue.revise(Id(4), Draft { payload: "edited", relies_on: [Id(4)] }, at(0s)) fails why
    and "{why}" == "relying on action 4 would make the action wait for itself"
}
