import grace { Draft, Id, Queue, Upcoming }
import ./helpers { add, at, released }

fn add_for_two(edit queue: Queue<Text>) -> Id {
  queue.submit(Draft { payload: "change" }, 1h, at(0s), approvers: ["ann", "bo", "ann"])
}

test "an action goes early once all its approvers agree" {
  var queue = Queue<Text>.new()
  change = add_for_two(edit queue)
  queue.approve(change, "ann", 1, at(1s))
  queue.approve(change, "ann", 1, at(2s))
  expect released(edit queue, 3s) == []

  queue.approve(change, "bo", 1, at(4s))
  queue.approve(change, "bo", 1, at(5s))
  expect queue.upcoming() == Upcoming { id: change, at: at(4s) }
  expect released(edit queue, 5s) == ["change"]
  expect queue.approve(change, "bo", 1, at(6s)) fails :too_late(_)
}

test "an action needs no approval once its period is over" {
  var queue = Queue<Text>.new()
  _ = add_for_two(edit queue)
  expect released(edit queue, 1h) == ["change"]
}

test "a late approval doesn't put an action off" {
  var queue = Queue<Text>.new()
  change = add_for_two(edit queue)
  for party in ["ann", "bo"] { queue.approve(change, party, 1, at(2h)) }
  expect queue.upcoming() == Upcoming { id: change, at: at(1h) }
}

test "only a named approver can approve" {
  var queue = Queue<Text>.new()
  change = add_for_two(edit queue)
  send = add(edit queue, "send", 1h)
  expect queue.approve(change, "cy", 1, at(1s)) fails :not_an_approver
  expect queue.approve(send, "ann", 1, at(1s)) fails :not_an_approver
  expect released(edit queue, 2s) == []
}

test "approvals don't override an objection, even the approver's own" {
  var queue = Queue<Text>.new()
  change = add_for_two(edit queue)
  objector = each("ann", "cy")
  _ = queue.object(change, objector, "wait")
  for party in ["ann", "bo"] { queue.approve(change, party, 1, at(1s)) }
  expect released(edit queue, 2s) == []
  expect queue.withdraw_objection(change, objector, 1)
  expect released(edit queue, 2s) == ["change"]
}
