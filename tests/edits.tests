import grace { Draft, Queue }
import ./helpers { add, at, released }

test "an edit restarts the period, even one that's over" {
  var queue = Queue<Text>.new()
  send = add(edit queue, "Helo", 30s)
  edited = each(0s, 29s, 1h)
  queue.revise(send, Draft { payload: "Hello" }, at(edited))
  expect released(edit queue, edited + 30s - 1us) == []
  expect released(edit queue, edited + 30s) == ["Hello"]
  expect queue.revise(send, Draft { payload: "Hi" }, at(2h)) fails :too_late(_)
}

test "an edit clears the approvals, and one that was on its way is refused" {
  var queue = Queue<Text>.new()
  pay = queue.submit(Draft { payload: "pay 5" }, 1h, at(0s), approvers: ["ann", "bo"])
  for party in ["ann", "bo"] { queue.approve(pay, party, 1, at(1s)) }
  queue.revise(pay, Draft { payload: "pay 500" }, at(2s))
  expect released(edit queue, 3s) == []

  queue.approve(pay, "ann", 2, at(4s))
  expect queue.approve(pay, "bo", each(0, 1, 3), at(4s)) fails :wrong_revision(2)
  expect released(edit queue, 5s) == []

  queue.approve(pay, "bo", 2, at(6s))
  expect released(edit queue, 6s) == ["pay 500"]
}

test "an edit doesn't get rid of an objection" {
  var queue = Queue<Text>.new()
  purge = add(edit queue, "purge", 1s)
  queue.object(purge, "ann", "wait")
  queue.revise(purge, Draft { payload: "purge" }, at(1s))
  expect released(edit queue, 1h) == []
}

test "an edit after the clock was set back doesn't shorten the period" {
  var queue = Queue<Text>.new()
  send = add(edit queue, "Helo", 30s)
  queue.revise(send, Draft { payload: "Hello" }, at(-1h))
  expect released(edit queue, 29s) == [] and released(edit queue, 30s) == ["Hello"]
}

test "a purge can't get ahead of its backup by an edit that gives only a payload" {
  var queue = Queue<Text>.new()
  backup = add(edit queue, "backup", 1h)
  queue.object(backup, "bo", "wrong disk")
  draft = Draft<Text> { payload: "purge", subjects: ["disk"], relies_on: [backup] }
  purge = queue.submit(draft, 0s, at(0s))
  queue.revise(purge, Draft { payload: "purge old" }, at(1s)) catch _ {}
  expect released(edit queue, 1s) == [] and queue.affecting("disk") == [purge]
}
