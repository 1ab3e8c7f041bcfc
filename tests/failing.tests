// Attempts that fail, and the pauses and stalls that follow.

import grace { Draft, Queue, Started, Upcoming }
import ./helpers { add, at, released }

test "a failed action keeps its approval, and takes its turn from the end of its pause" {
  var queue = Queue<Text>.new()
  purge = queue.submit(Draft { payload: "purge" }, 1000s, at(0s), ["ann"])
  send = add(edit queue, "send", 30s)
  queue.approve(purge, "ann", 1, at(1s))
  expect queue.start(at(1s)) == Started { id: purge, attempt: 1 }
  before = queue.save()
  expect queue.report_failed(purge, 1, "busy", at(5s), each(-1s, -1us)) fails :negative_delay
  expect queue.status(purge) == :running and queue.save() == before

  queue.report_failed(purge, 1, "busy", at(5s), 60s)
  expect queue.get(purge) is some(action) and action.revision == 1 and action.approvals.has("ann")
  expect queue.upcoming() == Upcoming { id: send, at: at(30s) }
  expect queue.start(at(65s)) == Started { id: send, attempt: 1 }
  expect queue.start(at(65s) - 1us) is none
  expect queue.start(at(65s)) == Started { id: purge, attempt: 2 }
  expect queue.report_done(purge, 1) fails :wrong_attempt(_)
  expect queue.report_failed(purge, 1, "late", at(65s)) fails :wrong_attempt(_)
  expect queue.running() == [purge, send]
}

test "an edit keeps a pause, and a resume keeps an objection" {
  var queue = Queue<Text>.new()
  send = add(edit queue, "send", 10s)
  _ = queue.start(at(10s))
  queue.report_failed(send, 1, "no route", at(10s), 60s)
  queue.revise(send, Draft { payload: "second" }, at(20s))
  expect queue.get(send)?.period_ends == at(30s)
  expect queue.upcoming() == Upcoming { id: send, at: at(70s) }
  expect released(edit queue, 69s) == []
  queue.revise(send, Draft { payload: "third" }, at(69s))
  expect queue.upcoming() == Upcoming { id: send, at: at(79s) }

  _ = queue.object(send, "bo", "wait")
  expect queue.start(at(100s)) is none
  queue.resume(send)
  expect queue.start(at(100s)) is none
  expect queue.withdraw_objection(send, "bo", 1)
  expect released(edit queue, 100s) == ["third"]
}

test "a failure with no pause stalls an action until it's resumed" {
  var queue = Queue<Text>.new()
  backup = add(edit queue, "backup", 10s)
  purge = add(edit queue, "purge", 0s, [backup])
  _ = queue.start(at(10s))
  queue.report_failed(backup, 1, "disk full", at(11s))
  expect queue.waiting() == [backup, purge] and queue.stalled() == [backup]
  expect queue.upcoming() is none and released(edit queue, 1000s) == []
  expect queue.report_done(backup, 1) fails :wrong_attempt(_)
  queue.revise(backup, Draft { payload: "backup elsewhere" }, at(1000s))
  expect queue.stalled() == [backup] and queue.upcoming() is none

  queue.resume(backup)
  expect queue.stalled() == [] and queue.upcoming() == Upcoming { id: backup, at: at(1010s) }
  expect queue.start(at(1010s)) == Started { id: backup, attempt: 2 }
  expect queue.get(backup)?.attempts is some(attempts)
    and attempts.count == 2
    and attempts.latest_began == at(1010s)
    and attempts.latest_failure == "disk full"
}

test "a resume ends even the longest pause, and otherwise changes nothing" {
  var queue = Queue<Text>.new()
  send = add(edit queue, "send", 10s)
  before = queue.save()
  queue.resume(send)
  expect queue.save() == before

  _ = queue.start(at(10s))
  queue.report_failed(send, 1, "", at(1h), Duration.from_ms(Int.max_value()))
  expect released(edit queue, 24h * 365 * 10_000) == [] and queue.stalled() == []
  queue.resume(send)
  expect queue.upcoming() == Upcoming { id: send, at: at(10s) }
}

test "a stalled action can be canceled, and is then no longer listed" {
  var queue = Queue<Text>.new()
  send = add(edit queue, "send", 0s)
  _ = queue.start(at(0s))
  queue.report_failed(send, 1, "no such address", at(1s))
  expect queue.cancel(send).size == 1 and queue.stalled() == []
  expect queue.resume(send) fails :canceled(_)
}
