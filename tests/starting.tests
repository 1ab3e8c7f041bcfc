// Starting an action, and reporting that it's done.

import grace { Draft, Id, Queue, Refusal, Started, Upcoming }
import ./helpers { add, at, released }

test "a running action holds its dependents until it's reported done" {
  var queue = Queue<Text>.new()
  send = queue.submit(Draft { payload: "send", subjects: ["mail"] }, 10s, at(0s))
  archive = add(edit queue, "archive", 0s, [send])
  post = add(edit queue, "post", 20s)
  expect queue.start(at(9s)) is none
  expect queue.start(at(10s)) == Started { id: send, attempt: 1 }
  expect queue.status(send) == :running and queue.running() == [send]
  expect queue.affecting("mail") == [send] and queue.waiting() == [archive, post]
  expect queue.upcoming() == Upcoming { id: post, at: at(20s) }
  expect released(edit queue, 20s) == ["post"] and queue.upcoming() is none

  expect queue.report_done(send, 1).draft.payload == "send"
  expect queue.status(send) == :released and queue.running() == []
  expect queue.report_done(send, 1) fails :too_late(id) and id == send
  expect queue.start(at(20s)) == Started { id: archive, attempt: 1 }
}

test "it's too late to change a running action, but a draft can come to rely on it" {
  var queue = Queue<Text>.new()
  send = queue.submit(Draft { payload: "send" }, 0s, at(0s), ["ann"])
  archive = add(edit queue, "archive", 0s, [send])
  expect queue.start(at(0s))?.id == send

  before = queue.save()
  expect queue.revise(send, Draft { payload: "edited" }, at(0s)) fails :too_late_running(_)
  expect queue.object(send, "bo", "wait") fails :too_late_running(_)
  expect queue.withdraw_objection(send, "bo", 1) fails :too_late_running(_)
  expect queue.approve(send, "ann", 1, at(0s)) fails :too_late_running(_)
  expect queue.preview_cancel(send) fails :too_late_running(_)
  expect queue.cancel(send) fails :too_late_running(_)
  expect queue.resume(send) fails :too_late_running(_)
  expect queue.save() == before

  label = add(edit queue, "label", 0s, [send])
  expect queue.cancel(archive).map(action => action.id) == [archive]
  expect queue.waiting() == [label] and queue.upcoming() is none

  queue.report_failed(send, 1, "no route", at(5s), 60s)
  expect queue.cancel(send).map(action => action.id) == [send, label]
  expect queue.report_done(send, 1) fails :canceled(_)
  expect queue.report_done(Id(9), 1) fails :unknown(_)
}

expect "{Refusal.too_late_running(Id(1))}" == "it's too late, since action 1 is running"

test "a report is refused unless it's for the attempt that's running" {
  var queue = Queue<Text>.new()
  send = add(edit queue, "send", 0s)
  expect queue.report_done(send, each(0, 1)) fails :wrong_attempt(_)
  _ = queue.start(at(0s))
  before = queue.save()
  attempt = each(Int.min_value(), 0, 2, Int.max_value())
  expect queue.report_done(send, attempt) fails :wrong_attempt(_)
  expect queue.save() == before
}

unique type Voucher { number: Int }

test "a payload that can't be copied is read while it runs, and handed over when it's done" {
  var queue = Queue<Voucher>.new()
  id = queue.submit(Draft { payload: Voucher { number: 7 } }, 0s, at(0s))
  expect queue.start(at(0s)) == Started { id, attempt: 1 }
  expect queue.get(id)?.draft.payload.number == 7
  expect queue.report_done(id, 1).draft.payload.number == 7
}
