// Submits that replace the older actions on their subjects.

import grace { Draft, Id, Queue, Refusal, Replacement, Saved, Upcoming }
import ./helpers { Route, at, carried }

fn on(subjects: [Text], relies_on: [Int] = []) -> Draft<Text> {
  Draft { payload: subjects.join("+"), subjects, relies_on: relies_on.map(number => Id(number)) }
}

// Submits the drafts at the test's start, so that they're numbered from 1.
fn queue_of(drafts: [Draft<Text>], delay: Duration) -> Queue<Text> {
  var queue = Queue<Text>.new()
  for draft in drafts { _ = queue.submit(draft, delay, at(0s)) }
  queue
}

fn numbers(actions: [grace.Action<Text>]) -> List<Int> { actions.map(action => Int(action.id)) }

// The new action's number, and those of the canceled ones.
fn outcome(replacement: Replacement<Text>) -> (Int, List<Int>) {
  (Int(replacement.id), numbers(replacement.canceled))
}

// Returns why a replacing submit is refused, and checks that it changes nothing.
fn refusal(edit queue: Queue<Text>, draft: Draft<Text>, delay: Duration = 0s) -> Refusal? {
  before = queue.save()
  _ = queue.submit_replacing(draft, delay, at(1s)) catch why {
    expect queue.save() == before
    return why
  }

  none
}

test "a correction isn't overwritten by the slower change that it replaces" {
  var queue = queue_of([on(["timeout"])], 100s)
  expect outcome(queue.submit_replacing(on(["timeout"]), 10s, at(5s))) == (2, [1])
  expect queue.affecting("timeout") == [Id(2)]
  expect numbers(queue.release(at(14s))) == []
  expect numbers(queue.release(at(15s))) == [2]
  expect numbers(queue.release(at(100s))) == []
}

test "one shared subject is enough, and dependents go too, but not what they relied on" {
  var queue = queue_of(
    [
      on(["disk"]),
      on(["a", "x"], [1]),
      on(["mail"], [2]),
      on(["b"], [3]),
      on(["a", "b"]),
      on(["x"]),
    ],
    10s,
  )

  expect outcome(queue.submit_replacing(on(["b", "a", "b"], [1]), 0s, at(1s))) == (7, [2, 3, 4, 5])
  expect queue.affecting("mail") == []
  expect numbers(queue.release(at(10s))) == [1, 7, 6]
}

test "a replacement goes by the edited drafts, and lists actions in the order of submission" {
  var queue = queue_of([on(["log"]), on(["a"]), on(["a"])], 10s)
  queue.revise(Id(1), on(["log"], [2]), at(1s))
  queue.revise(Id(3), on(["b"]), at(1s), may_drop: true)
  expect outcome(queue.submit_replacing(on(["a"]), 10s, at(2s))) == (4, [1, 2])
  expect queue.waiting() == [Id(3), Id(4)]
}

test "a preview lists the nearest first, and a replacement lists the same in order of submission" {
  var queue = queue_of([on(["a"]), on(["b"], [1]), on(["c"], [2]), on(["d"], [1])], 10s)
  preview = queue.preview_cancel(Id(1))
  expect preview.actions == [Id(1), Id(2), Id(4), Id(3)]
  expect preview.subjects == ["a", "b", "d", "c"]
  expect outcome(queue.submit_replacing(on(["a"]), 0s, at(0s))) == (5, [1, 2, 3, 4])
}

test "paused, stalled, approved, held and matured actions are replaced, and pass nothing on" {
  var queue = queue_of([on(["s"]), on(["s"])], 0s)
  _ = queue.submit(on(["s"]), 100s, at(0s), ["ann"])
  for delay in [100s, 1s] { _ = queue.submit(on(["s"]), delay, at(0s)) }
  for _ in 0..2 { _ = queue.start(at(0s)) }
  queue.report_failed(Id(1), 1, "busy", at(1s), 60s)
  queue.report_failed(Id(2), 1, "gone", at(1s))
  queue.approve(Id(3), "ann", 1, at(1s))
  _ = queue.object(Id(4), "bo", "wait")
  before = queue.save()

  replacement = queue.submit_replacing(on(["s"]), 30s, at(2s), ["ann"])
  expect outcome(replacement) == (6, [1, 2, 3, 4, 5]) and replacement.canceled == before.waiting
  expect replacement.canceled[3].objections.get("bo") == "wait"
  expect queue.stalled() == []
  expect queue.get(Id(6)) is some(action)
    and action.revision == 1
    and action.approvers == Set.of(["ann"])
    and action.approvals.is_empty()
    and action.objections.is_empty()
    and action.attempts is none
  expect queue.upcoming() == Upcoming { id: Id(6), at: at(32s) }
}

test "what refuses a plain submit refuses a replacing one, which then uses no id" {
  var queue = queue_of([on(["s"]), on(["s"])], 10s)
  _ = queue.cancel(Id(2))
  expect refusal(edit queue, on(["s"]), -1s) == :negative_delay
  expect refusal(edit queue, on(["s"], [9])) == :unknown(Id(9))
  expect refusal(edit queue, on(["s"], [2])) == :canceled(Id(2))
  expect queue.upcoming() == Upcoming { id: Id(1), at: at(10s) }
  expect queue.submit(on([]), 0s, at(1s)) == Id(3)
}

test "a queue that has no ids left replaces nothing" {
  saved = queue_of([on(["s"])], 10s).save()
  var queue =
    Queue.restore(Saved { ..saved, submitted: Size.largest(), released: none, checksum: none })
  expect refusal(edit queue, on(["s"])) == :out_of_numbers
}

test "a released action, another spelling and a lack of subjects are no match" {
  var queue = queue_of([on(["s"])], 0s)
  expect numbers(queue.release(at(0s))) == [1]
  for draft in [on(["S"]), on([])] { _ = queue.submit(draft, 10s, at(0s)) }
  expect outcome(queue.submit_replacing(on(["s"]), 10s, at(0s))) == (4, [])
  expect outcome(queue.submit_replacing(on([]), 10s, at(0s))) == (5, [])
  expect queue.status(Id(1)) == :released and queue.waiting() == [Id(2), Id(3), Id(4), Id(5)]
}

test "neither a restart nor canceling the new action brings a replaced one back" {
  var first = queue_of([on(["s"])], 10s)
  expect outcome(first.submit_replacing(on(["s"]), 10s, at(1s))) == (2, [1])
  var queue = Queue.restore(carried(first.save(), each(Route.all)))
  expect numbers(queue.cancel(Id(2))) == [2]
  expect queue.status(Id(1)) == :canceled
  expect queue.submit(on([], [1]), 0s, at(1s)) fails :canceled(_)
  expect numbers(queue.release(at(100s))) == []
}

test "it's too late to replace a running action, until it's reported on" {
  var queue = queue_of([on(["s"]), on(["t"]), on(["s"])], 0s)
  for _ in 0..2 { _ = queue.start(at(0s)) }
  expect refusal(edit queue, on(["t", "s"])) == :too_late_running(Id(1))
  expect refusal(edit queue, on(["s"], [1, 3])) == :too_late_running(Id(1))
  expect refusal(edit queue, on(["s"]), -1s) == :negative_delay

  _ = queue.report_done(Id(1), 1)
  expect refusal(edit queue, on(["t", "s"])) == :too_late_running(Id(2))
  queue.report_failed(Id(2), 1, "busy", at(1s), 0s)
  expect outcome(queue.submit_replacing(on(["t", "s"], [1]), 0s, at(1s))) == (4, [2, 3])
}

test "a running action on another subject can be relied on, and its dependents replaced" {
  var queue = queue_of([on(["disk"]), on(["s"], [1])], 0s)
  _ = queue.start(at(0s))
  expect outcome(queue.submit_replacing(on(["s"], [1]), 0s, at(1s))) == (3, [2])
  expect queue.running() == [Id(1)] and queue.upcoming() is none
  _ = queue.report_done(Id(1), 1)
  expect numbers(queue.release(at(1s))) == [3]
}

test "a draft can't rely on an action that it would cancel, even as a dependent" {
  var queue = queue_of([on(["s"]), on(["mail"], [1]), on(["log"], [2]), on(["disk"])], 10s)
  expect refusal(edit queue, on(["s"], [1])) == :relies_on_replaced(Id(1))
  expect refusal(edit queue, on(["s"], [4, 3, 1])) == :relies_on_replaced(Id(3))
  expect refusal(edit queue, on(["s"], [1, 9])) == :unknown(Id(9))
  expect refusal(edit queue, on(["s"], [1]), -1s) == :negative_delay
  expect "{Refusal.relies_on_replaced(Id(3))}"
    == "the new action relies on action 3, which it would cancel"
}
