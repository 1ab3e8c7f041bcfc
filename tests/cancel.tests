import grace { Draft, Id, Queue }
import ./helpers { add, at, released }

test "a cancellation takes each dependent once, as previewed, and nothing else" {
  var queue = Queue<Text>.new()
  base = add(edit queue, "base", 1s)
  top = add(edit queue, "top", 1s, [base])
  left = add(edit queue, "left", 1s, [top])
  right = add(edit queue, "right", 1s, [top])
  bottom = add(edit queue, "bottom", 1s, [left, right, base])
  _ = add(edit queue, "other", 1s, [base])

  expect queue.preview_cancel(top).actions == [top, left, right, bottom]
  expect queue.cancel(top).map(action => action.draft.payload) == ["top", "left", "right", "bottom"]
  expect queue.status(bottom) == :canceled
  expect released(edit queue, 1h) == ["base", "other"]
}

test "it's too late once the action is released, and its dependents are left alone" {
  var queue = Queue<Text>.new()
  send = add(edit queue, "send", 1s)
  archive = add(edit queue, "archive", 1h, [send])
  expect released(edit queue, 1s) == ["send"]
  expect queue.preview_cancel(send) fails :too_late(_)
  expect queue.cancel(send) fails :too_late(_)
  expect queue.waiting() == [archive]
}

test "an action that has matured can be canceled until it's released" {
  var queue = Queue<Text>.new()
  first = add(edit queue, "first", 0s)
  second = add(edit queue, "second", 0s, [first])
  expect queue.release_next(at(1h))?.id == first
  expect queue.cancel(second).size == 1 and released(edit queue, 1h) == []
}

test "an action that no longer relies on another isn't taken with it" {
  var queue = Queue<Text>.new()
  a = add(edit queue, "a", 1s)
  b = add(edit queue, "b", 1s, [a])
  queue.revise(b, Draft { payload: "b" }, at(0s), may_drop: true)
  expect queue.cancel(a).size == 1 and released(edit queue, 1s) == ["b"]
}

test "a canceled action stays canceled, and nothing can rely on it" {
  var queue = Queue<Text>.new()
  send = add(edit queue, "send", 1s)
  other = add(edit queue, "other", 1s)
  _ = queue.cancel(send)
  expect queue.preview_cancel(send).actions == [] and queue.cancel(send).is_empty()
  expect queue.revise(send, Draft { payload: "again" }, at(0s)) fails :canceled(_)
  expect queue.object(send, "ann", "wait") fails :canceled(_)
  expect add(edit queue, "archive", 1s, [send]) fails :canceled(_)
  expect queue.revise(other, Draft { payload: "b", relies_on: [send] }, at(0s)) fails :canceled(_)
  expect released(edit queue, 1h) == ["other"]
}

test "an unknown action can't be canceled" {
  var queue = Queue<Text>.new()
  expect queue.cancel(Id(1)) fails :unknown(_)
}
