import grace { Draft, Id, Queue }
import ./helpers { at, released }

fn add_on(edit queue: Queue<Text>, subjects: [Text], delay: Duration, relies_on: [Id] = []) -> Id {
  queue.submit(Draft { payload: subjects.join("+"), subjects, relies_on }, delay, at(0s))
}

test "a subject lists the actions that are waiting to affect it" {
  var queue = Queue<Text>.new()
  a = add_on(edit queue, ["trash", "trash"], 1s)
  b = add_on(edit queue, ["inbox", "trash"], 1h)
  c = add_on(edit queue, ["trash"], 1h)
  expect queue.affecting("trash") == [a, b, c] and queue.affecting("sent") == []

  _ = released(edit queue, 1s)
  expect queue.affecting("trash") == [b, c]

  queue.revise(b, Draft { payload: "b", subjects: ["sent", "trash"] }, at(1s), may_drop: true)
  expect queue.affecting("inbox") == [] and queue.affecting("sent") == [b]

  _ = queue.cancel(b)
  expect queue.affecting("trash") == [c]
}

test "sharing a subject neither orders actions nor cancels them together" {
  var queue = Queue<Text>.new()
  purge = add_on(edit queue, ["trash"], 1h)
  _ = add_on(edit queue, ["trash", "inbox"], 1s)
  expect queue.preview_cancel(purge).actions == [purge]
  expect released(edit queue, 1s) == ["trash+inbox"]
}

test "a preview names each subject that the cancellation touches, once" {
  var queue = Queue<Text>.new()
  first = add_on(edit queue, ["trash", "inbox"], 1s)
  _ = add_on(edit queue, ["sent"], 1s)
  _ = add_on(edit queue, ["inbox", "archive"], 1s, [first])
  expect queue.preview_cancel(first).subjects == ["trash", "inbox", "archive"]
}
