import grace { Draft, Id, Queue }
import ./helpers { add, at, released }

test "an action waits for all that it relies on, and then goes in the same call" {
  var queue = Queue<Text>.new()
  copy_files = add(edit queue, "copy", 10s)
  verify = add(edit queue, "verify", 20s)
  _ = add(edit queue, "purge", 1s, [copy_files, verify, copy_files])
  expect released(edit queue, 19s) == ["copy"]
  expect released(edit queue, 20s) == ["verify", "purge"]
}

test "an action still has its own period when what it relies on has gone" {
  var queue = Queue<Text>.new()
  first = add(edit queue, "first", 0s)
  _ = add(edit queue, "second", 5s, [first])
  expect released(edit queue, 0s) == ["first"]
  _ = add(edit queue, "third", 6s, [first])
  expect released(edit queue, 4s) == [] and released(edit queue, 6s) == ["second", "third"]
}

test "an objection holds back the dependents too, even approved ones" {
  var queue = Queue<Text>.new()
  backup = add(edit queue, "backup", 0s)
  purge = queue.submit(Draft { payload: "purge", relies_on: [backup] }, 1h, at(0s), ["ann"])
  queue.approve(purge, "ann", 1, at(0s))
  _ = queue.object(backup, "bo", "wrong disk")
  expect queue.upcoming() is none
  expect queue.withdraw_objection(backup, "bo", 1)
  expect released(edit queue, 1s) == ["backup", "purge"]
}

test "an edit can swap which action goes first" {
  var queue = Queue<Text>.new()
  a = add(edit queue, "a", 1s)
  b = add(edit queue, "b", 9s, [a])
  queue.revise(b, Draft { payload: "b" }, at(0s), may_drop: true)
  queue.revise(a, Draft { payload: "a", relies_on: [b] }, at(0s))
  expect released(edit queue, 9s) == ["b", "a"]
}

test "an edit that would make an action wait for itself is refused" {
  var queue = Queue<Text>.new()
  a = add(edit queue, "a", 1s)
  b = add(edit queue, "b", 1s, [a])
  c = add(edit queue, "c", 1s, [b])
  other = each(a, b, c)
  expect queue.revise(a, Draft { payload: "new", relies_on: [other] }, at(1s)) fails :circular(
    named
  ) and named == other
  expect released(edit queue, 1s) == ["a", "b", "c"]
}

test "a long cycle is refused, whichever side of it has more links" {
  var queue = Queue<Text>.new()
  roots = List.filled_by(each(0, 500), _ => add(edit queue, "root", 0s))
  first = add(edit queue, "first", 0s)
  var last = first
  for _ in 0..100 { last = add(edit queue, "link", 0s, [last]) }
  last = add(edit queue, "last", 0s, roots + [last])
  for _ in 0..each(0, 500) { _ = add(edit queue, "leaf", 0s, [first]) }
  apart = add(edit queue, "apart", 0s, roots)

  circular = Draft<Text> { payload: "first", relies_on: [apart, last] }
  expect queue.revise(first, circular, at(0s)) fails :circular(named) and named == last
  queue.revise(first, Draft { payload: "first", relies_on: [apart] }, at(0s))
  expect released(edit queue, 0s)[roots.size] == "apart" and queue.waiting() == []
}

test "an action can't rely on one that doesn't exist yet, such as itself" {
  var queue = Queue<Text>.new()
  expect add(edit queue, "a", 1s, [Id(1)]) fails :unknown(_)
  expect queue.waiting() == []
}
