import grace { Draft, Id, Queue, Refusal }
import ./helpers { add, at, released }

test "an edit restarts the period, even one that's over" {
  var queue = Queue<Text>.new()
  send = add(edit queue, "Helo", 30s)
  edited = each(0s, 29s, 1h)
  queue.revise(send, Draft { payload: "Hello" }, at(edited))
  expect released(edit queue, edited + 30s - 1us) == []
  expect released(edit queue, edited + 30s) == ["Hello"]
  expect queue.revise(send, Draft { payload: "Hi" }, at(2h)) fails :too_late(_)
}

test "an edit clears the approvals, and one that was on its way is refused" {
  var queue = Queue<Text>.new()
  pay = queue.submit(Draft { payload: "pay 5" }, 1h, at(0s), approvers: ["ann", "bo"])
  for party in ["ann", "bo"] { queue.approve(pay, party, 1, at(1s)) }
  queue.revise(pay, Draft { payload: "pay 500" }, at(2s))
  expect released(edit queue, 3s) == []

  queue.approve(pay, "ann", 2, at(4s))
  expect queue.approve(pay, "bo", each(0, 1, 3), at(4s)) fails :wrong_revision(2)
  expect released(edit queue, 5s) == []

  queue.approve(pay, "bo", 2, at(6s))
  expect released(edit queue, 6s) == ["pay 500"]
}

test "an edit doesn't get rid of an objection" {
  var queue = Queue<Text>.new()
  purge = add(edit queue, "purge", 1s)
  _ = queue.object(purge, "ann", "wait")
  queue.revise(purge, Draft { payload: "purge" }, at(1s))
  expect released(edit queue, 1h) == []
}

test "an edit after the clock was set back doesn't shorten the period" {
  var queue = Queue<Text>.new()
  send = add(edit queue, "Helo", 30s)
  queue.revise(send, Draft { payload: "Hello" }, at(-1h))
  expect released(edit queue, 29s) == [] and released(edit queue, 30s) == ["Hello"]
}

test "an edit has to be marked to drop a link or a subject" {
  var queue = Queue<Text>.new()
  backup = add(edit queue, "backup", 1h)
  _ = queue.object(backup, "bo", "wrong disk")
  draft = Draft<Text> { payload: "purge", subjects: ["disk"], relies_on: [backup] }
  purge = queue.submit(draft, 0s, at(0s))
  bare = Draft<Text> { payload: "purge old" }
  expect queue.revise(purge, bare, at(1s)) fails :drops_link(named) and named == backup
  expect queue.revise(purge, Draft { ..draft, subjects: [] }, at(1s)) fails :drops_subject("disk")
  expect queue.get(purge)?.revision == 1 and queue.affecting("disk") == [purge]
  expect released(edit queue, 1s) == []

  queue.revise(purge, Draft { ..draft, subjects: ["log", "disk"] }, at(1s))
  queue.revise(purge, bare, at(1s), may_drop: true)
  expect queue.get(purge)?.revision == 3 and released(edit queue, 1s) == ["purge old"]
}

test "an edit that starts from the action's draft changes only its payload" {
  var queue = Queue<Text>.new()
  draft = Draft { payload: "purge", subjects: ["disk"], relies_on: [add(edit queue, "backup", 1h)] }
  purge = queue.submit(draft, 0s, at(0s))
  action = queue.get(purge) else panic("it's waiting")
  queue.revise(purge, Draft { ..action.draft, payload: "purge old mail" }, at(1s))
  expect queue.get(purge)?.draft == Draft { ..draft, payload: "purge old mail" }
}

test "an edit can drop a link to a released action but not a running one, and that's checked last" {
  var queue = Queue<Text>.new()
  for name in ["released", "running"] { _ = add(edit queue, name, 0s) }
  id = add(edit queue, "edited", 10s, [Id(1), Id(2)])
  dependent = add(edit queue, "dependent", 10s, [id])
  expect queue.release_next(at(0s))?.id == Id(1) and queue.start(at(0s))?.id == Id(2)

  bare = Draft<Text> { payload: "new" }
  expect queue.revise(id, bare, at(0s)) fails :drops_link(named) and named == Id(2)
  expect queue.revise(id, Draft { ..bare, relies_on: [dependent] }, at(0s)) fails :circular(_)
  expect queue.revise(id, Draft { ..bare, relies_on: [Id(9)] }, at(0s)) fails :unknown(_)
  queue.revise(id, Draft { ..bare, relies_on: [Id(2)] }, at(0s))
}

test "a refused edit names the first that it would drop, in the old draft's order" {
  var queue = Queue<Text>.new()
  for name in ["a", "b", "c"] { _ = add(edit queue, name, 10s) }
  relies_on: List<Id> = [Id(2), Id(3), Id(1), Id(2)]
  draft = Draft<Text> { payload: "old", subjects: ["y", "z", "x", "y"], relies_on }
  id = queue.submit(draft, 10s, at(0s))
  fewer = Draft<Text> { payload: "new", subjects: ["y"], relies_on: [Id(2)] }
  expect queue.revise(id, fewer, at(0s)) fails :drops_link(named) and named == Id(3)
  expect queue.revise(id, Draft { ..fewer, relies_on }, at(0s)) fails :drops_subject("z")

  // To reorder them, or to leave out a repeat, drops nothing.
  tidied = Draft { ..fewer, subjects: ["x", "y", "z"], relies_on: [Id(1), Id(2), Id(3)] }
  queue.revise(id, tidied, at(0s))
}

expect "{Refusal.drops_link(Id(1))}" == "the edit would drop the link to action 1"
expect "{Refusal.drops_subject("disk")}" == `the edit would drop the subject "disk"`
