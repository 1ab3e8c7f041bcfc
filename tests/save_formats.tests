// Checks that each format in pinned.tests still loads, and that today's is still what's written.

import bytes
import codec
import grace { Altered, Draft, Id, Miscounted, Queue, Saved, Started }
import json
import ./helpers { Route, add, at, carried, load, patched, released, unchecked, without }
import ./pinned { Pinned }

// One action is released and one is canceled. An approved purge waits for a backup, which Bo holds.
pub fn busy() -> Queue<Text> {
  var queue = Queue<Text>.new()
  send = add(edit queue, "send", 0s)
  _ = queue.cancel(add(edit queue, "post", 1s))
  _ = released(edit queue, 0s)
  purge = queue.submit(Draft { payload: "purge" }, 1h, at(0s), ["ann"])
  backup = add(edit queue, "backup", 1.5s, [send])
  queue.revise(purge, Draft { payload: "purge", subjects: ["trash"], relies_on: [backup] }, at(1s))
  queue.approve(purge, "ann", 2, at(2s))
  _ = queue.object(backup, "bo", "wrong disk")
  queue
}

// A purge waits for a backup, which Bo holds. Two later actions are canceled and released.
pub fn held_backup() -> Queue<Text> {
  var queue = Queue<Text>.new()
  backup = add(edit queue, "backup", 10s)
  _ = add(edit queue, "purge", 10s, [backup])
  post = add(edit queue, "post", 10s)
  _ = add(edit queue, "send", 0s)
  _ = queue.object(backup, "bo", "wrong disk")
  _ = queue.cancel(post)
  expect released(edit queue, 0s) == ["send"]
  queue
}

pub fn check_held_backup(queue: Queue<Text>) {
  expect queue.waiting() == [Id(1), Id(2)]
  expect queue.status(Id(3)) == :canceled and queue.status(Id(4)) == :released
  expect queue.get(Id(1)) is some(backup) and backup.objections.get("bo") == "wrong disk"
}

// One action has been released. A purge waits for a backup, and a payment for Bo.
pub fn held_payment() -> Queue<Text> {
  var queue = Queue<Text>.new()
  _ = add(edit queue, "send", 0s)
  _ = add(edit queue, "purge", 0s, [add(edit queue, "backup", 1h)])
  _ = queue.object(add(edit queue, "pay", 0s), "bo", "wait")
  expect released(edit queue, 0s) == ["send"]
  queue
}

// A purge waits for a running backup. One more action is paused, and one is stalled.
pub fn mid_work() -> Queue<Text> {
  var queue = Queue<Text>.new()
  for name in ["backup", "send", "post"] { _ = add(edit queue, name, 0s) }
  _ = add(edit queue, "purge", 0s, [Id(1)])
  for number in 1..=3 {
    expect queue.start(at(0s)) == Started { id: Id(number), attempt: 1 }
  }

  queue.report_failed(Id(2), 1, "busy", at(1s), 60s)
  queue.report_failed(Id(3), 1, "gone", at(1s))
  queue
}

// Returns a save as it's read from its JSON, and as it's read from its bytes.
fn decoded(save: Pinned) -> List<Saved<Text>> {
  binary = codec.from_hex(save.hex) else panic("it's hex")
  [
    json.decode_saved<Saved<Text>>(save.json),
    bytes.try_decode<Saved<Text>>(binary) else panic("the save can't be read"),
  ]
}

test "a save is written in format 4, and reads back" {
  (queue, save) = each((busy(), pinned.busy_v4), (mid_work(), pinned.mid_work_v4))
  expect json.encode(queue.save()) == save.json
  expect codec.hex(bytes.encode(queue.save())) == save.hex
  expect each(decoded(save)) == queue.save()
}

test "an earlier format is read with all that it says, and no more" {
  counted = each(decoded(each(pinned.busy_v2, pinned.busy_v3)))
  expect json.encode(counted) == pinned.busy_v2.json
  expect each(decoded(pinned.busy_v1)) == Saved { ..counted, released: none }
}

test "a queue from any earlier format carries on where it was saved" {
  save = each(pinned.busy_v1, pinned.busy_v2, pinned.busy_v3)
  var queue = Queue.restore(each(decoded(save)))
  expect queue.status(Id(1)) == :released and queue.status(Id(2)) == :canceled
  expect queue.affecting("trash") == [Id(3)]
  expect queue.preview_cancel(Id(4)).actions == [Id(4), Id(3)]
  expect released(edit queue, 2h) == []
  expect queue.withdraw_objection(Id(4), "bo", 0)
  expect released(edit queue, 2s) == ["backup", "purge"]
  expect add(edit queue, "next", 1s) == Id(5)
}

test "format 1 loads, and is checked for losses once it has been saved again" {
  queue = Queue.restore(each(decoded(pinned.held_backup_v1)))
  check_held_backup(queue)
  saved = carried(queue.save(), each(Route.all))
  check_held_backup(Queue.restore(saved))
  expect Queue.restore(without(saved, [1])) fails Miscounted {}
}

test "format 1 still reads a lost action as released" {
  earlier = without(each(decoded(pinned.held_backup_v1)), [1])
  expect Queue.restore(carried(earlier, each(Route.all))).status(Id(1)) == :released
}

test "format 2 loads with no attempts, and is checked for losses" {
  earlier = each(decoded(pinned.held_backup_v2))
  var queue = Queue.restore(earlier)
  check_held_backup(queue)
  expect queue.running() == [] and queue.stalled() == []
  expect Queue.restore(without(earlier, [1])) fails Miscounted {}
  expect queue.withdraw_objection(Id(1), "bo", 0)
  expect queue.start(at(10s)) == Started { id: Id(1), attempt: 1 }
}

test "format 3 is read with its running, paused and stalled actions" {
  expect each(decoded(pinned.mid_work_v3)) == unchecked(mid_work().save())
}

test "format 3 loads, and is checked for changes once it has been saved again" {
  var queue = Queue.restore(each(decoded(pinned.held_payment_v3)))
  expect queue.status(Id(1)) == :released and queue.waiting() == [Id(2), Id(3), Id(4)]
  expect queue.get(Id(4))?.objection_number("bo") == 0
  if each(false, true) {
    queue = Queue.restore(carried(queue.save(), each(Route.all)))
  }

  expect queue.object(Id(4), "cy", "wait") == 1 and queue.withdraw_objection(Id(4), "bo", 0)

  saved = carried(queue.save(), each(Route.all))
  expect Queue.restore(saved).save() == saved
  expect load(patched(json.encode(saved), `"relies_on":[2]`, `"relies_on":[]`)) fails Altered {}
}
