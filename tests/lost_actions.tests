// Saves that have lost a waiting action or a canceled id.

import grace { Id, Miscounted, Queue, Saved, Started }
import json
import ./helpers { Route, add, at, carried, from_hex, released, without }

fn held_backup() -> Queue<Text> {
  var queue = Queue<Text>.new()
  backup = add(edit queue, "backup", 10s)
  _ = add(edit queue, "purge", 10s, [backup])
  post = add(edit queue, "post", 10s)
  _ = add(edit queue, "send", 0s)
  _ = queue.object(backup, "bo", "wrong disk")
  _ = queue.cancel(post)
  expect released(edit queue, 0s) == ["send"]
  queue
}

fn check_held_backup(queue: Queue<Text>) {
  expect queue.waiting() == [Id(1), Id(2)]
  expect queue.status(Id(3)) == :canceled and queue.status(Id(4)) == :released
  expect queue.get(Id(1)) is some(backup) and backup.objections.get("bo") == "wrong disk"
}

test "a save loads whole, and is refused if it has lost an action or a canceled id" {
  route = each(Route.all)
  saved = held_backup().save()
  check_held_backup(Queue.restore(carried(saved, route)))
  lost: List<Int> = each([1], [2], [1, 2], [3], [1, 2, 3])
  expect Queue.restore(carried(without(saved, lost), route)) fails Miscounted {}
}

test "a save with any other count of its released actions is refused" {
  count = each(Int.min_value(), -1, 0, 2, Int.max_value())
  expect Queue.restore(Saved { ..held_backup().save(), released: count }) fails Miscounted {}
}

// That queue, as it was written before saves could be checked for losses.
const earlier_json = `{"submitted":4,"waiting":[`
  + `{"id":1,"draft":{"payload":"backup","subjects":[],"relies_on":[]},"revision":1,"delay":10,`
  + `"approvers":[],"period_ends":"1970-01-01T00:00:10.000Z","objections":{"bo":"wrong disk"},`
  + `"approvals":[]},`
  + `{"id":2,"draft":{"payload":"purge","subjects":[],"relies_on":[1]},"revision":1,"delay":10,`
  + `"approvers":[],"period_ends":"1970-01-01T00:00:10.000Z","objections":{},"approvals":[]}`
  + `],"canceled":[3]}`

const earlier_hex = "83742572e8f6fa4103a209a001fa3004579e5dd85df9b28eb909bfa3e7e083d02caa440d4c60"
  + "466261636b757040601a809698016242626f4a77726f6e67206469736b011a80969860e083d02caa440d4c60"
  + "4570757267654101601a8096980260011a8096986004"

test "an earlier version's save loads, and can be checked once it has been saved again" {
  earlier = each(json.decode_saved<Saved<Text>>(earlier_json), from_hex(earlier_hex))

  queue = Queue.restore(earlier)
  check_held_backup(queue)
  saved = carried(queue.save(), each(Route.all))
  check_held_backup(Queue.restore(saved))
  expect Queue.restore(without(saved, [1])) fails Miscounted {}
}

test "an earlier version's save still reads a lost action as released" {
  earlier = without(json.decode_saved<Saved<Text>>(earlier_json), [1])
  expect Queue.restore(carried(earlier, each(Route.all))).status(Id(1)) == :released
}

// And as it was written after that, before actions could be started.
const counted_json = earlier_json.replace(`"canceled":[3]`, `"canceled":[3],"released":1`)
const counted_hex = earlier_hex.replace("83742572e8f6fa4103", "847425fab272e8f6fa410301")

test "a save from before there were attempts loads with none, and is still checked" {
  earlier = each(json.decode_saved<Saved<Text>>(counted_json), from_hex(counted_hex))

  var queue = Queue.restore(earlier)
  check_held_backup(queue)
  expect queue.running() == [] and queue.stalled() == []
  expect Queue.restore(without(earlier, [1])) fails Miscounted {}
  expect queue.withdraw_objection(Id(1), "bo", 0)
  expect queue.start(at(10s)) == Started { id: Id(1), attempt: 1 }
}
