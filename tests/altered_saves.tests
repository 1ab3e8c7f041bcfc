// Saves in which one value has been lost or changed.

import bytes { Anywhere, Bytes }
import grace { Action, Altered, Id, Queue, Saved }
import json { Json, Tree }
import random
import ./helpers { Route, add, carried, from_hex, load, patched, released }
import ./model { some_queue }

// One action has been released. A purge waits for a backup, and a payment for Bo.
fn held_back() -> Queue<Text> {
  var queue = Queue<Text>.new()
  _ = add(edit queue, "send", 0s)
  _ = add(edit queue, "purge", 0s, [add(edit queue, "backup", 1h)])
  _ = queue.object(add(edit queue, "pay", 0s), "bo", "wait")
  expect released(edit queue, 0s) == ["send"]
  queue
}

test "a save is refused if one wrong value would let an action go" {
  (good, bad) = each(
    (`"bo":"wait"`, ""),
    (`"relies_on":[2]`, `"relies_on":[]`),
    (`"relies_on":[2]`, `"relies_on":[1]`),
    (`"id":2`, `"id":1`),
    (`T01:00:00`, `T00:00:00`),
  )

  expect load(patched(json.encode(held_back().save()), good, bad)) fails Altered {}
}

test "a save loads with only a payload changed, and holds back all that it did" {
  payload = each("backup", "another backup")
  var queue = load(patched(json.encode(held_back().save()), "backup", payload))
  expect queue.get(Id(2))?.draft.payload == payload and released(edit queue, 0s) == []
}

// That queue, as it was written before there were checksums or objection numbers.
const earlier_json = `{"submitted":4,"waiting":[`
  + `{"id":2,"draft":{"payload":"backup","subjects":[],"relies_on":[]},"revision":1,"delay":3600,`
  + `"approvers":[],"period_ends":"1970-01-01T01:00:00.000Z","objections":{},"approvals":[]},`
  + `{"id":3,"draft":{"payload":"purge","subjects":[],"relies_on":[2]},"revision":1,"delay":0,`
  + `"approvers":[],"period_ends":"1970-01-01T00:00:00.000Z","objections":{},"approvals":[]},`
  + `{"id":4,"draft":{"payload":"pay","subjects":[],"relies_on":[]},"revision":1,"delay":0,`
  + `"approvers":[],"period_ends":"1970-01-01T00:00:00.000Z","objections":{"bo":"wait"},`
  + `"approvals":[]}],"canceled":[],"released":1}`

const earlier_hex = "857425fab2c7db72e8f6fa400100a30aa001731bfa3004579e5dd85df9b28eb909bfa3e7e0e083"
  + "d02caa440d4c60466261636b757040601b00a493d60260011b00a493d660e0e083d02caa440d4c6045707572"
  + "6765410260000360010060e0e083d02caa440d4c6043706179406000046242626f447761697401006004"

test "an earlier version's save loads, and is checked once it has been saved again" {
  var queue =
    Queue.restore(each(json.decode_saved<Saved<Text>>(earlier_json), from_hex(earlier_hex)))
  expect queue.status(Id(1)) == :released and queue.waiting() == [Id(2), Id(3), Id(4)]
  expect queue.get(Id(4))?.objection_number("bo") == 0
  if each(false, true) {
    queue = Queue.restore(carried(queue.save(), each(Route.all)))
  }

  expect queue.object(Id(4), "cy", "wait") == 1 and queue.withdraw_objection(Id(4), "bo", 0)

  saved = carried(queue.save(), each(Route.all))
  expect Queue.restore(saved).save() == saved
  expect load(patched(json.encode(saved), `"relies_on":[2]`, `"relies_on":[]`)) fails Altered {}
}

test "a save that still gives the same queue loads, as when a database has sorted it" (seed: u32) {
  var rng = random.new(seed)
  queue = some_queue(edit rng)
  saved = queue.save()
  var tree = as_tree(Saved {
    ..saved,
    waiting: saved.waiting.reversed(),
    canceled: saved.canceled.reversed(),
  })

  tree.sort()
  _ = tree.remove(["released", "checksum", "neither"][rng.below(3)])
  loaded = Queue.restore(json.decode_saved<Saved<Int>>(tree.json()))
  expect outside_payloads(loaded) == outside_payloads(queue)
}

// The rest know nothing of a save's fields, so they try one that's added later too.

fn blank_payloads(edit tree: Tree) {
  match edit tree {
    :list(items) => for edit item in items { blank_payloads(edit item) }
    :object(fields) => fields.edit_each((name, value) => {
      if name == "payload" { value = :null } else { blank_payloads(edit value) }
    })
    else => {}
  }
}

fn as_tree<T: Json>(value: T) -> Tree { Tree.read_json(json.encode(value)) else panic("it's JSON") }

// All that a caller can see of a queue, apart from its payloads.
fn outside_payloads<T: Json + Copy + Owned>(queue: Queue<T>) -> (List<Text>, List<Action<Int?>>) {
  var statuses = List<Text>(), actions = List<Action<T>>()
  while queue.status(Id(statuses.size + 1)) is some(status) {
    statuses.push(status.name)
    if queue.get(Id(statuses.size)) is some(action) { actions.push(action) }
  }

  var tree = as_tree(actions)
  blank_payloads(edit tree)
  (statuses, json.decode<List<Action<Int?>>>(tree.json()))
}

fn check_refused_or_same<T: Json + Copy + Owned>(saved: Saved<T>?, queue: Queue<T>) {
  loaded = Queue.restore(saved else return) catch _ { return }
  expect outside_payloads(loaded) == outside_payloads(queue)
}

fn flipped(whole: [u8], bit: Int) -> List<u8> {
  var damaged = copy whole
  damaged[bit / 8] ^= u8(1 << (bit % 8))
  damaged
}

// Tries a change to each bit that `is_tried` picks. The JSON is read in the lax way, which skips a
// field whose name was hit.
fn check_bits<T: Json + Bytes<Anywhere> + Copy + Owned>(queue: Queue<T>, is_tried: fn() -> Bool) {
  text = json.encode(queue.save())
  for bit in 0..8 * text.size {
    if not is_tried() { continue }
    damaged = flipped(text, bit).into_text() else continue
    check_refused_or_same(json.try_decode<Saved<T>>(damaged), queue)
  }

  binary = bytes.encode(queue.save())
  for bit in 0..8 * binary.size {
    if is_tried() {
      check_refused_or_same(bytes.try_decode<Saved<T>>(flipped(binary, bit)), queue)
    }
  }
}

test "no one-bit change to that save loads as another queue" { check_bits(held_back(), () => true) }

test "a one-bit change to any save never loads as another queue" (seed: u32) {
  var rng = random.new(seed)
  check_bits(some_queue(edit rng), () => rng.below(40) == 0)
}

// Every way to take one member or item out of a tree, or to put `change` of one in its place.
fn damaged_copies(tree: Tree, change: fn(Str, Tree) -> Tree) -> List<Tree> {
  var copies = List<Tree>()
  match tree {
    :list(items) => for index, item in items {
      copies.push(:list(items[..index] + items[index + 1..]))
      for other in [change("", item)] + damaged_copies(item, change) {
        copies.push(:list(items[..index] + [other] + items[index + 1..]))
      }
    }
    :object(fields) => for index, name in fields.names {
      value = fields.values[index]
      var damaged = copy tree
      _ = damaged.remove(name)
      copies.push(damaged)
      for other in [change(name, value)] + damaged_copies(value, change) {
        _ = damaged.put(name, other)
        copies.push(damaged)
      }
    }
    else => {}
  }

  copies
}

test "any save with one value lost or changed never loads as another queue" (seed: u32) {
  var rng = random.new(seed), seen = Map<Text, List<Tree>>()
  queue = some_queue(edit rng)

  // A value that has stood under the same name in some save is the likeliest to be accepted.
  _ = damaged_copies(as_tree(some_queue(edit rng).save()), (name, value) => {
    seen.get_or_insert(name, []).push(value)
    value
  })

  copies = damaged_copies(as_tree(queue.save()), (name, _) => {
    rng.choice(seen.get(name) else return :null) else :null
  })

  for damaged in copies {
    check_refused_or_same(json.try_decode<Saved<Int>>(damaged.json()), queue)
  }
}
