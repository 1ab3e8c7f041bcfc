// Saves in which one value has been lost or changed.

import bytes { Anywhere, Bytes }
import grace { Action, Altered, Id, Queue, Saved }
import json { Json, Tree }
import random
import ./helpers { load, patched, released }
import ./model { some_queue }
import ./save_formats { held_payment }

test "a save is refused if one wrong value would let an action go" {
  (good, bad) = each(
    (`"bo":"wait"`, ""),
    (`"relies_on":[2]`, `"relies_on":[]`),
    (`"relies_on":[2]`, `"relies_on":[1]`),
    (`"id":2`, `"id":1`),
    (`T01:00:00`, `T00:00:00`),
  )

  expect load(patched(json.encode(held_payment().save()), good, bad)) fails Altered {}
}

test "a save loads with only a payload changed, and holds back all that it did" {
  payload = each("backup", "another backup")
  var queue = load(patched(json.encode(held_payment().save()), "backup", payload))
  expect queue.get(Id(2))?.draft.payload == payload and released(edit queue, 0s) == []
}

test "a save that still gives the same queue loads, as when a database has sorted it" (seed: u32) {
  var rng = random.new(seed)
  queue = some_queue(edit rng)
  saved = queue.save()
  var tree = as_tree(Saved {
    ..saved,
    waiting: saved.waiting.reversed(),
    canceled: saved.canceled.reversed(),
  })

  tree.sort()
  _ = tree.remove(["released", "checksum", "neither"][rng.below(3)])
  loaded = Queue.restore(json.decode_saved<Saved<Int>>(tree.json()))
  expect outside_payloads(loaded) == outside_payloads(queue)
}

// The rest know nothing of a save's fields, so they try one that's added later too.

fn blank_payloads(edit tree: Tree) {
  match edit tree {
    :list(items) => for edit item in items { blank_payloads(edit item) }
    :object(fields) => fields.edit_each((name, value) => {
      if name == "payload" { value = :null } else { blank_payloads(edit value) }
    })
    else => {}
  }
}

fn as_tree<T: Json>(value: T) -> Tree { Tree.read_json(json.encode(value)) else panic("it's JSON") }

// All that a caller can see of a queue, apart from its payloads.
fn outside_payloads<T: Json + Copy + Owned>(queue: Queue<T>) -> (List<Text>, List<Action<Int?>>) {
  var statuses = List<Text>(), actions = List<Action<T>>()
  while queue.status(Id(statuses.size + 1)) is some(status) {
    statuses.push(status.name)
    if queue.get(Id(statuses.size)) is some(action) { actions.push(action) }
  }

  var tree = as_tree(actions)
  blank_payloads(edit tree)
  (statuses, json.decode<List<Action<Int?>>>(tree.json()))
}

fn check_refused_or_same<T: Json + Copy + Owned>(saved: Saved<T>?, queue: Queue<T>) {
  loaded = Queue.restore(saved else return) catch _ { return }
  expect outside_payloads(loaded) == outside_payloads(queue)
}

fn flipped(whole: [u8], bit: Int) -> List<u8> {
  var damaged = copy whole
  damaged[bit / 8] ^= u8(1 << (bit % 8))
  damaged
}

// Tries a change to each bit that `is_tried` picks. The JSON is read in the lax way, which skips a
// field whose name was hit.
fn check_bits<T: Json + Bytes<Anywhere> + Copy + Owned>(queue: Queue<T>, is_tried: fn() -> Bool) {
  text = json.encode(queue.save())
  for bit in 0..8 * text.size {
    if not is_tried() { continue }
    damaged = flipped(text, bit).into_text() else continue
    check_refused_or_same(json.try_decode<Saved<T>>(damaged), queue)
  }

  binary = bytes.encode(queue.save())
  for bit in 0..8 * binary.size {
    if is_tried() {
      check_refused_or_same(bytes.try_decode<Saved<T>>(flipped(binary, bit)), queue)
    }
  }
}

test "no one-bit change to that save loads as another queue" {
  check_bits(held_payment(), () => true)
}

test "a one-bit change to any save never loads as another queue" (seed: u32) {
  var rng = random.new(seed)
  check_bits(some_queue(edit rng), () => rng.below(40) == 0)
}

// Every way to take one member or item out of a tree, or to put `change` of one in its place.
fn damaged_copies(tree: Tree, change: fn(Str, Tree) -> Tree) -> List<Tree> {
  var copies = List<Tree>()
  match tree {
    :list(items) => for index, item in items {
      copies.push(:list(items[..index] + items[index + 1..]))
      for other in [change("", item)] + damaged_copies(item, change) {
        copies.push(:list(items[..index] + [other] + items[index + 1..]))
      }
    }
    :object(fields) => for index, name in fields.names {
      value = fields.values[index]
      var damaged = copy tree
      _ = damaged.remove(name)
      copies.push(damaged)
      for other in [change(name, value)] + damaged_copies(value, change) {
        _ = damaged.put(name, other)
        copies.push(damaged)
      }
    }
    else => {}
  }

  copies
}

test "any save with one value lost or changed never loads as another queue" (seed: u32) {
  var rng = random.new(seed), seen = Map<Text, List<Tree>>()
  queue = some_queue(edit rng)

  // A value that has stood under the same name in some save is the likeliest to be accepted.
  _ = damaged_copies(as_tree(some_queue(edit rng).save()), (name, value) => {
    seen.get_or_insert(name, []).push(value)
    value
  })

  copies = damaged_copies(as_tree(queue.save()), (name, _) => {
    rng.choice(seen.get(name) else return :null) else :null
  })

  for damaged in copies {
    check_refused_or_same(json.try_decode<Saved<Int>>(damaged.json()), queue)
  }
}
