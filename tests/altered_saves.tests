// Saves in which one value has been lost or changed.

import grace { Id, Queue, Saved }
import json
import ./helpers { add, released }

// One action has been released. A purge waits for a backup, and a payment for Bo.
fn held_back() -> Queue<Text> {
  var queue = Queue<Text>.new()
  _ = add(edit queue, "send", 0s)
  _ = add(edit queue, "purge", 0s, [add(edit queue, "backup", 1h)])
  _ = queue.object(add(edit queue, "pay", 0s), "bo", "wait")
  expect released(edit queue, 0s) == ["send"]
  queue
}

fn load_with(saved: Saved<Text>, good: Str, bad: Str) -> Queue<Text> {
  text = json.encode(saved)
  expect text.count(good) == 1
  Queue.restore(json.decode_saved<Saved<Text>>(text.replace(good, bad)))
}

test "a save is refused if one wrong value would let an action go" {
  (good, bad) = each(
    (`"bo":"wait"`, ""),
    (`"relies_on":[2]`, `"relies_on":[]`),
    (`"relies_on":[2]`, `"relies_on":[1]`),
    (`"id":2`, `"id":1`),
    (`T01:00:00`, `T00:00:00`),
  )

  expect load_with(held_back().save(), good, bad) fails _
}

test "a save loads with only a payload changed, and holds back all that it did" {
  payload = each("backup", "another backup")
  var queue = load_with(held_back().save(), "backup", payload)
  expect queue.get(Id(2))?.draft.payload == payload and released(edit queue, 0s) == []
}
