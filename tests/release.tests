import grace { Draft, Id, Queue, Upcoming }
import ./helpers { add, at, released }

test "an action is released when its period ends, and only once" {
  var queue = Queue<Text>.new()
  send = add(edit queue, "send", 30s)
  expect queue.upcoming() == Upcoming { id: send, at: at(30s) }
  expect released(edit queue, 30s - 1us) == [] and queue.status(send) == :waiting
  expect released(edit queue, 30s) == ["send"] and queue.status(send) == :released
  expect released(edit queue, 1h) == []
  expect queue.upcoming() is none and queue.get(send) is none
}

test "actions go in the order that they matured, and ties in the order of submission" {
  var queue = Queue<Text>.new()
  for (name, delay) in [("c", 9s), ("a", 0s), ("d", 9s), ("b", 5s), ("e", 11s)] {
    _ = add(edit queue, name, delay)
  }

  expect queue.release_next(at(10s))?.draft.payload == "a"
  expect queue.waiting() == [Id(1), Id(3), Id(4), Id(5)]
  expect released(edit queue, 10s) == ["b", "c", "d"]
}

test "a negative delay is refused" {
  var queue = Queue<Text>.new()
  expect add(edit queue, "send", -1us) fails :negative_delay
  expect queue.status(Id(1)) is none
}

test "the longest delay doesn't wrap around into the past" {
  var queue = Queue<Text>.new()
  _ = queue.submit(Draft { payload: "send" }, Duration.from_ms(Int.max_value()), at(1h))
  expect released(edit queue, 24h * 365 * 10_000) == []
}

test "an id that was never given out has no status" {
  var queue = Queue<Text>.new()
  _ = add(edit queue, "send", 1s)
  expect queue.status(Id(each(Int.min_value(), 0, 2, Int.max_value()))) is none
}
