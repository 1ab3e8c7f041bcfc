import bytes { Anywhere, Bytes }
import grace { Draft, Id, Queue, Saved }
import json { Json }

// The moment that's this long after a test's start.
pub fn at(elapsed: Duration) -> Moment { Moment.epoch() + elapsed }

// Submits an action at the test's start.
pub fn add(edit queue: Queue<Text>, payload: Str, delay: Duration, relies_on: [Id] = []) -> Id {
  queue.submit(Draft { payload, relies_on }, delay, at(0s))
}

// Releases all that can go, and returns the payloads.
pub fn released(edit queue: Queue<Text>, elapsed: Duration) -> List<Text> {
  queue.release(at(elapsed)).map(action => action.draft.payload)
}

// The ways for a save to get from one run of a program to the next.
pub type Route = direct | json | bytes

pub fn carried<T: Json + Bytes<Anywhere> + Copy + Owned>(
  saved: Saved<T>,
  route: Route,
) -> Saved<T> {
  match route {
    :direct => saved
    :json => json.decode_saved<Saved<T>>(json.encode(saved)) catch error { panic("{error}") }
    :bytes => bytes.try_decode<Saved<T>>(bytes.encode(saved)) else panic("it was just written")
  }
}

// Restores a queue from JSON. It's read in the lax way, which skips a name that it doesn't know, so
// a test that renames a field shows that the field is missed, and not just that the name is
// strange.
pub fn load(text: Str) -> Queue<Text> { Queue.restore(json.decode<Saved<Text>>(text)) }

// Changes one place in a save's text.
pub fn patched(text: Str, good: Str, bad: Str) -> Text {
  expect text.count(good) == 1
  text.replace(good, bad)
}

// A save without its checksum, as earlier versions wrote. Only that kind loads once it's changed.
pub fn unchecked(saved: Saved<Text>) -> Saved<Text> { Saved { ..saved, checksum: none } }

pub fn without(saved: Saved<Text>, lost: [Int]) -> Saved<Text> {
  Saved {
    ..saved,
    waiting: saved.waiting.filter(action => not lost.has(Int(action.id))),
    canceled: saved.canceled.filter(id => not lost.has(Int(id))),
  }
}
