import bytes
import codec
import grace { Draft, Id, Queue, Saved }
import json

// The moment that's this long after a test's start.
pub fn at(elapsed: Duration) -> Moment { Moment.epoch() + elapsed }

// Submits an action at the test's start.
pub fn add(edit queue: Queue<Text>, payload: Str, delay: Duration, relies_on: [Id] = []) -> Id {
  queue.submit(Draft { payload, relies_on }, delay, at(0s))
}

// Releases all that can go, and returns the payloads.
pub fn released(edit queue: Queue<Text>, elapsed: Duration) -> List<Text> {
  queue.release(at(elapsed)).map(action => action.draft.payload)
}

pub type Route = direct | json | bytes

pub fn carried(saved: Saved<Text>, route: Route) -> Saved<Text> {
  match route {
    :direct => saved
    :json => json.decode_saved<Saved<Text>>(json.encode(saved))
    :bytes => bytes.try_decode<Saved<Text>>(bytes.encode(saved)) else panic("it was just written")
  }
}

pub fn from_hex(hex: Str) -> Saved<Text> {
  bytes.try_decode<Saved<Text>>(codec.from_hex(hex) else panic("it's hex"))
    else panic("the save can't be read")
}

// A save without its checksum, as earlier versions wrote. Only that kind loads once it's changed.
pub fn unchecked(saved: Saved<Text>) -> Saved<Text> { Saved { ..saved, checksum: none } }

pub fn without(saved: Saved<Text>, lost: [Int]) -> Saved<Text> {
  Saved {
    ..saved,
    waiting: saved.waiting.filter(action => not lost.has(Int(action.id))),
    canceled: saved.canceled.filter(id => not lost.has(Int(id))),
  }
}
