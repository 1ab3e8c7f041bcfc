import grace { Draft, Id, Queue }

// The moment that's this long after a test's start.
pub fn at(elapsed: Duration) -> Moment { Moment.epoch() + elapsed }

// Submits an action at the test's start.
pub fn add(edit queue: Queue<Text>, payload: Str, delay: Duration, relies_on: [Id] = []) -> Id {
  queue.submit(Draft { payload, relies_on }, delay, at(0s))
}

// Releases all that can go, and returns the payloads.
pub fn released(edit queue: Queue<Text>, elapsed: Duration) -> List<Text> {
  queue.release(at(elapsed)).map(action => action.draft.payload)
}
