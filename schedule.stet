// Keeps track of which action goes next, so that a release doesn't have to look at all of them.

import sorted { SortedMap }
import ./action { Id }

// An action that only needs the clock to reach `at`, which may have passed already.
pub data Upcoming { id: Id, at: Moment }

pub type Schedule {
  times: Map<Id, Moment> = Map(),
  agenda: SortedMap<(Moment, Id), ()> = SortedMap.new(),
}

pub fn Schedule.new() -> Schedule { Schedule {} }

// Returns the action with the earliest time. A tie goes to the one that was submitted first.
pub fn Schedule.first(self) -> Upcoming? {
  (at, id) = (try @agenda.first()).key
  Upcoming { id, at }
}

// Sets the time from which an action may go. With none, it doesn't go at all.
pub fn Schedule.set_time(edit self, id: Id, time: Moment?) {
  if @times.swap_remove(id) is some(earlier) { _ = @agenda.remove((earlier, id)) }
  at = time else return
  @times[id] = at
  _ = @agenda.put((at, id), ())
}
