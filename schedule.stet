// Keeps track of which action goes next, so that a release doesn't have to look at all of them.

import sorted { SortedMap }
import ./action { Id }
import ./index { Index }

// An action that only needs the clock to reach `at`, which may have passed already.
pub data Upcoming { id: Id, at: Moment }

pub type Schedule {
  times: Map<Id, Moment> = Map(),

  // A link says that one action waits for another. It's kept in both directions.
  prerequisites: Index<Id> = Index.new(),
  dependents: Index<Id> = Index.new(),

  // The actions that have a time, and that wait for no other.
  agenda: SortedMap<(Moment, Id), ()> = SortedMap.new(),
}

pub fn Schedule.new() -> Schedule { Schedule {} }

// Returns the action with the earliest time. A tie goes to the one that was submitted first.
pub fn Schedule.first(self) -> Upcoming? {
  (at, id) = (try @agenda.first()).key
  Upcoming { id, at }
}

// Sets the time from which an action may go. With none, it doesn't go at all.
pub fn Schedule.set_time(edit self, id: Id, time: Moment?) {
  if @times.swap_remove(id) is some(earlier) { _ = @agenda.remove((earlier, id)) }
  at = time else return
  @times[id] = at
  if not @prerequisites.has_key(id) { _ = @agenda.put((at, id), ()) }
}

pub fn Schedule.waits_for(self, id: Id, prerequisite: Id) -> Bool {
  @prerequisites.has(id, prerequisite)
}

// Makes an action wait for these others, and for no more.
pub fn Schedule.set_prerequisites(edit self, id: Id, prerequisites: [Id]) {
  for prerequisite in @prerequisites.ids(id) { @unlink(id, prerequisite) }
  for prerequisite in prerequisites { @link(id, prerequisite) }
}

// Forgets an action, so that nothing waits for it any more.
pub fn Schedule.remove(edit self, id: Id) {
  @set_time(id, none)
  @set_prerequisites(id, [])
  for dependent in @dependents.ids(id) { @unlink(dependent, id) }
}

// Returns an action and all that wait for it, directly or through others, nearest first.
pub fn Schedule.with_dependents(self, id: Id) -> List<Id> {
  var found: List<Id> = [id]
  var seen = Set.of(found), next = 0
  while next < found.size {
    for dependent in @dependents.ids(found[next]) {
      if seen.add(dependent) { found.push(dependent) }
    }

    next += 1
  }

  found
}

fn Schedule.link(edit self, id: Id, prerequisite: Id) {
  @prerequisites.add(id, prerequisite)
  @dependents.add(prerequisite, id)
  if @times.get(id) is some(at) { _ = @agenda.remove((at, id)) }
}

fn Schedule.unlink(edit self, id: Id, prerequisite: Id) {
  @prerequisites.remove(id, prerequisite)
  @dependents.remove(prerequisite, id)
  if not @prerequisites.has_key(id) and @times.get(id) is some(at) { _ = @agenda.put((at, id), ()) }
}
