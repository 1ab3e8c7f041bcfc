// Keeps track of which action goes next, so that a release doesn't have to look at all of them.

part cycles, proofs/knots

import sorted { SortedMap }
import ./action { Id }
import ./index { Index }

// An action that only needs the clock to reach `at`, which may have passed already.
pub data Upcoming { id: Id, at: Moment }

pub type Schedule {
  times: Map<Id, Moment> = Map(),

  // A link says that one action waits for another. It's kept in both directions.
  prerequisites: Index<Id> = Index.new(),
  dependents: Index<Id> = Index.new(),

  // The actions that have a time, and that wait for no other.
  agenda: SortedMap<(Moment, Id), ()> = SortedMap.new(),
}
  claim every a: Id, b: Id { @prerequisites.has(a, b) == @dependents.has(b, a) }
  claim @agenda.is_valid()
  claim every at: Moment, id: Id {
    @agenda.has((at, id)) == (@times.get(id) == at and not @prerequisites.has_key(id))
  }

pub fn Schedule.new() -> Schedule {
  claim every id: Id { result.time(id) is none }
  claim every a: Id, b: Id { not result.waits_for(a, b) }
  claim result.is_acyclic()

  Schedule {}
}

pub spec fn Schedule.time(self, id: Id) -> Moment? { @times.get(id) }

pub fn Schedule.waits_for(self, id: Id, prerequisite: Id) -> Bool {
  @prerequisites.has(id, prerequisite)
}

pub spec fn Schedule.is_free(self, id: Id) -> Bool {
  every other: Id { not @waits_for(id, other) }
}

// Returns the action with the earliest time. A tie goes to the one that was submitted first.
pub fn Schedule.first(self) -> Upcoming? {
  claim if result is some(first) { @time(first.id) == first.at and @is_free(first.id) }
  claim every id: Id {
    if @time(id) is some(at) and @is_free(id) { result is some(first) and first.at <= at }
  }

  claim every id: Id {
    if result is some(first) and @time(id) == first.at and @is_free(id) { first.id <= id }
  }

  (at, id) = (try @agenda.first()).key
  Upcoming { id, at }
}

// Sets the time from which an action may go. With none, it doesn't go at all.
pub fn Schedule.set_time(edit self, id: Id, time: Moment?) {
  claim every a: Id {
    @time(a) == if a == id { time } else { (old self).time(a) }
  }

  claim identical(@prerequisites, old @prerequisites)

  if @times.swap_remove(id) is some(earlier) { _ = @agenda.remove((earlier, id)) }
  at = time else return
  @times[id] = at
  if not @prerequisites.has_key(id) { _ = @agenda.put((at, id), ()) }
}

// Makes an action wait for these others, and for no more.
pub fn Schedule.set_prerequisites(edit self, id: Id, prerequisites: [Id]) {
  claim identical(@times, old @times)
  claim every a: Id, b: Id {
    @waits_for(a, b) == if a == id { prerequisites.has(b) } else { (old self).waits_for(a, b) }
  }

  claim if (old self).can_wait_for(id, prerequisites) { @is_acyclic() }

  earlier = @prerequisites.ids(id)
  for done, prerequisite in earlier {
    invariant every a: Id, b: Id {
      @waits_for(a, b) == ((old self).waits_for(a, b) and not (a == id and earlier[..done].has(b)))
    }

    @unlink(id, prerequisite)
  }

  for done, prerequisite in prerequisites {
    invariant every a: Id, b: Id {
      @waits_for(a, b)
        == if a == id { prerequisites[..done].has(b) } else { (old self).waits_for(a, b) }
    }

    @link(id, prerequisite)
  }

  proof allowed_links(old @prerequisites, @prerequisites, id, prerequisites)
}

// Forgets an action, so that nothing waits for it any more.
pub fn Schedule.remove(edit self, id: Id) {
  claim every a: Id {
    @time(a) == if a == id { none } else { (old self).time(a) }
  }

  claim every a: Id, b: Id {
    @waits_for(a, b) == ((old self).waits_for(a, b) and a != id and b != id)
  }

  claim if (old self).is_acyclic() { @is_acyclic() }

  @set_time(id, none)
  @set_prerequisites(id, [])
  dependents = @dependents.ids(id)
  for done, dependent in dependents {
    invariant every a: Id, b: Id {
      @waits_for(a, b)
        == ((old self).waits_for(a, b) and a != id and not (b == id and dependents[..done].has(a)))
    }

    @unlink(dependent, id)
  }

  proof fewer_links(old @prerequisites, @prerequisites)
}

// Returns an action and all that wait for it, directly or through others, nearest first.
pub fn Schedule.with_dependents(self, id: Id) -> List<Id> {
  claim result.size > 0 and result[0] == id
  claim has_no_repeats(result)
  claim every b in result {
    every a: Id {
      if @waits_for(a, b) { result.has(a) }
    }
  }

  claim @each_waits_for_an_earlier(result, 1)

  @all_with_dependents([id])
}

// The same for several actions, in one walk, since they may have most of their dependents in
// common. If it were `pub`, its `proved require` would have every importer prove our claims again.
internal fn Schedule.all_with_dependents(self, ids: [Id]) -> List<Id> {
  proved require has_no_repeats(ids)
  claim begins_with(result, ids)
  claim has_no_repeats(result)
  claim every b in result {
    every a: Id {
      if @waits_for(a, b) { result.has(a) }
    }
  }

  claim @each_waits_for_an_earlier(result, ids.size)

  var found = copy ids
  var seen = Set.of(found), next = 0
  while next < found.size {
    invariant 0 <= next <= found.size and begins_with(found, ids)
    invariant every a: Id { seen.has(a) == found.has(a) }
    invariant has_no_repeats(found) and @each_waits_for_an_earlier(found, ids.size)
    invariant every i in 0..next {
      every a: Id {
        if @waits_for(a, found[i]) { seen.has(a) }
      }
    }

    decreases Size.largest() - next  // Each action is found once, and looked at once.

    current = found[next]
    dependents = @dependents.ids(current)
    for done, dependent in dependents {
      invariant next < found.size and begins_with(found, ids) and found[next] == current
      invariant every a: Id { seen.has(a) == found.has(a) }
      invariant has_no_repeats(found) and @each_waits_for_an_earlier(found, ids.size)
      invariant every i in 0..next {
        every a: Id {
          if @waits_for(a, found[i]) { seen.has(a) }
        }
      }

      invariant every a in dependents[..done] { seen.has(a) }

      if seen.add(dependent) { found.push(dependent) }
    }

    next += 1
  }

  found
}

pub spec fn begins_with(ids: [Id], first: [Id]) -> Bool {
  ids.size >= first.size and every i, id in first { ids[i] == id }
}

pub spec fn has_no_repeats(ids: [Id]) -> Bool {
  every j in 0..ids.size {
    every i in 0..j { ids[i] != ids[j] }
  }
}

pub spec fn Schedule.each_waits_for_an_earlier(self, ids: [Id], from: Size) -> Bool {
  every j in from..ids.size {
    any i in 0..j { @waits_for(ids[j], ids[i]) }
  }
}

fn Schedule.link(edit self, id: Id, prerequisite: Id) {
  claim identical(@times, old @times)
  claim every a: Id, b: Id {
    @waits_for(a, b) == ((old self).waits_for(a, b) or (a == id and b == prerequisite))
  }

  @prerequisites.add(id, prerequisite)
  @dependents.add(prerequisite, id)
  if @times.get(id) is some(at) { _ = @agenda.remove((at, id)) }
}

fn Schedule.unlink(edit self, id: Id, prerequisite: Id) {
  claim identical(@times, old @times)
  claim every a: Id, b: Id {
    @waits_for(a, b) == ((old self).waits_for(a, b) and not (a == id and b == prerequisite))
  }

  @prerequisites.remove(id, prerequisite)
  @dependents.remove(prerequisite, id)
  if not @prerequisites.has_key(id) and @times.get(id) is some(at) { _ = @agenda.put((at, id), ()) }
}
