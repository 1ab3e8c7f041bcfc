// Keeps actions from waiting for each other.

part of schedule

// A knot is a group in which each action waits for one of the group, so that none can ever go.
// Every cycle is one.
spec fn is_knot(links: Index<Id>, ids: [Id]) -> Bool {
  ids.size > 0 and every a in ids {
    any b in ids { links.has(a, b) }
  }
}

spec fn has_no_knot(links: Index<Id>) -> Bool {
  opaque
  every ids: List<Id> { not is_knot(links, ids) }
}

// The same two terms, for the links that there would be if `id` waited for `added` too.
spec fn would_be_knot(links: Index<Id>, id: Id, added: [Id], ids: [Id]) -> Bool {
  ids.size > 0 and every a in ids {
    any b in ids { links.has(a, b) or (a == id and added.has(b)) }
  }
}

spec fn would_have_no_knot(links: Index<Id>, id: Id, added: [Id]) -> Bool {
  opaque
  every ids: List<Id> { not would_be_knot(links, id, added, ids) }
}

pub spec fn Schedule.is_acyclic(self) -> Bool { has_no_knot(@prerequisites) }

pub spec fn Schedule.can_wait_for(self, id: Id, others: [Id]) -> Bool {
  would_have_no_knot(@prerequisites, id, others)
}

// Returns an action that waits for itself, directly or through others, if there is one.
pub fn Schedule.action_on_cycle(self) -> Id? {
  claim (result is none) == @is_acyclic()

  stuck = @stuck_links()
  ids = stuck.keys()
  proof knot_or_none(stuck, ids)

  // An action may be stuck behind a cycle, but a walk this long has to end on one.
  var id = try ids.first()
  for _ in ids {
    id = stuck.any_id(id) else panic("a stuck action waits for another")
  }

  id
}

// Returns the links that would be left if every action went as soon as it waited for no other.
fn Schedule.stuck_links(self) -> Index<Id> {
  claim has_no_knot(result) == @is_acyclic()
  claim every a: Id, b: Id {
    if result.has(a, b) { result.has_key(b) }
  }

  var left = copy @prerequisites
  var free = @dependents.keys().filter(id => not left.has_key(id))
  while free.pop() is some(id) {
    invariant has_no_knot(left) == @is_acyclic()
    invariant every a in free { not left.has_key(a) }
    invariant every a: Id, b: Id {
      if left.has(a, b) { @dependents.has(b, a) and (left.has_key(b) or free.has(b)) }
    }

    dependents = @dependents.ids(id)
    for done, dependent in dependents {
      invariant has_no_knot(left) == @is_acyclic() and not left.has_key(id)
      invariant every a in free { not left.has_key(a) }
      invariant every a in dependents[..done] { not left.has(a, id) }
      invariant every a: Id, b: Id {
        if left.has(a, b) {
          @dependents.has(b, a) and (left.has_key(b) or free.has(b) or b == id)
        }
      }

      spec before = left
      left.remove(dependent, id)
      proof fewer_links(before, left)
      proof links_to_free_action(left, before, id)
      if not left.has_key(dependent) { free.push(dependent) }
    }
  }

  left
}

// Returns the first of these that an action can't wait for, since it would then wait for itself.
pub fn Schedule.first_circular(self, id: Id, prerequisites: [Id]) -> Id? {
  claim if result is some(other) { prerequisites.has(other) and @with_dependents(id).has(other) }
  claim if result is none and @is_acyclic() { @can_wait_for(id, prerequisites) }

  // Only a new link can close a cycle, so most edits need no search.
  added = prerequisites.filter(other => not @waits_for(id, other))
  proof only_new_links_matter(@prerequisites, id, prerequisites, added)
  if added.is_empty() or @is_safe_to_add(id, added) { return none }
  behind = Set.of(@with_dependents(id))
  proof one_way_links(@prerequisites, id, added, other => behind.has(other))
  prerequisites.first_where(other => behind.has(other))
}

// A cycle would show among the action's dependents, and also among all that the others wait for.
// Either may be huge, so this searches both a little further each time, until one is finished.
fn Schedule.is_safe_to_add(self, id: Id, added: [Id]) -> Bool {
  claim if result and @is_acyclic() { @can_wait_for(id, added) }

  for doublings in 0..=56 {
    limit = 1 << doublings
    if reach(@dependents, [id], limit) is some(behind) {
      proof one_way_links(@prerequisites, id, added, other => behind.has(other))
      return added.all(other => not behind.has(other))
    }

    if reach(@prerequisites, added, limit) is some(ahead) {
      proof one_way_links(@prerequisites, id, added, other => not ahead.has(other))
      return not ahead.has(id)
    }
  }

  panic("no memory holds that many links")
}

// Returns `starts` and all that they lead to, or none if there are more than `limit` links to
// follow.
fn reach(links: Index<Id>, starts: [Id], limit: Size) -> Set<Id>? {
  claim if result is some(found) {
    (every id in starts { found.has(id) }) and every a: Id, b: Id {
      if found.has(a) and links.has(a, b) { found.has(b) }
    }
  }

  var found = Set.of(starts), next = 0, left = limit
  while next < found.size {
    invariant every i in 0..next {
      every b: Id {
        if links.has(found.key_at(i), b) { found.has(b) }
      }
    }

    decreases Size.largest() - next  // Each action is found once, and looked at once.

    current = found.key_at(next)
    left = try Size.of(left - links.count(current))
    found.extend(links.ids(current))
    next += 1
  }

  found
}
