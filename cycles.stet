// Keeps actions from waiting for each other.

part of schedule

// Returns the first of these that an action can't wait for, since it would then wait for itself.
pub fn Schedule.first_circular(self, id: Id, prerequisites: [Id]) -> Id? {
  claim if result is some(other) { prerequisites.has(other) and @with_dependents(id).has(other) }

  // Only a new link can close a cycle, so most edits need no search.
  added = prerequisites.filter(other => not @waits_for(id, other))
  if added.is_empty() or @is_safe_to_add(id, added) { return none }
  behind = Set.of(@with_dependents(id))
  prerequisites.first_where(other => behind.has(other))
}

// A cycle would show among the action's dependents, and also among all that the others wait for.
// Either may be huge, so this searches both a little further each time, until one is finished.
fn Schedule.is_safe_to_add(self, id: Id, added: [Id]) -> Bool {
  for doublings in 0..=56 {
    limit = 1 << doublings
    if reach(@dependents, [id], limit) is some(behind) {
      return added.all(other => not behind.has(other))
    }

    if reach(@prerequisites, added, limit) is some(ahead) { return not ahead.has(id) }
  }

  panic("no memory holds that many links")
}

// Returns `starts` and all that they lead to, or none if there are more than `limit` links to
// follow.
fn reach(links: Index<Id>, starts: [Id], limit: Size) -> Set<Id>? {
  var found = Set.of(starts), next = 0, left = limit
  while next < found.size {
    current = found.key_at(next)
    left = try Size.of(left - links.count(current))
    found.extend(links.ids(current))
    next += 1
  }

  found
}
