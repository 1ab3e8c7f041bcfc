// Lemmas about the knots that cycles.stet defines.

part of schedule

// `has_no_knot` is about the lists that code can hold, and a lemma's list may be any length.
const longest_list = 1 << 48

// Taking links away can't tie a knot.
proof fn fewer_links(before: Index<Id>, after: Index<Id>) {
  require every a: Id, b: Id {
    if after.has(a, b) { before.has(a, b) }
  }

  claim if has_no_knot(before) { has_no_knot(after) }
}

pub proof fn some_of_the_links(all: Schedule, fewer: Schedule) {
  require every a: Id, b: Id {
    if fewer.waits_for(a, b) { all.waits_for(a, b) }
  }

  claim if all.is_acyclic() { fewer.is_acyclic() }
}

// Adding links to an action that waits for nothing can't tie a knot.
proof fn links_to_free_action(before: Index<Id>, after: Index<Id>, free: Id) {
  require not after.has_key(free)
  require every a: Id, b: Id {
    if after.has(a, b) { before.has(a, b) or b == free }
  }

  claim if has_no_knot(before) { has_no_knot(after) }
}

// If every link leads to an action that has one too, then those actions are a knot.
proof fn knot_or_none(links: Index<Id>, ids: List<Id>) {
  require ids.size <= longest_list
  require every id: Id { ids.has(id) == links.has_key(id) }
  require every a: Id, b: Id {
    if links.has(a, b) { links.has_key(b) }
  }

  claim has_no_knot(links) == (ids.size == 0)

  prove if ids.size > 0 { is_knot(links, ids) }
}

// Suppose that the actions are split into those behind and those ahead, and that none ahead waits
// for one behind. Then one behind can wait for any ahead. The part of a knot that's ahead would
// have been a knot already, and a knot that's all behind doesn't use the new links.
proof fn one_way_links(links: Index<Id>, id: Id, added: [Id], is_behind: fn(Id) -> Bool) {
  require every a: Id, b: Id {
    if links.has(a, b) and is_behind(b) { is_behind(a) }
  }

  claim if has_no_knot(links)
      and is_behind(id)
      and (every other in added { not is_behind(other) }) {
    would_have_no_knot(links, id, added)
  }

  if has_no_knot(links) and is_behind(id) and (every other in added { not is_behind(other) }) {
    prove every ids: List<Id> { not would_be_knot(links, id, added, ids) } by {
      ahead = ids.filter(other => not is_behind(other))
      prove not is_knot(links, ids) and not is_knot(links, ahead)
    }
  }
}

pub proof fn new_action_can_wait(schedule: Schedule, id: Id, others: [Id]) {
  require schedule.is_acyclic() and not others.has(id)
  require every other: Id { not schedule.waits_for(other, id) }
  claim schedule.can_wait_for(id, others)

  one_way_links(schedule.prerequisites, id, others, other => other == id)
}

proof fn only_new_links_matter(links: Index<Id>, id: Id, all: [Id], added: [Id]) {
  require every other in all { links.has(id, other) or added.has(other) }
  claim if would_have_no_knot(links, id, added) { would_have_no_knot(links, id, all) }
  claim if has_no_knot(links) and added.size == 0 { would_have_no_knot(links, id, all) }
}

proof fn allowed_links(before: Index<Id>, after: Index<Id>, id: Id, added: [Id]) {
  require every a: Id, b: Id {
    if after.has(a, b) { before.has(a, b) or (a == id and added.has(b)) }
  }

  claim if would_have_no_knot(before, id, added) { has_no_knot(after) }
}

// In any group of actions, there's one that waits for none of the others.
pub proof fn one_goes_first(schedule: Schedule, ids: List<Id>) {
  require schedule.is_acyclic() and ids.size <= longest_list
  claim ids.size == 0 or any a in ids {
    every b in ids { not schedule.waits_for(a, b) }
  }
}
