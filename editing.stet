// Edits an action, and voids the approvals that were given for the old plan.

part of grace

// Edits an action, which restarts its period and clears its approvals. Its objections stay open,
// and so does any stall or pause.
//
// The actions that rely on it, directly or through others, were approved as part of the old plan.
// So each that has approvers loses its approvals too, and goes up a revision.
//
// The draft takes the place of the whole of the old one. Unless `may_drop` is true, it's refused if
// it leaves out a subject, or a link to an action that's waiting or running.
pub fn Queue.revise(edit self, id: Id, take draft: Draft<T>, now: Moment, may_drop: Bool = false)
    fails Refusal {
  claim terminates
  claim if (old self).get(id) is some(was)
      and not was.is_running()
      and (old self).can_rely_on((old draft).relies_on) {
    if was.revision < Size.largest()
        and (old self).have_revisions_left((old self).dependents_with_approvers(id)) {
      fails :circular(_)
        or if not (may_drop or (old self).keeps_links(was.draft, old draft)) {
          fails :drops_link(_)
        } else if not (may_drop or keeps_subjects(was.draft, old draft)) {
          fails :drops_subject(_)
        } else {
          succeeds
        }
    } else {
      fails :out_of_numbers
    }
  } else {
    fails
  }

  claim may_drop or @drops_nothing(old self)
  claim if fails :circular(other) {
    (old draft).relies_on.has(other) and (old self).taken_with(id).has(other)
  }

  claim if fails :too_late(other) { (old self).status(other) == :released }
  claim if fails { identical(self, old self) }
  claim if succeeds {
    every other: Id {
      other == id or @has_voided_at(old self, (old self).dependents_with_approvers(id), other)
    }
  }

  claim if succeeds {
    (old self).get(id) is some(was)
      and @get(id) is some(action)
      and action.is_edit_of(was, old draft, now)
  }

  claim if succeeds {
    every chain: List<Id> {
      if (old self).is_chain(chain) and chain[0] == id {
        every other in chain { @has_no_approval_from(old self, other) }
      }
    }
  }

  @check_waiting(id)
  prerequisites = @check_links(draft.relies_on)
  dependents = @dependents_with_approvers(id)
  if known(@actions, id).revision == Size.largest() { fail :out_of_numbers }
  if dependents.any(other => known(@actions, other).revision == Size.largest()) {
    fail :out_of_numbers
  }

  if @schedule.first_circular(id, prerequisites) is some(other) { fail :circular(other) }
  if not may_drop { @check_keeps(known(@actions, id).draft, draft) }
  @replace_draft(id, draft, prerequisites, now)
  @void_approvals(dependents)

  // These steps keep the proofs about chains quick, since an importer may have to repeat them.
  prove every other: Id {
    if other == id or dependents.has(other) or not has_approvers_in(old @actions, other) {
      @has_no_approval_from(old self, other)
    }
  }

  prove every other, was in old @actions {
    other == id or (@get(other) is some(action) and identical(action.draft, was.draft))
  }
}

// Returns the actions that have approvers, and rely on this one directly or through others.
fn Queue.dependents_with_approvers(self, id: Id) -> List<Id> {
  proved require @status(id) == :waiting
  claim schedules.has_no_repeats(result)
  claim every other in result { other != id and @status(other) == :waiting }
  claim every other: Id {
    result.has(other)
      == (other != id and has_approvers_in(@actions, other) and @taken_with(id).has(other))
  }

  claim every chain: List<Id> {
    if @is_chain(chain) and chain[0] == id {
      every other in chain {
        other == id or result.has(other) or not has_approvers_in(@actions, other)
      }
    }
  }

  // A queue that doesn't use approvers needn't pay for a walk on each edit.
  if @indexes.with_approvers.is_empty() { return [] }
  reached = @schedule.with_dependents(id)
  proof has_every_chain(self, reached, id)
  reached.filter(other => other != id and @indexes.with_approvers.has(other))
}

// Fails with the first link or subject that an edit would drop. A link to a released action holds
// nothing back, so it can go.
fn Queue.check_keeps(self, was: Draft<T>, draft: Draft<T>) fails Refusal {
  proved require @can_rely_on(was.relies_on)
  claim if not @keeps_links(was, draft) {
    fails :drops_link(_)
  } else if not keeps_subjects(was, draft) {
    fails :drops_subject(_)
  } else {
    succeeds
  }

  links = Set.of(draft.relies_on)
  if was.relies_on.first_where(id => @actions.has(id) and not links.has(id)) is some(id) {
    fail :drops_link(id)
  }

  subjects = Set.of(draft.subjects)
  if was.subjects.first_where(subject => not subjects.has(subject)) is some(subject) {
    fail :drops_subject(subject)
  }
}

// Makes the part of an edit that's to the action itself.
fn Queue.replace_draft(edit self, id: Id, take draft: Draft<T>, prerequisites: [Id], now: Moment) {
  proved require @get(id) is some(action) and action.revision < Size.largest()
  proved require @status(id) == :waiting
  proved require @can_rely_on(draft.relies_on) and @schedule.can_wait_for(id, prerequisites)
  proved require every other: Id {
    prerequisites.has(other) == (draft.relies_on.has(other) and @actions.has(other))
  }

  claim @same_except(old self, id)
  claim (old self).get(id) is some(was)
    and @get(id) is some(action)
    and action.is_edit_of(was, old draft, now)

  edit action = known(edit @actions, id)
  @indexes.by_subject.remove_all(action.draft.subjects, id)
  @indexes.by_subject.add_all(draft.subjects, id)
  action.revise(draft, now)
  @schedule.set_prerequisites(id, prerequisites)
  @schedule.set_time(id, action.ready_at())

  // These steps keep it quick to prove that no running action has come to be held back.
  prove every other: Id { @actions.has(other) == (old @actions).has(other) }
  prove every other, kept in @actions {
    if kept.is_running() { identical((old self).get(other), some(kept)) }
  }
}

fn Queue.void_approvals(edit self, ids: [Id]) {
  proved require schedules.has_no_repeats(ids) and @have_revisions_left(ids)
  claim every id: Id { @has_voided_at(old self, ids, id) }

  for done, id in ids {
    invariant every other: Id { @has_voided_at(old self, ids[..done], other) }

    @void_approvals_of(id)
  }
}

fn Queue.void_approvals_of(edit self, id: Id) {
  proved require @get(id) is some(action) and action.revision < Size.largest()
  claim @same_except(old self, id)
  claim (old self).get(id) is some(was)
    and @get(id) is some(action)
    and action.same_but_for_next_revision(was)

  edit action = known(edit @actions, id)
  action.void_approvals()
  @schedule.set_time(id, action.ready_at())
}
