// Adds actions, and replaces the older ones on their subjects.

part of grace

// What a replacing submit did.
pub data Replacement<T: Owned> {
  id: Id,                     // The new action's.
  canceled: List<Action<T>>,  // As they were, in the order of submission.
}

// Adds an action, whose period starts now. It can go early only if it has approvers, and all of
// them agree.
pub fn Queue.submit(
  edit self,
  take draft: Draft<T>,
  delay: Duration,
  now: Moment,
  approvers: [Party] = [],
) -> Id fails Refusal {
  claim succeeds == (old self).can_submit(old draft, delay)
  claim never fails :too_late(_)
  claim if fails { identical(self, old self) }
  claim if succeeds {
    (old self).is_new_id(result)
      and @same_except(old self, result)
      and @get(result) is some(added)
      and added.is_just_submitted(old draft, delay, now, approvers)
  }

  prerequisites = @check_links(draft.relies_on)
  @add(Action.new(@next_id(), draft, delay, approvers, now), prerequisites)
}

// Cancels the actions that affect any of the draft's subjects, and all their dependents, and adds
// the draft as `submit` would. It does both or neither.
//
// It's refused whenever `submit` would be, and also if one of those actions is running or the draft
// relies on one.
pub fn Queue.submit_replacing(
  edit self,
  take draft: Draft<T>,
  delay: Duration,
  now: Moment,
  approvers: [Party] = [],
) -> Replacement<T> fails Refusal {
  spec subjects = (old draft).subjects

  claim terminates
  claim if not (old self).can_submit(old draft, delay) {
    fails
  } else if (old self).runs_under(subjects) {
    fails :too_late_running(_)
  } else if any other in (old draft).relies_on { (old self).replaced_under(subjects).has(other) } {
    fails :relies_on_replaced(_)
  } else {
    succeeds
  }

  claim never fails :too_late(_)
  claim if fails { identical(self, old self) }
  claim if succeeds {
    (old self).is_new_id(result.id)
      and @get(result.id) is some(added)
      and added.is_just_submitted(old draft, delay, now, approvers)
  }

  claim if succeeds {
    (old self).is_all_under(result.canceled.map(action => action.id), subjects)
      and @has_replaced(old self, result.canceled, result.id)
  }

  claim if succeeds {
    every id: Id {
      if @affects_any(id, subjects) { id == result.id }
    }
  }

  prerequisites = @check_links(draft.relies_on)
  action = Action.new(@next_id(), draft, delay, approvers, now)
  replaced = @replaced_under(action.draft.subjects)
  if first_among(prerequisites, replaced) is some(other) { fail :relies_on_replaced(other) }
  canceled = @cancel_all(replaced)
  Replacement { id: @add(action, prerequisites), canceled }
}

fn Queue.next_id(self) -> Id fails Refusal {
  if @submitted == Size.largest() { fail :out_of_numbers }
  Id(@submitted + 1)
}

// Puts in a new action, which has to wait for these others.
fn Queue.add(edit self, take action: Action<T>, prerequisites: [Id]) -> Id {
  proved require @submitted < Size.largest() and Int(action.id) == @submitted + 1
  proved require action.attempts is none and @can_rely_on(action.draft.relies_on)
  proved require every other: Id {
    prerequisites.has(other) == (action.draft.relies_on.has(other) and @actions.has(other))
  }

  claim result == (old action).id and identical(@get(result), some(old action))
  claim @same_except(old self, result)

  id = action.id
  @submitted += 1
  proof schedules.new_action_can_wait(@schedule, id, prerequisites)
  @schedule.set_prerequisites(id, prerequisites)
  @schedule.set_time(id, action.ready_at())
  @indexes.add(action)
  @actions[id] = action
  id
}

// Returns the actions that affect any of these subjects and their dependents, in the order of
// submission. Only the former can be running.
fn Queue.replaced_under(self, subjects: [Subject]) -> List<Id> fails Refusal {
  claim if @runs_under(subjects) {
    fails :too_late_running(_)
  } else {
    succeeds and @is_all_under(result, subjects)
  }

  found = @indexes.by_subject.ids_under_any(subjects)
  if found.first_where(id => @indexes.running.has(id)) is some(id) { fail :too_late_running(id) }
  @schedule.all_with_dependents(found).sorted()
}

// Both lists may be long, so this doesn't search one for each of the other.
fn first_among(ids: [Id], others: [Id]) -> Id? {
  claim (result is none) == every id in ids { not others.has(id) }

  lookup = Set.of(others)
  ids.first_where(id => lookup.has(id))
}
