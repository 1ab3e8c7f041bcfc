// Cancels an action with its dependents, and previews that.

part of grace

// What a cancellation would take with it.
pub data Preview {
  actions: List<Id>,        // The action itself, and then its dependents, nearest first.
  subjects: List<Subject>,  // What those actions affect, in the same order and without repeats.
}

// Says what `cancel` would take if it were called now, or fails as it would.
pub fn Queue.preview_cancel(self, id: Id) -> Preview fails Refusal {
  claim terminates
  claim match @status(id) {
    none => fails :unknown(_)
    :released => fails :too_late(_)
    :running => fails :too_late_running(_)
    :waiting | :canceled => succeeds and result.actions == @taken_with(id)
  }

  claim if succeeds {
    every subject: Subject {
      result.subjects.has(subject)
        == any other in result.actions { affects_in(@actions, other, subject) }
    }
  }

  claim if succeeds {
    every j in 0..result.subjects.size {
      every i in 0..j { result.subjects[i] != result.subjects[j] }
    }
  }

  taken = @taken_with(id)
  var subjects = Set<Subject>()
  for done, other in taken {
    invariant every subject: Subject {
      subjects.has(subject)
        == any earlier in taken[..done] { affects_in(@actions, earlier, subject) }
    }

    subjects.extend(known(@actions, other).draft.subjects)
  }

  Preview { actions: taken, subjects: subjects.into_list() }
}

// Cancels an action and all that rely on it, directly or through others, and returns them. It's
// only too late if it's running or released. Canceling again succeeds, and returns nothing.
pub fn Queue.cancel(edit self, id: Id) -> List<Action<T>> fails Refusal {
  claim terminates
  claim match (old self).status(id) {
    none => fails :unknown(_)
    :released => fails :too_late(_)
    :running => fails :too_late_running(_)
    :waiting | :canceled => succeeds and @status(id) == :canceled
  }

  claim if succeeds {
    result.map(action => action.id) == (old self).taken_with(id)
      and @has_moved(old self, result, :canceled)
  } else {
    identical(self, old self)
  }

  @cancel_all(@taken_with(id))
}

// A waiting action's dependents are all waiting too, so it's never too late for just some.
fn Queue.taken_with(self, id: Id) -> List<Id> fails Refusal {
  claim match @status(id) {
    none => fails :unknown(_)
    :released => fails :too_late(_)
    :running => fails :too_late_running(_)
    :canceled => succeeds and result == []
    :waiting => succeeds and @is_with_dependents(result, id)
  }

  claim if succeeds and @actions.has(id) { result == @schedule.with_dependents(id) }

  if @canceled.has(id) { return [] }
  @check_waiting(id)
  @schedule.with_dependents(id)
}

// Cancels waiting actions that no others rely on, and returns them in the same order.
fn Queue.cancel_all(edit self, taken: [Id]) -> List<Action<T>> {
  proved require schedules.has_no_repeats(taken) and every id in taken { @status(id) == :waiting }
  proved require @has_dependents_of_each(taken)
  claim result.map(action => action.id) == taken and @has_moved(old self, result, :canceled)
  claim @submitted == old @submitted

  var canceled = List<Action<T>>()
  for done, other in taken {
    invariant canceled.size == done and every i, action in canceled { action.id == taken[i] }
    invariant @has_moved(old self, canceled, :released)

    canceled.push(@remove(other))
  }

  prove every i, other in taken { canceled[i].id == other and @status(other) == :released }
  prove every a, action in @actions {
    identical((old self).get(a), some(action)) and not taken.has(a)
  }

  prove every a, action in @actions {
    every b in taken {
      not waits_in(old @actions, a, b) and not action.draft.relies_on.has(b)
    }
  }

  @canceled.extend(taken)
  canceled
}
