// Starts an attempt at an action, and takes the report on how it went.

part of grace

// An attempt that has just begun. A report on it names both of these.
pub data Started { id: Id, attempt: Size }

// Starts an attempt at the action that `release_next` would give. Read its payload with `get`. It's
// then running until that attempt is reported on, however long that takes.
pub fn Queue.start(edit self, now: Moment) -> Started? fails Refusal {
  claim if fails {
    fails :out_of_attempts(id)
      and (old self).upcoming()?.id == id
      and (old self).can_go(id, now)
      and (old self).get(id)?.attempt_count() == Size.largest()
  } else {
    (result is not none) == any id: Id { (old self).can_go(id, now) }
  }

  claim if succeeds and result is some(started) {
    (old self).can_go(started.id, now)
      and (old self).upcoming()?.id == started.id
      and @same_except(old self, started.id)
      and @is_running_attempt(started.id, started.attempt)
      and (old self).get(started.id) is some(was)
      and (old self).is_first(was, now)
      and started.attempt == was.attempt_count() + 1
      and @get(started.id) is some(action)
      and action.same_but_for_attempts(was)
      and action.attempts?.latest_began == now
      and action.attempts?.latest_failure == was.attempts?.latest_failure
  } else {
    identical(self, old self)
  }

  Upcoming { id, at } = try @upcoming()
  if now < at { return none }
  edit action = known(edit @actions, id)
  action.start(now)
  @schedule.set_time(id, none)
  @indexes.running.add(id)
  Started { id, attempt: action.attempt_count() }
}

// Releases a running action, which frees its dependents. Returns it as it was while it ran.
pub fn Queue.report_done(edit self, id: Id, attempt: Int) -> Action<T> fails Refusal {
  claim succeeds == (old self).is_running_attempt(id, attempt)
  claim if fails :too_late(other) { (old self).status(other) == :released }
  claim if fails { identical(self, old self) } else { @same_except(old self, id) }
  claim if succeeds {
    @status(id) == :released and identical(some(result), (old self).get(id))
  }

  @check_running(id, attempt)
  @remove(id)
}

// Makes a running action wait again. It can't go until the pause has passed. With no pause it's
// stalled, and can't go until it's resumed.
pub fn Queue.report_failed(
  edit self,
  id: Id,
  attempt: Int,
  reason: Str,
  now: Moment,
  pause: Duration? = none,
) fails Refusal {
  claim succeeds == ((old self).is_running_attempt(id, attempt) and (pause else 0s) >= 0s)
  claim if fails :too_late(other) { (old self).status(other) == :released }
  claim if fails { identical(self, old self) } else { @same_except(old self, id) }
  claim if succeeds {
    (old self).get(id) is some(was)
      and @get(id) is some(action)
      and @status(id) == :waiting
      and action.same_but_for_outcome(was)
      and action.attempts?.latest_failure == reason
      and if pause is some(length) {
        action.pause_ends() == now + length
      } else {
        action.is_stalled()
      }
  }

  @check_running(id, attempt)
  edit action = known(edit @actions, id)
  action.record_failure(reason, now, pause)
  @schedule.set_time(id, action.ready_at())
  @indexes.running.swap_remove(id)
  if action.is_stalled() { @indexes.stalled.add(id) }
}

// Removes a waiting action's stall or pause, if it has one. Anything else that holds it still does.
pub fn Queue.resume(edit self, id: Id) fails Refusal {
  claim succeeds == ((old self).status(id) == :waiting)
  claim if fails :too_late(other) { (old self).status(other) == :released }
  claim if fails { identical(self, old self) } else { @same_except(old self, id) }
  claim if succeeds {
    (old self).get(id) is some(was)
      and @get(id) is some(action)
      and @status(id) == :waiting
      and action.same_but_for_outcome(was)
      and action.attempts?.latest_failure == was.attempts?.latest_failure
      and not action.is_stalled()
      and action.pause_ends() is none
  }

  @check_waiting(id)
  edit action = known(edit @actions, id)
  action.resume()
  @schedule.set_time(id, action.ready_at())
  @indexes.stalled.swap_remove(id)
}

fn Queue.check_running(self, id: Id, attempt: Int) fails Refusal {
  action = @get_or_refuse(id)
  if not action.is_running() or attempt != action.attempt_count() { fail :wrong_attempt(id) }
}
