// Rebuilds a queue from a save, and refuses one that's damaged.

part of grace

// No queue could have saved this, because of what it says about this action.
pub data Damaged { id: Id }

pub Damaged is Shown {
  fn text(self) -> Text { "the saved queue is damaged at action {Int(@id)}" }
}

// The save's actions don't add up to its counts, as when it has lost an action, a canceled id or an
// action's attempts. There's no telling which.
pub data Miscounted {}

pub Miscounted is Shown {
  fn text(self) -> Text {
    "the saved queue's actions don't add up, so some may be missing"
  }
}

// A value in the save has been lost or changed since it was written. There's no telling which.
pub data Altered {}

pub Altered is Shown {
  fn text(self) -> Text { "the saved queue doesn't match its checksum" }
}

// Fails if the saved actions don't fit together, or if anything but a payload has been lost or
// changed. The order of the checks decides which failure a caller gets, and which action it names.
pub fn Queue.restore<T: Owned + Copy>(saved: Saved<T>) -> Queue<T>
    fails Damaged | Miscounted | Altered {
  claim if succeeds {
    result.is_saved_as(saved) and saved.adds_up() and saved.matches_checksum()
  }

  claim every queue: Queue<T> {
    if queue.has_all_in(saved) and saved.lists_each_once() {
      if not saved.adds_up() {
        fails Miscounted
      } else if not saved.matches_checksum() {
        fails Altered
      } else {
        succeeds
      }
    }
  }

  canceled = check_canceled(saved)
  unreleased = check_actions(saved, canceled)
  indexes = Indexes.of(unreleased)

  proof own_actions_are_unhindered(saved, unreleased)
  check_unhindered(unreleased, indexes.running)

  schedule = schedule_of(unreleased)
  proof own_actions_have_no_cycle(saved, unreleased, schedule)
  if schedule.action_on_cycle() is some(id) { fail Damaged { id } }

  if not saved.adds_up() { fail Miscounted {} }
  if not saved.matches_checksum() { fail Altered {} }
  Queue { submitted: saved.submitted, actions: unreleased, canceled, schedule, indexes }
}

// Returns the canceled ids, or fails at the first that's repeated or was never given out.
fn check_canceled<T: Owned>(saved: Saved<T>) -> Set<Id> fails Damaged {
  claim succeeds
    == (schedules.has_no_repeats(saved.canceled)
      and every id in saved.canceled { 1 <= Int(id) <= saved.submitted })
  claim if succeeds {
    every id: Id { result.has(id) == saved.canceled.has(id) }
  }

  var canceled = Set<Id>()
  for done, id in saved.canceled {
    invariant every other: Id { canceled.has(other) == saved.canceled[..done].has(other) }
    invariant schedules.has_no_repeats(saved.canceled[..done])

    if not 1 <= Int(id) <= saved.submitted or not canceled.add(id) { fail Damaged { id } }
  }

  canceled
}

// Returns the actions by id. Fails at the first that's repeated, or that has or relies on an id
// which is canceled or was never given out.
fn check_actions<T: Owned + Copy>(saved: Saved<T>, canceled: Set<Id>) -> Map<Id, Action<T>>
    fails Damaged {
  claim if saved.lists_each_once()
      and (every action in saved.waiting { has_valid_ids(action, saved.submitted, canceled) }) {
    succeeds
  }

  claim if succeeds { is_listed_as(result, saved.waiting) }
  claim if succeeds {
    every id, action in result {
      action.id == id and has_valid_ids(action, saved.submitted, canceled)
    }
  }

  var unreleased = Map<Id, Action<T>>()
  for done, action in saved.waiting {
    invariant is_listed_as(unreleased, saved.waiting[..done])

    if unreleased.has(action.id) or not has_valid_ids(action, saved.submitted, canceled) {
      fail Damaged { id: action.id }
    }

    unreleased[action.id] = action
  }

  unreleased
}

fn has_valid_ids<T: Owned>(action: Action<T>, submitted: Size, canceled: Set<Id>) -> Bool {
  is_given_and_not_canceled(action.id, submitted, canceled)
    and action.draft.relies_on.all(other => is_given_and_not_canceled(other, submitted, canceled))
}

// This is true of a released action's id, as well as of one that's waiting or running.
fn is_given_and_not_canceled(id: Id, submitted: Size, canceled: Set<Id>) -> Bool {
  1 <= Int(id) <= submitted and not canceled.has(id)
}

// Fails at the first running action that has an objection, or relies on an unreleased one.
fn check_unhindered<T: Owned>(unreleased: Map<Id, Action<T>>, running: Set<Id>) fails Damaged {
  proved require every id: Id { running.has(id) == is_running_in(unreleased, id) }
  claim succeeds == every _, action in unreleased {
    if action.is_running() { is_unhindered(unreleased, action) }
  }

  for id in running {
    action = known(unreleased, id)
    if not action.objections.is_empty()
        or action.draft.relies_on.any(other => unreleased.has(other)) {
      fail Damaged { id }
    }
  }
}

fn schedule_of<T: Owned>(unreleased: Map<Id, Action<T>>) -> Schedule {
  claim every id: Id { result.time(id) == time_in(unreleased, id) }
  claim every a: Id, b: Id { result.waits_for(a, b) == waits_in(unreleased, a, b) }

  var schedule = Schedule.new()
  for id, action in unreleased {
    invariant every a: Id {
      schedule.time(a) == if _rest.has(a) { none } else { time_in(unreleased, a) }
    }

    invariant every a: Id, b: Id {
      schedule.waits_for(a, b) == (not _rest.has(a) and waits_in(unreleased, a, b))
    }

    schedule.set_prerequisites(id, action.draft.relies_on.filter(other => unreleased.has(other)))
    schedule.set_time(id, action.ready_at())
  }

  schedule
}
