// Saves a queue and restores it, since a grace period may outlast the program.

part of grace

import bytes { Bytes }
import json { Json }
import ./checksum as checksums

// All of a queue's state. It can be written as JSON or as bytes if the payload can.
pub data Saved<T: Owned> {
  submitted: Size,
  waiting: List<Action<T>>,  // All that are yet to be released, so the running ones too.
  canceled: List<Id>,
  // How many ids are in neither list, so that a lost one can't pass for released. Earlier versions
  // didn't write this.
  released: Int? = none,
  // How many of the listed actions have had attempts. Earlier versions wrote no attempts, so
  // without this, a running or stalled action that had lost its own would read as never started.
  started: Int = 0,
  // Covers the rest of the queue, but not its payloads. Earlier versions didn't write this.
  checksum: Int? = none,
}

pub Saved<T: Json + Copy + Owned> is Json { omits_defaults = true }
pub Saved<T: Bytes<For> + Copy + Owned> is Bytes

// No queue could have saved this, because of what it says about this action.
pub data Damaged { id: Id }

pub Damaged is Shown {
  fn text(self) -> Text { "the saved queue is damaged at action {Int(@id)}" }
}

// The save's actions don't add up to its counts, as when it has lost an action, a canceled id or an
// action's attempts. There's no telling which.
pub data Miscounted {}

pub Miscounted is Shown {
  fn text(self) -> Text {
    "the saved queue's actions don't add up, so some may be missing"
  }
}

// A value in the save has been lost or changed since it was written. There's no telling which.
pub data Altered {}

pub Altered is Shown {
  fn text(self) -> Text { "the saved queue doesn't match its checksum" }
}

pub fn Queue.save<T: Owned + Copy>(self) -> Saved<T> {
  claim @is_saved_as(result) and result.lists_each_once()
  claim result.released is not none and result.adds_up()
  claim result.checksum is not none and result.matches_checksum()

  ids = @actions.keys().sorted()
  var unreleased = List<Action<T>>()
  for done, id in ids {
    invariant unreleased.size == done
    invariant every i, action in unreleased { identical(@get(ids[i]), some(action)) }

    unreleased.push(known(@actions, id))
  }

  prove every i, id in ids { unreleased[i].id == id }
  prove is_listed_as(@actions, unreleased)
  canceled = @canceled.keys()
  released = @submitted - unreleased.size - canceled.size
  started = count_started(unreleased)
  checksum = checksums.of_queue(@submitted, unreleased, canceled)
  Saved { submitted: @submitted, waiting: unreleased, canceled, released, started, checksum }
}

// Fails if the saved actions don't fit together, as when two of them wait for each other, or if
// anything but a payload has been lost or changed.
pub fn Queue.restore<T: Owned + Copy>(saved: Saved<T>) -> Queue<T>
    fails Damaged | Miscounted | Altered {
  claim if succeeds {
    result.is_saved_as(saved) and saved.adds_up() and saved.matches_checksum()
  }

  claim every queue: Queue<T> {
    if queue.has_all_in(saved) and saved.lists_each_once() {
      if not saved.adds_up() {
        fails Miscounted
      } else if not saved.matches_checksum() {
        fails Altered
      } else {
        succeeds
      }
    }
  }

  submitted = saved.submitted
  var canceled = Set<Id>()
  for done, id in saved.canceled {
    invariant every other: Id { canceled.has(other) == saved.canceled[..done].has(other) }
    invariant every other in canceled { 1 <= Int(other) <= submitted }

    if not 1 <= Int(id) <= submitted or not canceled.add(id) { fail Damaged { id } }
  }

  var unreleased = Map<Id, Action<T>>(), indexes = Indexes {}
  for done, action in saved.waiting {
    invariant is_listed_as(unreleased, saved.waiting[..done])
    invariant every id, kept in unreleased {
      kept.id == id and is_given_and_not_canceled(id, submitted, canceled)
    }

    invariant every _, kept in unreleased {
      every other in kept.draft.relies_on { is_given_and_not_canceled(other, submitted, canceled) }
    }

    invariant every subject: Subject, id: Id {
      indexes.by_subject.has(subject, id) == affects_in(unreleased, id, subject)
    }

    invariant every id: Id {
      indexes.with_approvers.has(id) == has_approvers_in(unreleased, id)
    }

    invariant every id: Id { indexes.running.has(id) == is_running_in(unreleased, id) }
    invariant every id: Id { indexes.stalled.has(id) == is_stalled_in(unreleased, id) }

    id = action.id
    if unreleased.has(id) or not is_given_and_not_canceled(id, submitted, canceled) {
      fail Damaged { id }
    }

    if not action.draft.relies_on.all(
      other => is_given_and_not_canceled(other, submitted, canceled)
    ) {
      fail Damaged { id }
    }

    indexes.add(action)
    unreleased[id] = action
  }

  prove every queue: Queue<T> {
    if queue.has_all_in(saved) {
      every _, action in unreleased {
        if action.is_running() { is_unhindered(unreleased, action) }
      }
    }
  } by {
    prove every id, action in unreleased { identical(queue.get(id), some(action)) }
  }

  check_unhindered(unreleased, indexes.running.keys())

  // This step spares a long search when the queue is built.
  prove every id, action in unreleased {
    if action.is_running() {
      indexes.running.keys().has(id) and is_unhindered(unreleased, action)
    }
  }

  schedule = schedule_of(unreleased)
  prove every queue: Queue<T> {
    if queue.has_all_in(saved) { schedule.is_acyclic() }
  } by {
    prove every id, action in unreleased { identical(queue.get(id), some(action)) }
    prove every a: Id, b: Id {
      if waits_in(unreleased, a, b) { waits_in(queue.actions, a, b) }
    }

    schedules.some_of_the_links(queue.schedule, schedule)
  }

  if schedule.action_on_cycle() is some(id) { fail Damaged { id } }
  if not saved.adds_up() { fail Miscounted {} }
  if not saved.matches_checksum() { fail Altered {} }
  Queue { submitted, actions: unreleased, canceled, schedule, indexes }
}

// A save that has no count of releases can't be checked against one.
fn Saved.adds_up(self) -> Bool {
  (@released is none or @released == @submitted - @waiting.size - @canceled.size)
    and @started == count_started(@waiting)
}

// One that has no checksum is an earlier version's. Or it has lost just that, and is otherwise
// sound.
fn Saved.matches_checksum(self) -> Bool {
  @checksum is none or @checksum == checksums.of_queue(@submitted, @waiting, @canceled)
}

fn count_started<T: Owned>(listed: [Action<T>]) -> Int {
  listed.count(action => action.attempts is not none)
}

// This is true of a released action's id, as well as of one that's waiting or running.
fn is_given_and_not_canceled(id: Id, submitted: Size, canceled: Set<Id>) -> Bool {
  1 <= Int(id) <= submitted and not canceled.has(id)
}

// Fails if one of these running actions has something that should have kept it from starting.
fn check_unhindered<T: Owned>(unreleased: Map<Id, Action<T>>, running: [Id]) fails Damaged {
  proved require every id in running { unreleased.has(id) }
  claim succeeds == every id in running {
    unreleased.get(id) is some(action) and is_unhindered(unreleased, action)
  }

  for id in running {
    action = known(unreleased, id)
    if not action.objections.is_empty()
        or action.draft.relies_on.any(other => unreleased.has(other)) {
      fail Damaged { id }
    }
  }
}

fn schedule_of<T: Owned>(unreleased: Map<Id, Action<T>>) -> Schedule {
  claim every id: Id { result.time(id) == time_in(unreleased, id) }
  claim every a: Id, b: Id { result.waits_for(a, b) == waits_in(unreleased, a, b) }

  var schedule = Schedule.new()
  for id, action in unreleased {
    invariant every a: Id {
      schedule.time(a) == if _rest.has(a) { none } else { time_in(unreleased, a) }
    }

    invariant every a: Id, b: Id {
      schedule.waits_for(a, b) == (not _rest.has(a) and waits_in(unreleased, a, b))
    }

    schedule.set_prerequisites(id, action.draft.relies_on.filter(other => unreleased.has(other)))
    schedule.set_time(id, action.ready_at())
  }

  schedule
}
