// Holds actions for a period in which they can be canceled, and then releases them.
//
// A Queue is a plain value. It never reads the clock, waits or carries out an action: the caller
// passes in the time, and does whatever is started or released.
//
// This file has the Queue, the calls that look actions up, and the helpers that its parts share.
// Each other kind of call is in a part, with its own helpers.

pub module

part submitting, editing, parties, canceling, releasing, running, saving, restoring
part indexes, rules, proofs/edits, proofs/releases, proofs/restores

must only panic explicitly

import ./action as actions
import ./attempts
import ./index { Index }
import ./schedule as schedules { Schedule }

pub type Id = actions.Id
pub type Party = actions.Party
pub type Subject = actions.Subject
pub type Draft<T: Owned> = actions.Draft<T>
pub type Action<T: Owned> = actions.Action<T>
pub type Attempts = attempts.Attempts
pub type AttemptState = attempts.AttemptState
pub type Refusal = actions.Refusal
pub type Upcoming = schedules.Upcoming

pub type Status = waiting | running | released | canceled

// T is the payload, which tells the caller what to do when an action is released.
pub type Queue<T: Owned> {
  submitted: Size,
  actions: Map<Id, Action<T>>,  // Only those that are waiting or running.
  canceled: Set<Id>,            // Any other id that has been given out was released.
  schedule: Schedule,
  indexes: Indexes,
}
  claim every id in @canceled { 1 <= Int(id) <= @submitted }
  claim every id, action in @actions {
    action.id == id and 1 <= Int(id) <= @submitted and not @canceled.has(id)
  }
  // No action is left waiting for one that will never go.
  claim every _, action in @actions {
    every other in action.draft.relies_on {
      1 <= Int(other) <= @submitted and not @canceled.has(other)
    }
  }
  // Nor do any wait for each other.
  claim @schedule.is_acyclic()
  // Nothing holds a running action back, so it can be released whenever it's done.
  claim every _, action in @actions {
    if action.is_running() { is_unhindered(@actions, action) }
  }
  // The schedule agrees with the actions.
  claim every id: Id { @schedule.time(id) == time_in(@actions, id) }
  claim every a: Id, b: Id { @schedule.waits_for(a, b) == waits_in(@actions, a, b) }
  // So do the indexes.
  claim every subject: Subject, id: Id {
    @indexes.by_subject.has(subject, id) == affects_in(@actions, id, subject)
  }
  claim every id: Id {
    @indexes.with_approvers.has(id) == has_approvers_in(@actions, id)
  }
  claim every id: Id { @indexes.running.has(id) == is_running_in(@actions, id) }
  claim every id: Id { @indexes.stalled.has(id) == is_stalled_in(@actions, id) }
  // Once an action is released or canceled, it stays that way.
  claim every method {
    every id: Id {
      if (old self).status(id) is :released | :canceled { @status(id) == (old self).status(id) }
    }
  }
  // These hold for any call that's added later, too. It would need claims of its own to show that
  // its releases wait for the period, a pause or a resume, that it leaves objections standing, or
  // that its edits restart the period.
  claim every pub method { @releases_none_held(old self) }
  claim every pub method { @edits_start_afresh(old self) }
  claim every pub method { @edits_reach_dependents(old self) }
  claim every pub method { @starts_only_what_can_go(old self) }
  claim every pub method except [revise] { @drops_nothing(old self) }
  claim every pub method except [report_done, report_failed] { @keeps_running(old self) }

pub fn Queue.new() -> Queue<T> {
  claim every id: Id { result.status(id) is none }

  Queue {
    submitted: 0,
    actions: Map(),
    canceled: Set(),
    schedule: Schedule.new(),
    indexes: Indexes {},
  }
}

// Returns none for an id that this queue hasn't given out.
pub fn Queue.status(self, id: Id) -> Status? {
  if not 1 <= Int(id) <= @submitted { return none }
  if @actions.get(id) is some(action) {
    return if action.is_running() { :running } else { :waiting }
  }

  if @canceled.has(id) { :canceled } else { :released }
}

// Returns an action for as long as it's waiting or running.
pub fn Queue.get(self, id: Id) -> read Action<T>? { @actions.get(id) }

// Returns the actions that are waiting, in the order that they were submitted.
pub fn Queue.waiting(self) -> List<Id> {
  claim every id: Id { result.has(id) == (@status(id) == :waiting) }
  claim actions.is_rising(result)

  @actions.keys().filter(id => not @indexes.running.has(id)).sorted()
}

// Returns the actions that are running, in the order that they were submitted.
pub fn Queue.running(self) -> List<Id> {
  claim every id: Id { result.has(id) == (@status(id) == :running) }
  claim actions.is_rising(result)

  @indexes.running.keys().sorted()
}

// Returns the waiting actions that are stalled, in the order that they were submitted.
pub fn Queue.stalled(self) -> List<Id> {
  claim every id: Id {
    result.has(id) == (@get(id) is some(action) and action.is_stalled())
  }

  claim actions.is_rising(result)

  @indexes.stalled.keys().sorted()
}

// Returns the waiting and running actions that affect a subject, in the order of submission.
pub fn Queue.affecting(self, subject: Str) -> List<Id> {
  claim every id: Id {
    result.has(id) == (@get(id) is some(action) and action.draft.subjects.has(subject))
  }

  claim actions.is_rising(result)

  @indexes.by_subject.ids(subject)
}

// Returns an action that's known to be among these, to read or to edit. Use this and not an index,
// which may leave a guard that takes claims to prove. Every importer's release would then have to
// prove those again. It isn't a method, since Queue's claims on every method couldn't cover it.
fn known<T: Owned>(unreleased: Map<Id, Action<T>>, id: Id) -> edit Action<T> {
  prove_has(unreleased, id)
  unreleased.get(id) else panic("the action is waiting or running")
}

// Has each caller of `known` prove that the action is there. A function that returns a place can't
// ask for that itself.
fn prove_has<T: Owned>(unreleased: Map<Id, Action<T>>, id: Id) {
  proved require unreleased.has(id)
}

// Returns a waiting or running action, or else fails with what has become of it.
fn Queue.get_or_refuse(self, id: Id) -> read Action<T> fails Refusal {
  if @actions.get(id) is some(action) { return action }
  status = @status(id) else fail :unknown(id)
  if status == :canceled { fail :canceled(id) }
  fail :too_late(id)
}

fn Queue.check_waiting(self, id: Id) fails Refusal {
  if @get_or_refuse(id).is_running() { fail :too_late_running(id) }
}

// Refuses a link to an unknown or canceled action. Returns the actions that a draft with these
// links has to wait for.
fn Queue.check_links(self, relies_on: [Id]) -> List<Id> fails Refusal {
  claim succeeds == @can_rely_on(relies_on)
  claim never fails :too_late(_)
  claim never fails :circular(_)
  claim if succeeds {
    every id: Id { result.has(id) == (relies_on.has(id) and @actions.has(id)) }
  }

  var found = List<Id>()
  for done, id in relies_on {
    invariant @can_rely_on(relies_on[..done])
    invariant every a: Id {
      found.has(a) == (relies_on[..done].has(a) and @actions.has(a))
    }

    status = @status(id) else fail :unknown(id)
    match status {
      :waiting | :running => found.push(id)
      :released => {}
      :canceled => fail :canceled(id)
    }
  }

  found
}

// Takes out an action, which then counts as released.
fn Queue.remove(edit self, id: Id) -> Action<T> {
  proved require @actions.has(id)
  claim identical(some(result), (old self).get(id)) and @status(id) == :released
  claim @same_except(old self, id) and @actions.size == old @actions.size - 1

  action = @actions.swap_remove(id) else panic("the action is waiting or running")
  @schedule.remove(id)
  @indexes.remove(action)
  action
}
