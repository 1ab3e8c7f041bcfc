// Holds actions for a period in which they can be canceled, and then releases them.
//
// A Queue is a plain value. It never reads the clock, waits or carries out an action: the caller
// passes in the time, and does whatever is started or released.

pub module

part rules, saving, proofs/edits, proofs/releases

must only panic explicitly

import ./action as actions
import ./attempts
import ./index { Index }
import ./schedule as schedules { Schedule }

pub type Id = actions.Id
pub type Party = actions.Party
pub type Subject = actions.Subject
pub type Draft<T: Owned> = actions.Draft<T>
pub type Action<T: Owned> = actions.Action<T>
pub type Attempts = attempts.Attempts
pub type AttemptState = attempts.AttemptState
pub type Refusal = actions.Refusal
pub type Upcoming = schedules.Upcoming

pub type Status = waiting | running | released | canceled

// An attempt that has just begun. A report on it names both of these.
pub data Started { id: Id, attempt: Size }

// What a cancellation would take with it.
pub data Preview {
  actions: List<Id>,        // The action itself, and then its dependents, nearest first.
  subjects: List<Subject>,  // What those actions affect, in the same order and without repeats.
}

// What a replacing submit did.
pub data Replacement<T: Owned> {
  id: Id,                     // The new action's.
  canceled: List<Action<T>>,  // As they were, in the order of submission.
}

// T is the payload, which tells the caller what to do when an action is released.
pub type Queue<T: Owned> {
  submitted: Size,
  actions: Map<Id, Action<T>>,  // Only those that are waiting or running.
  canceled: Set<Id>,            // Any other id that has been given out was released.
  schedule: Schedule,
  by_subject: Index<Subject>,
  with_approvers: Set<Id>,
  running_ids: Set<Id>,
  stalled_ids: Set<Id>,
}
  claim every id in @canceled { 1 <= Int(id) <= @submitted }
  claim every id, action in @actions {
    action.id == id and 1 <= Int(id) <= @submitted and not @canceled.has(id)
  }
  // No action is left waiting for one that will never go.
  claim every _, action in @actions {
    every other in action.draft.relies_on {
      1 <= Int(other) <= @submitted and not @canceled.has(other)
    }
  }
  // Nor do any wait for each other.
  claim @schedule.is_acyclic()
  // Nothing holds a running action back, so it can be released whenever it's done.
  claim every _, action in @actions {
    if action.is_running() { is_unhindered(@actions, action) }
  }
  // The schedule agrees with the actions.
  claim every id: Id { @schedule.time(id) == time_in(@actions, id) }
  claim every a: Id, b: Id { @schedule.waits_for(a, b) == waits_in(@actions, a, b) }
  // So do the indexes.
  claim every subject: Subject, id: Id {
    @by_subject.has(subject, id) == affects_in(@actions, id, subject)
  }
  claim every id: Id { @with_approvers.has(id) == has_approvers_in(@actions, id) }
  claim every id: Id { @running_ids.has(id) == is_running_in(@actions, id) }
  claim every id: Id { @stalled_ids.has(id) == is_stalled_in(@actions, id) }
  // Once an action is released or canceled, it stays that way.
  claim every method {
    every id: Id {
      if (old self).status(id) is :released | :canceled { @status(id) == (old self).status(id) }
    }
  }
  // These hold for any call that's added later, too.
  claim every pub method { @releases_none_held(old self) }
  claim every pub method { @edits_start_afresh(old self) }
  claim every pub method { @edits_reach_dependents(old self) }
  claim every pub method { @starts_only_what_can_go(old self) }
  claim every pub method except [revise] { @drops_nothing(old self) }
  claim every pub method except [report_done, report_failed] { @keeps_running(old self) }

pub fn Queue.new() -> Queue<T> {
  claim every id: Id { result.status(id) is none }

  Queue {
    submitted: 0,
    actions: Map(),
    canceled: Set(),
    schedule: Schedule.new(),
    by_subject: Index.new(),
    with_approvers: Set(),
    running_ids: Set(),
    stalled_ids: Set(),
  }
}

// Returns none for an id that this queue hasn't given out.
pub fn Queue.status(self, id: Id) -> Status? {
  if not 1 <= Int(id) <= @submitted { return none }
  if @actions.get(id) is some(action) {
    return if action.is_running() { :running } else { :waiting }
  }

  if @canceled.has(id) { :canceled } else { :released }
}

// Returns an action for as long as it's waiting or running.
pub fn Queue.get(self, id: Id) -> read Action<T>? { @actions.get(id) }

// Returns the actions that are waiting, in the order that they were submitted.
pub fn Queue.waiting(self) -> List<Id> {
  claim every id: Id { result.has(id) == (@status(id) == :waiting) }
  claim actions.is_rising(result)

  @actions.keys().filter(id => not @running_ids.has(id)).sorted()
}

// Returns the actions that are running, in the order that they were submitted.
pub fn Queue.running(self) -> List<Id> {
  claim every id: Id { result.has(id) == (@status(id) == :running) }
  claim actions.is_rising(result)

  @running_ids.keys().sorted()
}

// Returns the waiting actions that are stalled, in the order that they were submitted.
pub fn Queue.stalled(self) -> List<Id> {
  claim every id: Id {
    result.has(id) == (@get(id) is some(action) and action.is_stalled())
  }

  claim actions.is_rising(result)

  @stalled_ids.keys().sorted()
}

// Returns the waiting and running actions that affect a subject, in the order of submission.
pub fn Queue.affecting(self, subject: Str) -> List<Id> {
  claim every id: Id {
    result.has(id) == (@get(id) is some(action) and action.draft.subjects.has(subject))
  }

  claim actions.is_rising(result)

  @by_subject.ids(subject)
}

// Adds an action, whose period starts now. It can go early only if it has approvers, and all of
// them agree.
pub fn Queue.submit(
  edit self,
  take draft: Draft<T>,
  delay: Duration,
  now: Moment,
  approvers: [Party] = [],
) -> Id fails Refusal {
  claim succeeds == (old self).can_submit(old draft, delay)
  claim never fails :too_late(_)
  claim if fails { identical(self, old self) }
  claim if succeeds {
    (old self).is_new_id(result)
      and @same_except(old self, result)
      and @get(result) is some(added)
      and added.is_just_submitted(old draft, delay, now, approvers)
  }

  prerequisites = @check_links(draft.relies_on)
  @add(Action.new(@next_id(), draft, delay, approvers, now), prerequisites)
}

// Cancels the actions that affect any of the draft's subjects, and all their dependents, and adds
// the draft as `submit` would. It does both or neither.
//
// It's refused whenever `submit` would be, and also if one of those actions is running or the draft
// relies on one.
pub fn Queue.submit_replacing(
  edit self,
  take draft: Draft<T>,
  delay: Duration,
  now: Moment,
  approvers: [Party] = [],
) -> Replacement<T> fails Refusal {
  spec subjects = (old draft).subjects

  claim terminates
  claim if not (old self).can_submit(old draft, delay) {
    fails
  } else if (old self).runs_under(subjects) {
    fails :too_late_running(_)
  } else if any other in (old draft).relies_on { (old self).replaced_under(subjects).has(other) } {
    fails :relies_on_replaced(_)
  } else {
    succeeds
  }

  claim never fails :too_late(_)
  claim if fails { identical(self, old self) }
  claim if succeeds {
    (old self).is_new_id(result.id)
      and @get(result.id) is some(added)
      and added.is_just_submitted(old draft, delay, now, approvers)
  }

  claim if succeeds {
    (old self).is_all_under(result.canceled.map(action => action.id), subjects)
      and @has_replaced(old self, result.canceled, result.id)
  }

  claim if succeeds {
    every id: Id {
      if @affects_any(id, subjects) { id == result.id }
    }
  }

  prerequisites = @check_links(draft.relies_on)
  action = Action.new(@next_id(), draft, delay, approvers, now)
  replaced = @replaced_under(action.draft.subjects)
  if first_among(prerequisites, replaced) is some(other) { fail :relies_on_replaced(other) }
  canceled = @cancel_all(replaced)
  Replacement { id: @add(action, prerequisites), canceled }
}

// Edits an action, which restarts its period and clears its approvals. Its objections stay open,
// and so does any stall or pause.
//
// The actions that rely on it, directly or through others, were approved as part of the old plan.
// So each that has approvers loses its approvals too, and goes up a revision.
//
// The draft takes the place of the whole of the old one. Unless `may_drop` is true, it's refused if
// it leaves out a subject, or a link to an action that's waiting or running.
pub fn Queue.revise(edit self, id: Id, take draft: Draft<T>, now: Moment, may_drop: Bool = false)
    fails Refusal {
  claim terminates
  claim if (old self).get(id) is some(was)
      and not was.is_running()
      and (old self).can_rely_on((old draft).relies_on) {
    if was.revision < Size.largest()
        and (old self).have_revisions_left((old self).dependents_with_approvers(id)) {
      fails :circular(_)
        or if not (may_drop or (old self).keeps_links(was.draft, old draft)) {
          fails :drops_link(_)
        } else if not (may_drop or keeps_subjects(was.draft, old draft)) {
          fails :drops_subject(_)
        } else {
          succeeds
        }
    } else {
      fails :out_of_numbers
    }
  } else {
    fails
  }

  claim may_drop or @drops_nothing(old self)
  claim if fails :circular(other) {
    (old draft).relies_on.has(other) and (old self).taken_with(id).has(other)
  }

  claim if fails :too_late(other) { (old self).status(other) == :released }
  claim if fails { identical(self, old self) }
  claim if succeeds {
    every other: Id {
      other == id or @has_voided_at(old self, (old self).dependents_with_approvers(id), other)
    }
  }

  claim if succeeds {
    (old self).get(id) is some(was)
      and @get(id) is some(action)
      and action.is_edit_of(was, old draft, now)
  }

  claim if succeeds {
    every chain: List<Id> {
      if (old self).is_chain(chain) and chain[0] == id {
        every other in chain { @has_no_approval_from(old self, other) }
      }
    }
  }

  @check_waiting(id)
  prerequisites = @check_links(draft.relies_on)
  dependents = @dependents_with_approvers(id)
  if @known(id).revision == Size.largest() { fail :out_of_numbers }
  if dependents.any(other => @known(other).revision == Size.largest()) { fail :out_of_numbers }
  if @schedule.first_circular(id, prerequisites) is some(other) { fail :circular(other) }
  if not may_drop { @check_keeps(@known(id).draft, draft) }
  @replace_draft(id, draft, prerequisites, now)
  @void_approvals(dependents)

  // These steps keep the proofs about chains quick, since an importer may have to repeat them.
  prove every other: Id {
    if other == id or dependents.has(other) or not has_approvers_in(old @actions, other) {
      @has_no_approval_from(old self, other)
    }
  }

  prove every other, was in old @actions {
    other == id or (@get(other) is some(action) and identical(action.draft, was.draft))
  }
}

// Holds an action back until this party withdraws. Its period keeps running. If the party already
// objects, this replaces their objection. Returns the action's next objection number, which the
// withdrawal has to name.
pub fn Queue.object(edit self, id: Id, party: Str, reason: Str) -> Size fails Refusal {
  claim if (old self).get(id) is some(was) and not was.is_running() {
    if was.objection_count < Size.largest() { succeeds } else { fails :out_of_numbers }
  } else {
    fails
  }

  claim if fails :too_late(other) { (old self).status(other) == :released }
  claim if fails { identical(self, old self) } else { @same_except(old self, id) }
  claim if succeeds {
    (old self).get(id) is some(was)
      and @get(id) is some(action)
      and result == was.objection_count + 1
      and action.objection_count == result
      and action.objection_number(party) == result
      and action.objections.get(party) == reason
      and action.same_but_for_objection(was, party)
  }

  @check_waiting(id)
  edit action = @actions[id]
  action.object(party, reason)
  @schedule.set_time(id, action.ready_at())
  action.objection_count
}

// Withdraws this party's objection if it has this number, and returns whether it did. So a
// withdrawal that's late or repeated can't remove a newer objection.
pub fn Queue.withdraw_objection(edit self, id: Id, party: Str, number: Int) -> Bool fails Refusal {
  claim succeeds == ((old self).status(id) == :waiting)
  claim if fails :too_late(other) { (old self).status(other) == :released }
  claim if succeeds {
    result == ((old self).get(id) is some(was) and was.objection_number(party) == number)
  }

  claim if succeeds and result {
    @same_except(old self, id)
      and (old self).get(id) is some(was)
      and @get(id) is some(action)
      and not action.objections.has(party)
      and action.objection_count == was.objection_count
      and action.same_but_for_objection(was, party)
  } else {
    identical(self, old self)
  }

  @check_waiting(id)
  if @known(id).objection_number(party) != number { return false }
  edit action = @actions[id]
  action.withdraw_objection(party)
  @schedule.set_time(id, action.ready_at())
  true
}

// Records that this party agrees to an early release. Once all the approvers have, the rest of the
// period is waived. Anything else that holds the action back still does.
//
// Pass the revision that the party was shown, so that they can't approve an edit they haven't seen.
pub fn Queue.approve(edit self, id: Id, party: Str, revision: Int, now: Moment) fails Refusal {
  claim succeeds
    == ((old self).get(id) is some(was)
      and not was.is_running()
      and was.approvers.has(party)
      and revision == was.revision)
  claim if fails :too_late(other) { (old self).status(other) == :released }
  claim if fails { identical(self, old self) } else { @same_except(old self, id) }
  claim if succeeds {
    (old self).get(id) is some(was)
      and @get(id) is some(action)
      and action.approvals.has(party)
      and action.same_but_for_approval(was, party)
      and action.approved_at
        == if action.is_approved() { some(was.approved_at else now) } else { none }
  }

  @check_waiting(id)
  edit action = @actions[id]
  action.approve(party, revision, now)
  @schedule.set_time(id, action.ready_at())
}

// Says what `cancel` would take if it were called now, or fails as it would.
pub fn Queue.preview_cancel(self, id: Id) -> Preview fails Refusal {
  claim terminates
  claim match @status(id) {
    none => fails :unknown(_)
    :released => fails :too_late(_)
    :running => fails :too_late_running(_)
    :waiting | :canceled => succeeds and result.actions == @taken_with(id)
  }

  claim if succeeds {
    every subject: Subject {
      result.subjects.has(subject)
        == any other in result.actions { affects_in(@actions, other, subject) }
    }
  }

  claim if succeeds {
    every j in 0..result.subjects.size {
      every i in 0..j { result.subjects[i] != result.subjects[j] }
    }
  }

  taken = @taken_with(id)
  var subjects = Set<Subject>()
  for done, other in taken {
    invariant every subject: Subject {
      subjects.has(subject)
        == any earlier in taken[..done] { affects_in(@actions, earlier, subject) }
    }

    subjects.extend(@known(other).draft.subjects)
  }

  Preview { actions: taken, subjects: subjects.into_list() }
}

// Cancels an action and all that rely on it, directly or through others, and returns them. It's
// only too late if it's running or released. Canceling again succeeds, and returns nothing.
pub fn Queue.cancel(edit self, id: Id) -> List<Action<T>> fails Refusal {
  claim terminates
  claim match (old self).status(id) {
    none => fails :unknown(_)
    :released => fails :too_late(_)
    :running => fails :too_late_running(_)
    :waiting | :canceled => succeeds and @status(id) == :canceled
  }

  claim if succeeds {
    result.map(action => action.id) == (old self).taken_with(id)
      and @has_moved(old self, result, :canceled)
  } else {
    identical(self, old self)
  }

  @cancel_all(@taken_with(id))
}

// Says which action goes next and when, if nothing changes. Set a timer by it after each change.
pub fn Queue.upcoming(self) -> Upcoming? {
  claim if result is some(next) { @can_go(next.id, next.at) }
  claim every id: Id, now: Moment {
    if @can_go(id, now) { result is some(next) and next.at <= now }
  }

  claim every id: Id {
    if result is some(next) and @can_go(id, next.at) { next.id <= id }
  }

  @schedule.first()
}

// Releases the upcoming action, if its time has come. From then on it's the caller's to carry out.
pub fn Queue.release_next(edit self, now: Moment) -> Action<T>? {
  claim (result is not none) == any id: Id { (old self).can_go(id, now) }
  claim if result is some(action) {
    (old self).can_go(action.id, now)
      and (old self).upcoming()?.id == action.id
      and (old self).is_first(action, now)
      and identical(some(action), (old self).get(action.id))
      and @status(action.id) == :released
      and @same_except(old self, action.id)
  } else {
    identical(self, old self)
  }

  Upcoming { id, at } = try @upcoming()
  if now < at { return none }
  @remove(id)
}

// Releases every action that can go now, in the order in which to carry them out.
pub fn Queue.release(edit self, now: Moment) -> List<Action<T>> {
  claim terminates
  claim every id: Id { not @can_go(id, now) }
  claim (old self).can_go_in_order(result, now)
  claim (old self).is_in_turn(result, now)
  claim @has_moved(old self, result, :released)
  claim every group: List<Id> {
    if (old self).can_all_go(group, now) {
      every id in group { @status(id) == :released }
    }
  }

  var released = List<Action<T>>()
  loop {
    invariant (old self).can_go_in_order(released, now)
    invariant (old self).is_in_turn(released, now)
    invariant @has_moved(old self, released, :released)
    decreases @actions.size

    spec before = self
    action = @release_next(now) else break
    proof takes_its_turn(old self, before, released, action, now)
    released.push(action)
  }

  proof leaves_no_group(old self, self, released, now)
  released
}

// Starts an attempt at the action that `release_next` would give. Read its payload with `get`. It's
// then running until that attempt is reported on, however long that takes.
pub fn Queue.start(edit self, now: Moment) -> Started? fails Refusal {
  claim if fails {
    fails :out_of_attempts(id)
      and (old self).upcoming()?.id == id
      and (old self).can_go(id, now)
      and (old self).get(id)?.attempt_count() == Size.largest()
  } else {
    (result is not none) == any id: Id { (old self).can_go(id, now) }
  }

  claim if succeeds and result is some(started) {
    (old self).can_go(started.id, now)
      and (old self).upcoming()?.id == started.id
      and @same_except(old self, started.id)
      and @is_running_attempt(started.id, started.attempt)
      and (old self).get(started.id) is some(was)
      and (old self).is_first(was, now)
      and started.attempt == was.attempt_count() + 1
      and @get(started.id) is some(action)
      and action.same_but_for_attempts(was)
      and action.attempts?.latest_began == now
      and action.attempts?.latest_failure == was.attempts?.latest_failure
  } else {
    identical(self, old self)
  }

  Upcoming { id, at } = try @upcoming()
  if now < at { return none }
  edit action = @actions.get(id) else panic("only a waiting action is scheduled")
  action.start(now)
  @schedule.set_time(id, none)
  @running_ids.add(id)
  Started { id, attempt: action.attempt_count() }
}

// Releases a running action, which frees its dependents. Returns it as it was while it ran.
pub fn Queue.report_done(edit self, id: Id, attempt: Int) -> Action<T> fails Refusal {
  claim succeeds == (old self).is_running_attempt(id, attempt)
  claim if fails :too_late(other) { (old self).status(other) == :released }
  claim if fails { identical(self, old self) } else { @same_except(old self, id) }
  claim if succeeds {
    @status(id) == :released and identical(some(result), (old self).get(id))
  }

  @check_running(id, attempt)
  @remove(id)
}

// Makes a running action wait again. It can't go until the pause has passed. With no pause it's
// stalled, and can't go until it's resumed.
pub fn Queue.report_failed(
  edit self,
  id: Id,
  attempt: Int,
  reason: Str,
  now: Moment,
  pause: Duration? = none,
) fails Refusal {
  claim succeeds == ((old self).is_running_attempt(id, attempt) and (pause else 0s) >= 0s)
  claim if fails :too_late(other) { (old self).status(other) == :released }
  claim if fails { identical(self, old self) } else { @same_except(old self, id) }
  claim if succeeds {
    (old self).get(id) is some(was)
      and @get(id) is some(action)
      and @status(id) == :waiting
      and action.same_but_for_outcome(was)
      and action.attempts?.latest_failure == reason
      and if pause is some(length) {
        action.pause_ends() == now + length
      } else {
        action.is_stalled()
      }
  }

  @check_running(id, attempt)
  edit action = @actions[id]
  action.record_failure(reason, now, pause)
  @schedule.set_time(id, action.ready_at())
  @running_ids.swap_remove(id)
  if action.is_stalled() { @stalled_ids.add(id) }
}

// Removes a waiting action's stall or pause, if it has one. Anything else that holds it still does.
pub fn Queue.resume(edit self, id: Id) fails Refusal {
  claim succeeds == ((old self).status(id) == :waiting)
  claim if fails :too_late(other) { (old self).status(other) == :released }
  claim if fails { identical(self, old self) } else { @same_except(old self, id) }
  claim if succeeds {
    (old self).get(id) is some(was)
      and @get(id) is some(action)
      and @status(id) == :waiting
      and action.same_but_for_outcome(was)
      and action.attempts?.latest_failure == was.attempts?.latest_failure
      and not action.is_stalled()
      and action.pause_ends() is none
  }

  @check_waiting(id)
  edit action = @actions[id]
  action.resume()
  @schedule.set_time(id, action.ready_at())
  @stalled_ids.swap_remove(id)
}

// Returns an action that's known to be here. An index would leave a guard that takes claims to
// prove, and every importer's release would have to prove them again.
fn Queue.known(self, id: Id) -> read Action<T> {
  proved require @actions.has(id)

  @actions.get(id) else panic("the action is waiting or running")
}

fn Queue.next_id(self) -> Id fails Refusal {
  if @submitted == Size.largest() { fail :out_of_numbers }
  Id(@submitted + 1)
}

// Puts in a new action, which has to wait for these others.
fn Queue.add(edit self, take action: Action<T>, prerequisites: [Id]) -> Id {
  proved require @submitted < Size.largest() and Int(action.id) == @submitted + 1
  proved require action.attempts is none and @can_rely_on(action.draft.relies_on)
  proved require every other: Id {
    prerequisites.has(other) == (action.draft.relies_on.has(other) and @actions.has(other))
  }

  claim result == (old action).id and identical(@get(result), some(old action))
  claim @same_except(old self, result)

  id = action.id
  @submitted += 1
  proof schedules.new_action_can_wait(@schedule, id, prerequisites)
  @schedule.set_prerequisites(id, prerequisites)
  @schedule.set_time(id, action.ready_at())
  @by_subject.add_all(action.draft.subjects, id)
  if not action.approvers.is_empty() { @with_approvers.add(id) }
  @actions[id] = action
  id
}

// Cancels waiting actions that no others rely on, and returns them in the same order.
fn Queue.cancel_all(edit self, taken: [Id]) -> List<Action<T>> {
  proved require schedules.has_no_repeats(taken) and every id in taken { @status(id) == :waiting }
  proved require @has_dependents_of_each(taken)
  claim result.map(action => action.id) == taken and @has_moved(old self, result, :canceled)
  claim @submitted == old @submitted

  var canceled = List<Action<T>>()
  for done, other in taken {
    invariant canceled.size == done and every i, action in canceled { action.id == taken[i] }
    invariant @has_moved(old self, canceled, :released)

    canceled.push(@remove(other))
  }

  prove every i, other in taken { canceled[i].id == other and @status(other) == :released }
  prove every a, action in @actions {
    identical((old self).get(a), some(action)) and not taken.has(a)
  }

  prove every a, action in @actions {
    every b in taken {
      not waits_in(old @actions, a, b) and not action.draft.relies_on.has(b)
    }
  }

  @canceled.extend(taken)
  canceled
}

// Takes out an action, which then counts as released.
fn Queue.remove(edit self, id: Id) -> Action<T> {
  proved require @actions.has(id)
  claim identical(some(result), (old self).get(id)) and @status(id) == :released
  claim @same_except(old self, id) and @actions.size == old @actions.size - 1

  action = @actions.swap_remove(id) else panic("the action is waiting or running")
  @schedule.remove(id)
  @by_subject.remove_all(action.draft.subjects, id)
  @with_approvers.swap_remove(id)
  if action.is_running() { @running_ids.swap_remove(id) }
  if action.is_stalled() { @stalled_ids.swap_remove(id) }
  action
}

// Returns the actions that have approvers, and rely on this one directly or through others.
fn Queue.dependents_with_approvers(self, id: Id) -> List<Id> {
  proved require @status(id) == :waiting
  claim schedules.has_no_repeats(result)
  claim every other in result { other != id and @status(other) == :waiting }
  claim every other: Id {
    result.has(other)
      == (other != id and has_approvers_in(@actions, other) and @taken_with(id).has(other))
  }

  claim every chain: List<Id> {
    if @is_chain(chain) and chain[0] == id {
      every other in chain {
        other == id or result.has(other) or not has_approvers_in(@actions, other)
      }
    }
  }

  // A queue that doesn't use approvers needn't pay for a walk on each edit.
  if @with_approvers.is_empty() { return [] }
  reached = @schedule.with_dependents(id)
  proof has_every_chain(self, reached, id)
  reached.filter(other => other != id and @with_approvers.has(other))
}

// Fails with the first link or subject that an edit would drop. A link to a released action holds
// nothing back, so it can go.
fn Queue.check_keeps(self, was: Draft<T>, draft: Draft<T>) fails Refusal {
  proved require @can_rely_on(was.relies_on)
  claim if not @keeps_links(was, draft) {
    fails :drops_link(_)
  } else if not keeps_subjects(was, draft) {
    fails :drops_subject(_)
  } else {
    succeeds
  }

  links = Set.of(draft.relies_on)
  if was.relies_on.first_where(id => @actions.has(id) and not links.has(id)) is some(id) {
    fail :drops_link(id)
  }

  subjects = Set.of(draft.subjects)
  if was.subjects.first_where(subject => not subjects.has(subject)) is some(subject) {
    fail :drops_subject(subject)
  }
}

// Makes the part of an edit that's to the action itself.
fn Queue.replace_draft(edit self, id: Id, take draft: Draft<T>, prerequisites: [Id], now: Moment) {
  proved require @get(id) is some(action) and action.revision < Size.largest()
  proved require @status(id) == :waiting
  proved require @can_rely_on(draft.relies_on) and @schedule.can_wait_for(id, prerequisites)
  proved require every other: Id {
    prerequisites.has(other) == (draft.relies_on.has(other) and @actions.has(other))
  }

  claim @same_except(old self, id)
  claim (old self).get(id) is some(was)
    and @get(id) is some(action)
    and action.is_edit_of(was, old draft, now)

  edit action = @actions.get(id) else panic("only a waiting action is edited")
  @by_subject.remove_all(action.draft.subjects, id)
  @by_subject.add_all(draft.subjects, id)
  action.revise(draft, now)
  @schedule.set_prerequisites(id, prerequisites)
  @schedule.set_time(id, action.ready_at())

  // These steps keep it quick to prove that no running action has come to be held back.
  prove every other: Id { @actions.has(other) == (old @actions).has(other) }
  prove every other, kept in @actions {
    if kept.is_running() { identical((old self).get(other), some(kept)) }
  }
}

fn Queue.void_approvals(edit self, ids: [Id]) {
  proved require schedules.has_no_repeats(ids) and @have_revisions_left(ids)
  claim every id: Id { @has_voided_at(old self, ids, id) }

  for done, id in ids {
    invariant every other: Id { @has_voided_at(old self, ids[..done], other) }

    @void_approvals_of(id)
  }
}

fn Queue.void_approvals_of(edit self, id: Id) {
  proved require @get(id) is some(action) and action.revision < Size.largest()
  claim @same_except(old self, id)
  claim (old self).get(id) is some(was)
    and @get(id) is some(action)
    and action.same_but_for_next_revision(was)

  edit action = @actions.get(id) else panic("only a waiting action has approvals")
  action.void_approvals()
  @schedule.set_time(id, action.ready_at())
}

fn Queue.check_waiting(self, id: Id) fails Refusal {
  status = @status(id) else fail :unknown(id)
  match status {
    :waiting => {}
    :running => fail :too_late_running(id)
    :released => fail :too_late(id)
    :canceled => fail :canceled(id)
  }
}

fn Queue.check_running(self, id: Id, attempt: Int) fails Refusal {
  status = @status(id) else fail :unknown(id)
  match status {
    :waiting => fail :wrong_attempt(id)
    :running => if attempt != @known(id).attempt_count() { fail :wrong_attempt(id) }
    :released => fail :too_late(id)
    :canceled => fail :canceled(id)
  }
}

// A waiting action's dependents are all waiting too, so it's never too late for just some.
fn Queue.taken_with(self, id: Id) -> List<Id> fails Refusal {
  claim match @status(id) {
    none => fails :unknown(_)
    :released => fails :too_late(_)
    :running => fails :too_late_running(_)
    :canceled => succeeds and result == []
    :waiting => succeeds and @is_with_dependents(result, id)
  }

  claim if succeeds and @actions.has(id) { result == @schedule.with_dependents(id) }

  if @canceled.has(id) { return [] }
  @check_waiting(id)
  @schedule.with_dependents(id)
}

// Returns the actions that affect any of these subjects and their dependents, in the order of
// submission. Only the former can be running.
fn Queue.replaced_under(self, subjects: [Subject]) -> List<Id> fails Refusal {
  claim if @runs_under(subjects) {
    fails :too_late_running(_)
  } else {
    succeeds and @is_all_under(result, subjects)
  }

  found = @by_subject.ids_under_any(subjects)
  if found.first_where(id => @running_ids.has(id)) is some(id) { fail :too_late_running(id) }
  @schedule.all_with_dependents(found).sorted()
}

// Both lists may be long, so this doesn't search one for each of the other.
fn first_among(ids: [Id], others: [Id]) -> Id? {
  claim (result is none) == every id in ids { not others.has(id) }

  lookup = Set.of(others)
  ids.first_where(id => lookup.has(id))
}

// Refuses a link to an unknown or canceled action. Returns the actions that a draft with these
// links has to wait for.
fn Queue.check_links(self, relies_on: [Id]) -> List<Id> fails Refusal {
  claim succeeds == @can_rely_on(relies_on)
  claim never fails :too_late(_)
  claim never fails :circular(_)
  claim if succeeds {
    every id: Id { result.has(id) == (relies_on.has(id) and @actions.has(id)) }
  }

  var found = List<Id>()
  for done, id in relies_on {
    invariant @can_rely_on(relies_on[..done])
    invariant every a: Id {
      found.has(a) == (relies_on[..done].has(a) and @actions.has(a))
    }

    status = @status(id) else fail :unknown(id)
    match status {
      :waiting | :running => found.push(id)
      :released => {}
      :canceled => fail :canceled(id)
    }
  }

  found
}
