// One action, and the rules that depend on no other action.

import bytes { Bytes }
import json { Json }
import time
import ./attempts { Attempts }

// Names an action in the queue that it was submitted to. Ids rise from 1, and are never reused,
// except that a restored queue doesn't know of those that were given out after its save.
pub type Id = distinct Int

// Whether these are in the order of submission, with none there twice.
pub spec fn is_rising(ids: [Id]) -> Bool {
  every i in 1..ids.size { ids[i - 1] < ids[i] }
}

// The calling program's name for a person or a role. Names are compared byte for byte.
pub type Party = Text

// The calling program's name for something that an action affects, such as "folder/trash".
pub type Subject = Text

// What an action does. This is the part that an edit replaces.
pub data Draft<T: Owned> {
  payload: T,
  subjects: List<Subject> = [],
  relies_on: List<Id> = [],  // Each of these has to be released first.
}

// A draft is written and read without its defaults. Otherwise one that had lost its `relies_on`
// would read as relying on nothing, and go too soon.
pub data WrittenDraft<T: Owned> { payload: T, subjects: List<Subject>, relies_on: List<Id> }

pub Draft<T: Copy + Owned> is StandIn {
  is_lossless = true

  fn stand_in(self) -> WrittenDraft<T> {
    WrittenDraft { payload: @payload, subjects: @subjects, relies_on: @relies_on }
  }

  fn from_stand_in(take written: WrittenDraft<T>) -> Draft<T>? {
    WrittenDraft { payload, subjects, relies_on } = take written
    Draft { payload, subjects, relies_on }
  }
}

// Why a call was refused. A refused call changes nothing.
pub type Refusal =
  | negative_delay  // Or pause.
  | unknown(Id)
  | too_late(Id)  // It has been released.
  | too_late_running(Id)
  | canceled(Id)
  | circular(Id)
  | drops_link(Id)  // An edit leaves out one of the action's links, and wasn't marked as meant to.
  | drops_subject(Subject)  // Or one of its subjects.
  | relies_on_replaced(Id)  // A replacing submit would cancel an action that its draft relies on.
  | not_an_approver
  | wrong_revision(current: Size)
  | wrong_attempt(Id)
  | out_of_numbers       // Only a save that starts the count near 2^56 can lead to this.
  | out_of_attempts(Id)  // Or to this.

pub Refusal is Shown {
  fn text(self) -> Text {
    match self {
      :negative_delay => "a delay can't be negative"
      :unknown(id) => "there's no action {Int(id)}"
      :too_late(id) => "it's too late, since action {Int(id)} has been released"
      :too_late_running(id) => "it's too late, since action {Int(id)} is running"
      :canceled(id) => "action {Int(id)} has been canceled"
      :circular(id) => "relying on action {Int(id)} would make the action wait for itself"
      :drops_link(id) => "the edit would drop the link to action {Int(id)}"
      :drops_subject(subject) => "the edit would drop the subject \"{subject}\""
      :relies_on_replaced(id) => "the new action relies on action {Int(id)}, which it would cancel"
      :not_an_approver => "that party isn't one of the action's approvers"
      :wrong_revision(current) => "the approval isn't for the action's current revision, {current}"
      :wrong_attempt(id) => "that attempt of action {Int(id)} isn't running"
      :out_of_numbers => "there are no ids, revision numbers or objection numbers left"
      :out_of_attempts(id) => "action {Int(id)} has no attempt numbers left"
    }
  }
}

// Only the fields that earlier versions didn't write have defaults. Otherwise a saved action that
// had lost its objections would read as having none.
pub type Action<T: Owned> {
  pub readonly id: Id,
  pub readonly draft: Draft<T>,
  // Counts from 1, so that an approval can say which version it's for, of this action and of all
  // that it relies on.
  pub readonly revision: Size,
  pub readonly delay: time.Seconds,
  pub readonly approvers: Set<Party>,
  pub readonly period_ends: Moment,
  pub readonly objections: Map<Party, Text>,  // Each open objection's reason.
  pub readonly approvals: Set<Party>,
  pub readonly approved_at: Moment?,  // When the last of the approvers agreed.
  pub readonly attempts: Attempts?,   // This is none until it's first started.
  // How many objections it has had, which is also the latest one's number.
  pub readonly objection_count: Size = 0,
  // Each open objection's number, unless it's from an earlier version. See `objection_number`.
  pub readonly objection_numbers: Map<Party, Size> = Map(),
}
  // Give these no messages. With any, Stet can't compare this type with the version that an
  // importer has accepted, and their build stops when they upgrade.
  claim @delay >= 0s
  claim every party in @approvals { @approvers.has(party) }
  claim (@approved_at is not none) == @is_approved()

pub Action<T: Json + Copy + Owned> is Json { omits_defaults = true }
pub Action<T: Bytes<For> + Copy + Owned> is Bytes

internal fn Action.new(
  id: Id,
  take draft: Draft<T>,
  delay: Duration,
  approvers: [Party],
  now: Moment,
) -> Action<T> {
  if delay < 0s { fail Refusal.negative_delay }
  Action {
    id,
    draft,
    revision: 1,
    delay,
    approvers: Set.of(approvers),
    period_ends: now + delay,
    objections: Map(),
    approvals: Set(),
    approved_at: none,
    attempts: none,
  }
}

// The number that withdraws this party's objection, if they have one. It's 0 for an objection from
// an earlier version's save.
pub fn Action.objection_number(self, party: Str) -> Size? {
  if @objections.has(party) { @objection_numbers.get(party) else 0 } else { none }
}

// How many attempts it has had, counting one that's running.
pub fn Action.attempt_count(self) -> Size { @attempts?.count else 0 }

pub fn Action.is_running(self) -> Bool { @attempts?.state is :running }

pub fn Action.is_stalled(self) -> Bool { @attempts?.state is :stalled }

// The end of the pause that its latest failure gave, which may have passed already.
pub fn Action.pause_ends(self) -> Moment? {
  if @attempts?.state is :paused(until) { until } else { none }
}

// Whether it has approvers, and all of them have agreed to this revision.
pub spec fn Action.is_approved(self) -> Bool {
  @approvers.size > 0 and every party in @approvers { @approvals.has(party) }
}

// Whether nothing about the action itself stops it from going now.
pub spec fn Action.is_ready(self, now: Moment) -> Bool {
  @objections.size == 0
    and not @is_running()
    and not @is_stalled()
    and not (@pause_ends() is some(until) and now < until)
    and (now >= @period_ends or (@is_approved() and @approved_at is some(at) and now >= at))
}

// Returns the time from which this action may go, unless another holds it back. It's none while
// there's an objection, or it's running or stalled.
internal fn Action.ready_at(self) -> Moment? {
  claim (result is none) == (@objections.size > 0 or @is_running() or @is_stalled())
  claim if result is some(at) {
    at == @period_ends
      or (at < @period_ends and @is_approved())
      or (at > @period_ends and @pause_ends() == at)
  }

  claim every now: Moment { @is_ready(now) == (result is some(at) and at <= now) }

  if not @objections.is_empty() or @is_running() or @is_stalled() { return none }
  due = if @approved_at is some(at) { min(at, @period_ends) } else { @period_ends }
  if @pause_ends() is some(until) { max(due, until) } else { due }
}

internal fn Action.object(edit self, party: Str, reason: Str) {
  if @objection_count == Size.largest() { fail Refusal.out_of_numbers }
  @objection_count += 1
  @objections[party] = reason
  @objection_numbers[party] = @objection_count
}

internal fn Action.withdraw_objection(edit self, party: Str) {
  _ = @objections.swap_remove(party)
  _ = @objection_numbers.swap_remove(party)
}

internal fn Action.approve(edit self, party: Str, revision: Int, now: Moment) {
  if not @approvers.has(party) { fail Refusal.not_an_approver }
  if revision != @revision { fail Refusal.wrong_revision(@revision) }
  @approvals.add(party)

  // Only approvers are among the approvals, so counting shows whether any is missing.
  proof pigeonhole(@approvals.keys(), name => name, @approvers.keys())
  proof if @is_approved() {
    pigeonhole(@approvers.keys(), name => name, @approvals.keys())
  }

  if @approved_at is none and @approvals.size == @approvers.size { @approved_at = now }
}

internal fn Action.revise(edit self, take draft: Draft<T>, now: Moment) {
  proved require @revision < Size.largest()

  @draft = draft

  // If the clock has been set back, an edit still mustn't bring the release forward.
  @period_ends = max(@period_ends, now + @delay)
  @void_approvals()
}

// Clears the approvals, and starts a new revision so that any which are on their way are refused.
internal fn Action.void_approvals(edit self) {
  proved require @revision < Size.largest()

  @revision += 1
  @approvals.clear()
  @approved_at = none
}

internal fn Action.start(edit self, now: Moment) {
  proved require not @is_running()

  if edit @attempts is some(attempts) {
    if attempts.count == Size.largest() { fail Refusal.out_of_attempts(@id) }
    attempts.start_next(now)
  } else {
    @attempts = Attempts.first(now)
  }
}

internal fn Action.record_failure(edit self, reason: Str, now: Moment, pause: Duration?) {
  proved require @is_running()

  if pause is some(length) and length < 0s { fail Refusal.negative_delay }
  edit attempts = @attempts else panic("a running action has had an attempt")
  attempts.record_failure(reason, pause.map(length => now + length))
}

internal fn Action.resume(edit self) {
  if edit @attempts is some(attempts) { attempts.resume() }
}

// The rest is for claims about what a call leaves alone.

pub spec fn Action.same_terms(self, was: Action<T>) -> Bool {
  @delay == was.delay and identical(@approvers, was.approvers)
}

pub spec fn Action.same_objections(self, was: Action<T>) -> Bool {
  identical(@objections, was.objections)
    and identical(@objection_numbers, was.objection_numbers)
    and @objection_count == was.objection_count
}

pub spec fn Action.is_just_submitted(
  self,
  draft: Draft<T>,
  delay: Duration,
  now: Moment,
  approvers: [Party],
) -> Bool {
  identical(@draft, draft)
    and @delay == delay
    and @period_ends == now + delay
    and (every party: Party { @approvers.has(party) == approvers.has(party) })
    and @revision == 1
    and @approvals.size == 0
    and @objections.size == 0
    and @objection_count == 0
    and @attempts is none
}

pub spec fn Action.is_edit_of(self, was: Action<T>, draft: Draft<T>, now: Moment) -> Bool {
  identical(@draft, draft)
    and @revision == was.revision + 1
    and @period_ends == max(now + was.delay, was.period_ends)
    and @approvals.size == 0
    and @approved_at is none
    and @same_terms(was)
    and @same_objections(was)
    and identical(@attempts, was.attempts)
}

pub spec fn Action.same_but_for_next_revision(self, was: Action<T>) -> Bool {
  @revision == was.revision + 1
    and @approvals.size == 0
    and @approved_at is none
    and @same_terms(was)
    and identical(@draft, was.draft)
    and @period_ends == was.period_ends
    and @same_objections(was)
    and identical(@attempts, was.attempts)
}

pub spec fn Action.same_but_for_objection(self, was: Action<T>, party: Str) -> Bool {
  identical(self, Action {
    ..was,
    objections: @objections,
    objection_numbers: @objection_numbers,
    objection_count: @objection_count,
  })
    and every other: Party {
      other == party
        or (@objections.get(other) == was.objections.get(other)
          and @objection_number(other) == was.objection_number(other))
    }
}

pub spec fn Action.same_but_for_approval(self, was: Action<T>, party: Str) -> Bool {
  identical(self, Action { ..was, approvals: @approvals, approved_at: @approved_at })
    and every other: Party {
      other == party or @approvals.has(other) == was.approvals.has(other)
    }
}

pub spec fn Action.same_but_for_attempts(self, was: Action<T>) -> Bool {
  identical(self, Action { ..was, attempts: @attempts })
}

pub spec fn Action.same_but_for_outcome(self, was: Action<T>) -> Bool {
  @same_but_for_attempts(was)
    and @attempt_count() == was.attempt_count()
    and @attempts?.latest_began == was.attempts?.latest_began
}
