// Compares a Queue with a slow model that's written from SPEC.md, README.md and NOTES.md, and
// shares none of its code.

import grace { Draft, Id, Miscounted, Queue, Refusal, Saved, Started, Status, Upcoming }
import random
import ./helpers { Route, at, carried }

data Entry {
  id: Id,
  draft: Draft<Int>,
  delay: Duration,
  approvers: List<Text>,
  starts: List<Moment>,  // When it was submitted, and when it was edited each time.
  revision: Size = 1,
  status: Status = :waiting,
  objections: List<(Text, Bool)> = [],  // Every one as it came: whose, and whether it's still open.
  approvals: List<(Text, Moment)> = [],  // Every one for this revision, as they came.
  attempts: List<Moment> = [],  // When each began.
  failures: List<Text> = [],
  is_stalled: Bool = false,
  pause_ends: Moment? = none,
}

fn Entry.matures(self) -> Moment { (@starts.max() else panic("it was submitted")) + @delay }

fn Entry.objection_number(self, party: Str) -> Int? {
  @objections.find_where(((objector, is_open)) => is_open and objector == party).map(at => at + 1)
}

fn Entry.objectors(self) -> List<Text> {
  @objections.filter(((_, is_open)) => is_open).map(((party, _)) => party)
}

// When its period ends or the last approver that it needs agreed, whichever is sooner.
fn Entry.due(self) -> Moment {
  matures = @matures()
  var missing = copy @approvers
  for (party, time) in @approvals {
    missing.retain(approver => approver != party)
    if missing == [] { return min(time, matures) }
  }

  matures
}

type Model { entries: List<Entry> = [] }

fn Model.entry(self, id: Id) -> edit Entry fails Refusal {
  @entries.first_where(entry => entry.id == id) else fail Refusal.unknown(id)
}

fn Model.waiting_entry(self, id: Id) -> edit Entry fails Refusal {
  edit entry = @entry(id)
  if entry.status == :released { fail Refusal.too_late(id) }
  if entry.status == :canceled { fail Refusal.canceled(id) }
  if entry.status == :running { fail Refusal.too_late_running(id) }
  entry
}

fn Model.running_entry(self, id: Id, attempt: Int) -> edit Entry fails Refusal {
  edit entry = @entry(id)
  if entry.status == :released { fail Refusal.too_late(id) }
  if entry.status == :canceled { fail Refusal.canceled(id) }
  if entry.status == :waiting or attempt != entry.attempts.size { fail Refusal.wrong_attempt(id) }
  entry
}

// Looks among the waiting and the running actions.
fn Model.ids_where(self, test: fn(Entry) -> Bool) -> List<Id> {
  @entries
    .filter(entry => entry.status is :waiting | :running and test(entry))
    .map(entry => entry.id)
}

fn Model.upcoming(self) -> Upcoming? {
  gone = @entries.filter(entry => entry.status == :released).map(entry => entry.id)
  var first: Upcoming? = none
  for entry in @entries {
    if entry.status != :waiting or entry.objectors() != [] or entry.is_stalled { continue }
    if not entry.draft.relies_on.all(other => gone.has(other)) { continue }
    var turn = entry.due()
    if entry.pause_ends is some(end) and end > turn { turn = end }

    // The entries are in the order of submission, so a tie stays with the earlier one.
    if first is some(best) and best.at <= turn { continue }
    first = Upcoming { id: entry.id, at: turn }
  }

  first
}

fn Model.release_next(edit self, now: Moment) -> Id? {
  next = try @upcoming()
  if next.at > now { return none }
  @entries[Int(next.id) - 1].status = :released
  next.id
}

fn Model.with_dependents(self, id: Id) -> List<Id> {
  var found: List<Id> = [id]
  loop {
    more = @ids_where(entry => entry.id == id or entry.draft.relies_on.any(on => found.has(on)))
    if more == found { return found }
    found = more
  }
}

fn Model.check_relies_on(self, draft: Draft<Int>) {
  for other in draft.relies_on {
    if @entry(other).status == :canceled { fail Refusal.canceled(other) }
  }
}

fn Model.check_keeps(self, was: Draft<Int>, draft: Draft<Int>) {
  for other in was.relies_on {
    if @entry(other).status is :waiting | :running and not draft.relies_on.has(other) {
      fail Refusal.drops_link(other)
    }
  }

  for name in was.subjects {
    if not draft.subjects.has(name) { fail Refusal.drops_subject(name) }
  }
}

type Step =
  | submit(Draft<Int>, delay: Duration, approvers: List<Text>)
  | submit_replacing(Draft<Int>, delay: Duration, approvers: List<Text>)
  | revise(Id, Draft<Int>, may_drop: Bool)
  | object(Id, Text)
  | withdraw(Id, Text, number: Int)
  | approve(Id, Text, revision: Int)
  | cancel(Id)
  | release_next
  | release
  | start
  | report_done(Id, attempt: Int)
  | report_failed(Id, attempt: Int, reason: Text, pause: Duration?)
  | resume(Id)
  | restart(Route)

// Takes a step, and returns the actions that it made, changed, canceled, started or released.
fn Model.apply(edit self, step: Step, now: Moment) -> List<Id> {
  match step {
    :submit(draft, delay, approvers) => {
      @check_relies_on(draft)
      if delay < 0s { fail Refusal.negative_delay }
      @entries.push(Entry { id: Id(@entries.size + 1), draft, delay, approvers, starts: [now] })
      return [Id(@entries.size)]
    }
    :submit_replacing(draft, delay, approvers) => {
      // This works on a copy, so that a refusal partway through changes nothing.
      var trial = copy self
      added = trial.apply(:submit(draft, delay, approvers), now)
      var canceled = List<Id>()
      for id in @ids_where(entry => entry.draft.subjects.any(name => draft.subjects.has(name))) {
        canceled += trial.apply(:cancel(id), now)
      }

      for other in draft.relies_on {
        if canceled.has(other) { fail Refusal.relies_on_replaced(other) }
      }

      self = trial
      return added + canceled.sorted()
    }
    :revise(id, draft, may_drop) => {
      was = copy @waiting_entry(id).draft
      @check_relies_on(draft)
      for other in draft.relies_on {
        if @with_dependents(id).has(other) { fail Refusal.circular(other) }
      }

      if not may_drop { @check_keeps(was, draft) }
      for other in @with_dependents(id) {
        edit entry = @entry(other)
        if other == id {
          entry = Entry { ..entry, draft, starts: entry.starts + [now] }
        }

        if other == id or entry.approvers != [] {
          entry = Entry { ..entry, revision: entry.revision + 1, approvals: [] }
        }
      }
    }
    :object(id, party) => {
      edit entry = @waiting_entry(id)
      if entry.objection_number(party) is some(earlier) { entry.objections[earlier - 1].1 = false }
      entry.objections.push((party, true))
    }
    :withdraw(id, party, number) => if @waiting_entry(id).objection_number(party) == number {
      @entry(id).objections[number - 1].1 = false
      return [id]
    }
    :approve(id, party, revision) => {
      edit entry = @waiting_entry(id)
      if not entry.approvers.has(party) { fail Refusal.not_an_approver }
      if revision != entry.revision { fail Refusal.wrong_revision(entry.revision) }
      entry.approvals.push((party, now))
    }
    :cancel(id) => {
      if @entry(id).status == :canceled { return [] }
      _ = @waiting_entry(id)
      taken = @with_dependents(id)
      for each in taken { @entry(each).status = :canceled }
      return taken
    }
    :release_next => if @release_next(now) is some(id) { return [id] }
    :release => {
      var released = List<Id>()
      while @release_next(now) is some(id) { released.push(id) }
      return released
    }
    :start => if @release_next(now) is some(id) {
      edit entry = @entry(id)
      entry = Entry {
        ..entry,
        status: :running,
        attempts: entry.attempts + [now],
        pause_ends: none,
      }

      return [id]
    }
    :report_done(id, attempt) => {
      @running_entry(id, attempt).status = :released
      return [id]
    }
    :report_failed(id, attempt, reason, pause) => {
      edit entry = @running_entry(id, attempt)
      if pause is some(length) {
        if length < 0s { fail Refusal.negative_delay }
        entry.pause_ends = now + length
      } else {
        entry.is_stalled = true
      }

      entry.status = :waiting
      entry.failures.push(reason)
    }
    :resume(id) => {
      edit entry = @waiting_entry(id)
      entry = Entry { ..entry, is_stalled: false, pause_ends: none }
    }
    :restart(_) => {}
  }

  []
}

// Returns the ids of actions that the queue has handed back, which have to be the latest versions.
fn checked_ids(actions: [grace.Action<Int>], model: Model) -> List<Id> {
  for action in actions { expect action.draft == model.entry(action.id).draft }
  actions.map(action => action.id)
}

// How many links each canceled action is from the first, by the shortest way.
fn distances(canceled: [grace.Action<Int>]) -> List<Int> {
  var reached = canceled.first_items(1).map(action => action.id)
  var found = List.filled(canceled.size, 0)
  for distance in 1..canceled.size {
    nearer = copy reached
    for index, action in canceled {
      if nearer.has(action.id) or not action.draft.relies_on.any(on => nearer.has(on)) { continue }
      reached.push(action.id)
      found[index] = distance
    }
  }

  found
}

fn apply(edit queue: Queue<Int>, model: Model, step: Step, now: Moment) -> List<Id> {
  match step {
    :submit(draft, delay, approvers) => return [queue.submit(draft, delay, now, approvers)]
    :submit_replacing(draft, delay, approvers) => {
      replacement = queue.submit_replacing(draft, delay, now, approvers)
      return [replacement.id] + checked_ids(replacement.canceled, model)
    }
    :revise(id, draft, may_drop) => queue.revise(id, draft, now, may_drop)
    :object(id, party) => {
      number = queue.object(id, party, "no")
      expect number == model.entry(id).objections.size
    }
    :withdraw(id, party, number) => if queue.withdraw_objection(id, party, number) { return [id] }
    :approve(id, party, revision) => queue.approve(id, party, revision, now)
    :cancel(id) => {
      preview = queue.preview_cancel(id)
      canceled = queue.cancel(id)
      expect checked_ids(canceled, model) == preview.actions
      var subjects = List<Text>()
      for subject in canceled.flat_map(action => action.draft.subjects) {
        subjects.push_unique(subject)
      }

      expect preview.subjects == subjects
      expect distances(canceled).is_sorted()
      return preview.actions.sorted()
    }
    :release_next => if queue.release_next(now) is some(action) {
      return checked_ids([action], model)
    }
    :release => return checked_ids(queue.release(now), model)
    :start => if queue.start(now) is some(Started { id, attempt }) {
      expect attempt == model.entry(id).attempts.size
      return [id]
    }
    :report_done(id, attempt) => return checked_ids([queue.report_done(id, attempt)], model)
    :report_failed(id, attempt, why, pause) => queue.report_failed(id, attempt, why, now, pause)
    :resume(id) => queue.resume(id)
    :restart(route) => {
      queue = Queue.restore(carried(queue.save(), route)) catch damaged { panic("{damaged}") }
    }
  }

  []
}

// With so few names, and ids that are mostly recent, steps often meet on one action.
const names: List<Text> = ["a", "b"]

fn some_name(edit rng: random.Rng) -> Text { names[rng.below(names.size)] }

fn some_names(edit rng: random.Rng) -> List<Text> {
  List.filled_by(rng.below(3), _ => some_name(edit rng))
}

fn some_id(edit rng: random.Rng, model: Model) -> Id {
  waiting = model.ids_where(_ => true)
  if rng.below(5) > 0 and rng.choice(waiting) is some(id) { return id }
  Id(model.entries.size + 1 - rng.below(8))
}

// Mostly the current revision, and otherwise the one before or after it.
fn some_revision(edit rng: random.Rng, model: Model, id: Id) -> Int {
  current = model.entries.first_where(entry => entry.id == id)?.revision else 1
  current + [0, 0, 0, -1, 1][rng.below(5)]
}

// Mostly of the party's open objection, and otherwise of any number up to the next.
fn some_withdrawal(edit rng: random.Rng, model: Model, id: Id) -> Step {
  party = some_name(edit rng)
  entry = model.entries.first_where(entry => entry.id == id) else return :withdraw(id, party, 1)
  if rng.below(3) > 0 and entry.objection_number(party) is some(number) {
    return :withdraw(id, party, number)
  }

  :withdraw(id, party, rng.below(entry.objections.size + 2))
}

// Mostly an attempt that's running.
fn some_attempt(edit rng: random.Rng, model: Model) -> (Id, Int) {
  var id = some_id(edit rng, model)
  running = model.ids_where(entry => entry.status == :running)
  if rng.below(4) > 0 and rng.choice(running) is some(chosen) { id = chosen }
  latest = model.entries.first_where(entry => entry.id == id)?.attempts.size else 1
  (id, latest + [0, 0, 0, 0, -1, 1][rng.below(6)])
}

fn some_pause(edit rng: random.Rng) -> Duration? {
  if rng.below(3) == 0 { none } else { 1s * (rng.below(12) - 1) }
}

fn some_step(edit rng: random.Rng, model: Model) -> Step {
  id = some_id(edit rng, model)
  draft = Draft {
    payload: rng.below(1000),
    subjects: some_names(edit rng),
    relies_on: List.filled_by(rng.below(3), _ => some_id(edit rng, model)),
  }

  (reported, attempt) = some_attempt(edit rng, model)
  match rng.below(33) {
    0..=4 => :submit(draft, 1s * (rng.below(30) - 1), some_names(edit rng))
    5..=7 => :revise(id, draft, may_drop: rng.below(2) == 0)
    8..=9 => :object(id, some_name(edit rng))
    10..=12 => some_withdrawal(edit rng, model, id)
    13..=16 => :approve(id, some_name(edit rng), some_revision(edit rng, model, id))
    17 => :cancel(id)
    18 => :release_next
    19 => :release
    20..=23 => :start
    24 => :report_done(reported, attempt)
    25..=27 => :report_failed(reported, attempt, some_name(edit rng), some_pause(edit rng))
    28 => :resume(id)
    29..=30 => :submit_replacing(draft, 1s * (rng.below(30) - 1), some_names(edit rng))
    31 => :restart(:json)
    else => :restart(:bytes)
  }
}

// Whole seconds make ties common. A microsecond finds a format that rounds.
fn some_tick(edit rng: random.Rng) -> Duration {
  match rng.below(60) {
    0..=1 => -1s * rng.below(20)
    2 => 1s * rng.below(40)
    3 => 1us
    else => 1s * rng.below(2)
  }
}

fn check_action(action: grace.Action<Int>, entry: Entry) {
  expect action.draft == entry.draft and action.revision == entry.revision
  expect action.period_ends == entry.matures()
  expect action.approvals == Set.of(entry.approvals.map(((party, _)) => party))
  expect Set.of(action.objections.keys()) == Set.of(entry.objectors())
  expect names.all(name => action.objection_number(name) == entry.objection_number(name))
  expect action.attempt_count() == entry.attempts.size
  expect action.attempts?.latest_began == entry.attempts.last()
  expect action.attempts?.latest_failure == entry.failures.last()
  expect action.is_stalled() == entry.is_stalled and action.pause_ends() == entry.pause_ends
}

type Outcome = done(List<Id>) | refused(Refusal)

test "a queue agrees with the model after every step" (seed: u32) {
  var rng = random.new(seed), queue = Queue<Int>.new(), model = Model {}, now = at(0s)
  for _ in 0..200 {
    now += some_tick(edit rng)
    step = some_step(edit rng, model)
    expected = Outcome.done(model.apply(step, now)) catch refusal { Outcome.refused(refusal) }
    actual = Outcome.done(apply(edit queue, model, step, now)) catch refusal {
      Outcome.refused(refusal)
    }

    expect actual == expected
    expect model.entries.all(entry => queue.status(entry.id) == entry.status)
    expect queue.waiting() == model.ids_where(entry => entry.status == :waiting)
    expect queue.running() == model.ids_where(entry => entry.status == :running)
    expect queue.stalled() == model.ids_where(entry => entry.is_stalled)
    expect queue.upcoming() == model.upcoming()
    for entry in model.entries {
      if queue.get(entry.id) is some(action) { check_action(action, entry) }
    }

    for name in names {
      expect queue.affecting(name) == model.ids_where(entry => entry.draft.subjects.has(name))
    }
  }

  // However they were edited, no actions are left waiting for each other.
  for id in queue.waiting() {
    queue.resume(id)
    for name in names {
      number = model.entry(id).objection_number(name) else continue
      expect queue.withdraw_objection(id, name, number)
    }
  }

  for id in queue.running() { _ = queue.report_done(id, model.entry(id).attempts.size) }
  _ = queue.release(now + 24h)
  expect queue.waiting() == []
}

// A queue partway through a random run, and the model that its steps are chosen by.
type RandomRun { queue: Queue<Int> = Queue.new(), model: Model = Model {}, now: Moment = at(0s) }

// Takes one step, and returns false if it's refused.
fn RandomRun.advance(edit self, edit rng: random.Rng) -> Bool {
  @now += some_tick(edit rng)
  step = some_step(edit rng, @model)
  _ = @model.apply(step, @now) catch _ { return false }
  _ = apply(edit @queue, @model, step, @now)
  true
}

// A queue that has been through a random run, for other tests to start from.
pub fn some_queue(edit rng: random.Rng) -> Queue<Int> {
  var run = RandomRun {}
  for _ in 0..rng.below(80) { _ = run.advance(edit rng) }
  run.queue
}

test "a save loads only if it has lost nothing, and no action is blamed for a loss" (seed: u32) {
  var rng = random.new(seed), run = RandomRun {}
  for _ in 0..60 {
    if not run.advance(edit rng) { continue }
    whole = run.queue.save()
    one_in = 1 + rng.below(8)
    saved = Saved {
      ..whole,
      waiting: whole.waiting.filter(_ => rng.below(one_in) > 0),
      canceled: whole.canceled.filter(_ => rng.below(one_in) > 0),
    }

    _ = Queue.restore(saved) catch refusal {
      expect saved != whole and refusal is Miscounted {}
      continue
    }

    expect saved == whole
  }
}
