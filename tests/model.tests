// Compares a Queue with a slow model that's written from the spec, and shares none of its code.

import grace { Draft, Id, Queue, Refusal, Status }
import random
import ./helpers { at }

data Entry {
  id: Id,
  draft: Draft<Int>,
  delay: Duration,
  approvers: List<Text>,
  started: Moment,
  status: Status = :waiting,
  revision: Int = 1,
  objectors: List<Text> = [],
  approvals: List<Text> = [],
}

type Model { entries: List<Entry> = [] }

fn Model.entry(self, id: Id) -> edit Entry fails Refusal {
  @entries.first_where(entry => entry.id == id) else fail Refusal.unknown(id)
}

fn Model.waiting_entry(self, id: Id) -> edit Entry fails Refusal {
  edit entry = @entry(id)
  if entry.status == :released { fail Refusal.too_late(id) }
  if entry.status == :canceled { fail Refusal.canceled(id) }
  entry
}

fn Model.ids_where(self, test: fn(Entry) -> Bool) -> List<Id> {
  @entries.filter(entry => entry.status == :waiting and test(entry)).map(entry => entry.id)
}

fn Model.ready(self, now: Moment) -> List<Id> {
  gone = @entries.filter(entry => entry.status == :released).map(entry => entry.id)
  @ids_where(entry => {
    is_approved = entry.approvers != [] and entry.approvers.all(name => entry.approvals.has(name))
    (now - entry.started >= entry.delay or is_approved)
      and entry.objectors == []
      and entry.draft.relies_on.all(other => gone.has(other))
  })
}

fn Model.with_dependents(self, id: Id) -> List<Id> {
  var found: List<Id> = [id]
  loop {
    more = @ids_where(entry => entry.id == id or entry.draft.relies_on.any(on => found.has(on)))
    if more == found { return found }
    found = more
  }
}

fn Model.check_relies_on(self, draft: Draft<Int>) {
  for other in draft.relies_on {
    if @entry(other).status == :canceled { fail Refusal.canceled(other) }
  }
}

type Step =
  | submit(Draft<Int>, delay: Duration, approvers: List<Text>)
  | revise(Id, Draft<Int>)
  | object(Id, Text)
  | withdraw(Id, Text)
  | approve(Id, Text, revision: Int)
  | cancel(Id)
  | release_next
  | release
  | restart

// Takes a step, and returns the actions that it made, changed or canceled.
fn Model.apply(edit self, step: Step, now: Moment) -> List<Id> {
  match step {
    :submit(draft, delay, approvers) => {
      @check_relies_on(draft)
      if delay < 0s { fail Refusal.negative_delay }
      @entries.push(Entry { id: Id(@entries.size + 1), draft, delay, approvers, started: now })
      return [Id(@entries.size)]
    }
    :revise(id, draft) => {
      _ = @waiting_entry(id)
      @check_relies_on(draft)
      for other in draft.relies_on {
        if @with_dependents(id).has(other) { fail Refusal.circular(other) }
      }

      edit entry = @entry(id)
      entry = Entry { ..entry, draft, started: now, revision: entry.revision + 1, approvals: [] }
    }
    :object(id, party) => @waiting_entry(id).objectors.push(party)
    :withdraw(id, party) => {
      had_objected = @waiting_entry(id).objectors.has(party)
      @entry(id).objectors.retain(objector => objector != party)
      if had_objected { return [id] }
    }
    :approve(id, party, revision) => {
      edit entry = @waiting_entry(id)
      if not entry.approvers.has(party) { fail Refusal.not_an_approver }
      if revision != entry.revision { fail Refusal.wrong_revision(entry.revision) }
      entry.approvals.push(party)
    }
    :cancel(id) => {
      if @entry(id).status == :canceled { return [] }
      _ = @waiting_entry(id)
      taken = @with_dependents(id)
      for each in taken { @entry(each).status = :canceled }
      return taken
    }
    :release_next | :release => {}  // The model doesn't choose an order. See follow_releases.
    :restart => {}
  }

  []
}

// Checks that each action could go when the queue let it.
fn Model.follow_releases(edit self, released: [grace.Action<Int>], now: Moment) {
  for action in released {
    expect @ready(now).has(action.id) and action.draft == @entry(action.id).draft
    @entry(action.id).status = :released
  }
}

fn apply(edit queue: Queue<Int>, edit model: Model, step: Step, now: Moment) -> List<Id> {
  match step {
    :submit(draft, delay, approvers) => return [queue.submit(draft, delay, now, approvers)]
    :revise(id, draft) => queue.revise(id, draft, now)
    :object(id, party) => queue.object(id, party, "no")
    :withdraw(id, party) => if queue.withdraw_objection(id, party) { return [id] }
    :approve(id, party, revision) => queue.approve(id, party, revision, now)
    :cancel(id) => {
      preview = queue.preview_cancel(id)
      canceled = queue.cancel(id)
      expect canceled.map(action => action.id) == preview.actions
      expect Set.of(canceled.flat_map(action => action.draft.subjects)) == Set.of(preview.subjects)
      return preview.actions.sorted()
    }
    :release_next => if queue.release_next(now) is some(action) {
      model.follow_releases([action], now)
    } else {
      expect model.ready(now) == []
    }
    :release => {
      model.follow_releases(queue.release(now), now)
      expect model.ready(now) == []
    }
    :restart => queue = Queue.restore(queue.save()) catch damaged { panic("{damaged}") }
  }

  []
}

// With so few names, and ids that are mostly recent, steps often meet on one action.
const names: List<Text> = ["a", "b"]

fn some_name(edit rng: random.Rng) -> Text { names[rng.below(names.size)] }

fn some_names(edit rng: random.Rng) -> List<Text> {
  List.filled_by(rng.below(3), _ => some_name(edit rng))
}

fn some_id(edit rng: random.Rng, model: Model) -> Id {
  waiting = model.ids_where(_ => true)
  if rng.below(5) > 0 and rng.choice(waiting) is some(id) { return id }
  Id(model.entries.size + 1 - rng.below(8))
}

fn some_step(edit rng: random.Rng, model: Model) -> Step {
  id = some_id(edit rng, model)
  draft = Draft {
    payload: rng.below(1000),
    subjects: some_names(edit rng),
    relies_on: List.filled_by(rng.below(3), _ => some_id(edit rng, model)),
  }

  match rng.below(21) {
    0..=4 => :submit(draft, 1s * (rng.below(30) - 1), some_names(edit rng))
    5..=7 => :revise(id, draft)
    8..=9 => :object(id, some_name(edit rng))
    10..=12 => :withdraw(id, some_name(edit rng))
    13..=16 => :approve(id, some_name(edit rng), 1 + rng.below(2))
    17 => :cancel(id)
    18 => :release_next
    19 => :release
    else => :restart
  }
}

type Outcome = done(List<Id>) | refused(Refusal)

test "a queue agrees with the model after every step" (seed: u32) {
  var rng = random.new(seed), queue = Queue<Int>.new(), model = Model {}, now = at(0s)
  for _ in 0..150 {
    now += 1s * rng.below(2)
    step = some_step(edit rng, model)
    expected = Outcome.done(model.apply(step, now)) catch refusal { Outcome.refused(refusal) }
    actual = Outcome.done(apply(edit queue, edit model, step, now)) catch refusal {
      Outcome.refused(refusal)
    }

    expect actual == expected
    expect model.entries.all(entry => queue.status(entry.id) == entry.status)
    expect queue.waiting() == model.ids_where(_ => true)
    expect (queue.upcoming() is some(next) and next.at <= now) == (model.ready(now) != [])
    for name in names {
      expect queue.affecting(name) == model.ids_where(entry => entry.draft.subjects.has(name))
    }
  }

  // However they were edited, no actions are left waiting for each other.
  for id in queue.waiting() {
    for name in names { _ = queue.withdraw_objection(id, name) }
  }

  _ = queue.release(now + 1h)
  expect queue.waiting() == []
}
