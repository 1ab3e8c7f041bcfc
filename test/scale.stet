// Runs large queues in the shapes that would be slow if a call looked at every action, or would
// overflow the stack if it recursed.

import grace { Draft, Id, Queue, Started }

const count = 200_000
const start = Moment.epoch()

// Each run takes about a second. Work that grew with the square of count would take minutes.
const time_limit = 30s

// How the actions rely on each other.
table Shape | label: Str {
  separate  | "separate actions"
  chain     | "a chain"
  fan_out   | "many that rely on one"
  fan_in    | "many that one relies on"
}

// Ways to add links by editing. The search for a cycle has to stay short in each.
table Linking   | label: Str {
  onto_next     | "each action to the next"
  onto_previous | "each action to the one before"
  onto_one      | "all the actions to one, and keep moving that one's link"
}

// The order in which an action's approvers act.
table Order     | label: Str {
  last_to_first | "from the last approver to the first"
  first_to_last | "from the first approver to the last"
}

// How the last action with approvers stops waiting.
type Leaving = released | canceled

// What holds an action back after its attempt fails.
type Setback = paused | stalled

data WrongAnswer { step: Text }
data TooSlow { label: Text }

fn relies_on(shape: Shape, number: Int) -> List<Id> {
  match shape {
    :separate => []
    :chain => if number > 1 { [Id(number - 1)] } else { [] }
    :fan_out => if number > 1 { [Id(1)] } else { [] }
    :fan_in => if number == count { List.filled_by(count - 1, index => Id(index + 1)) } else { [] }
  }
}

fn draft(shape: Shape, number: Int) -> Draft<Int> {
  Draft {
    payload: number,
    subjects: ["shared", "own {number}"],
    relies_on: relies_on(shape, number),
  }
}

// Every action is submitted and edited. It's then canceled in a restored copy of the queue, and
// released from the original.
fn submit_edit_cancel_and_release(shape: Shape) {
  var queue = Queue<Int>.new()
  for number in 1..=count { _ = queue.submit(draft(shape, number), 1s * number, start) }
  for number in 1..=count { queue.revise(Id(number), draft(shape, number), start) }

  var restored = Queue.restore(queue.save()), canceled = 0
  if restored.affecting("shared").size != count { fail WrongAnswer { step: "subjects" } }
  for number in 1..=count {
    preview = restored.preview_cancel(Id(number))
    taken = restored.cancel(Id(number)).map(action => action.id)
    if taken != preview.actions { fail WrongAnswer { step: "preview" } }
    canceled += taken.size
  }

  if canceled != count { fail WrongAnswer { step: "cancel" } }

  for number in 1..=count {
    released = queue.release(start + 1s * number).map(action => action.draft.payload)
    if released != [number] { fail WrongAnswer { step: "release" } }
  }
}

fn rely(edit queue: Queue<Int>, number: Int, on: Int) {
  queue.revise(Id(number), Draft { payload: number, relies_on: [Id(on)] }, start, may_drop: true)
}

fn link_by_editing(linking: Linking) {
  var queue = Queue<Int>.new()
  for number in 1..=count { _ = queue.submit(Draft { payload: number }, 0s, start) }
  var expected = List.filled_by(count, index => index + 1)
  match linking {
    :onto_next => {
      for number in 1..count { rely(edit queue, number, number + 1) }
      expected.reverse()
    }
    :onto_previous => for number in 2..=count { rely(edit queue, number, number - 1) }
    :onto_one => {
      for number in 4..=count { rely(edit queue, number, 3) }
      for turn in 0..count { rely(edit queue, 3, 1 + turn % 2) }
    }
  }

  released = queue.release(start).map(action => action.draft.payload)
  if released != expected { fail WrongAnswer { step: "release" } }
}

// One action is large in every way that it can be, and each party then makes each small call on it.
// None of those may look at the other parties, or at the action's subjects or links.
fn object_and_approve_as_many_parties(order: Order) {
  var queue = Queue<Int>.new(), parties = List.filled_by(count, index => "party {index}")
  links = List.filled_by(count, number => queue.submit(Draft { payload: number }, 1s, start))
  id = queue.submit(Draft { payload: 0, subjects: parties, relies_on: links }, 1h, start, parties)
  if order == :last_to_first { parties.reverse() }

  numbers = parties.map(party => queue.object(id, party, "wait"))
  for _ in 0..2 {
    for party in parties { queue.approve(id, party, 1, start) }
  }

  queue = Queue.restore(queue.save())  // Its checksum may look at each party only once.
  for index, party in parties {
    _ = queue.withdraw_objection(id, party, numbers[index])
    if queue.get(id)?.approvals.size != count or queue.affecting(party) != [id] {
      fail WrongAnswer { step: "lookup" }
    }
  }

  // An edit's check for what it drops may not search the new draft for each part of the old.
  reordered = Draft { payload: 0, subjects: parties.reversed(), relies_on: links.reversed() }
  queue.revise(id, reordered, start)
  for revision in 3..=count {
    queue.revise(id, Draft { payload: revision }, start, may_drop: true)
    queue.approve(id, parties[0], revision, start)
  }

  for party in parties { queue.approve(id, party, count, start) }
  if queue.release(start).map(action => action.id) != [id] { fail WrongAnswer { step: "release" } }
}

// Every action is approved, and each that relies on nothing is then edited, which reaches them all.
fn void_approvals(shape: Shape) {
  var queue = Queue<Int>.new(), edits = 0
  for number in 1..=count {
    queue.approve(queue.submit(draft(shape, number), 1h, start, ["ann"]), "ann", 1, start)
  }

  for number in 1..=count {
    if relies_on(shape, number) != [] { continue }
    queue.revise(Id(number), draft(shape, number), start)
    edits += 1
  }

  for number in 1..=count {
    action = queue.get(Id(number)) else panic("nothing has been released")
    revision = if shape == :fan_in and number == count { 1 + edits } else { 2 }
    if action.revision != revision or not action.approvals.is_empty() {
      fail WrongAnswer { step: "approvals" }
    }
  }
}

// Once no waiting action has approvers, edits along a chain stop looking at their dependents.
fn edit_after_approvers(leaving: Leaving) {
  var queue = Queue<Int>.new()
  for number in 1..=count { _ = queue.submit(draft(:chain, number), 1h, start) }
  id = queue.submit(Draft { payload: 0 }, 0s, start, ["ann"])
  _ = match leaving {
    :released => queue.release(start)
    :canceled => queue.cancel(id)
  }

  for number in 1..=count { queue.revise(Id(number), draft(:chain, number), start) }
}

// All the actions run at once and fail, and are then retried one at a time. Listing the few that
// are running or stalled may not look at the rest, nor cost more because there once were many.
fn retry_all(setback: Setback) {
  var queue = Queue<Int>.new()
  ids = List.filled_by(count, number => queue.submit(Draft { payload: number }, 0s, start))
  for _ in ids { _ = queue.start(start) }
  if Queue.restore(queue.save()).running() != ids { fail WrongAnswer { step: "start" } }

  pause: Duration? = if setback == :paused { 1s } else { none }
  for id in ids { queue.report_failed(id, 1, "busy", start + 1s, pause) }
  if setback == :stalled {
    if queue.stalled() != ids { fail WrongAnswer { step: "stall" } }
    for id in ids { queue.resume(id) }
  }

  for id in ids {
    started = queue.start(start + 2s)
    if started != (Started { id, attempt: 2 }) or queue.running() != [id] or queue.stalled() != [] {
      fail WrongAnswer { step: "retry" }
    }

    _ = queue.report_done(id, 2)
  }

  if not ids.all(id => queue.status(id) == :released) { fail WrongAnswer { step: "release" } }
}

// One action has many dependents, subjects and links. Its attempts may not look at any of them.
fn retry_one_large_action() {
  var queue = Queue<Int>.new(), subjects = List.filled_by(count, index => "subject {index}")
  links = List.filled_by(count, number => queue.submit(Draft { payload: number }, 0s, start))
  _ = queue.release(start)
  id = queue.submit(Draft { payload: 0, subjects, relies_on: links }, 0s, start)
  for number in 1..=count {
    _ = queue.submit(Draft { payload: number, relies_on: [id] }, 0s, start)
  }

  for attempt in 1..count {
    _ = queue.start(start)
    queue.report_failed(id, attempt, "busy", start)
    queue.resume(id)
  }

  _ = queue.start(start)
  _ = queue.report_done(id, count)
  if queue.release(start).size != count { fail WrongAnswer { step: "release" } }
}

fn replaced(edit queue: Queue<Int>, subjects: [Text], links: [Id] = []) -> List<Id> {
  replacing = Draft { payload: 0, subjects, relies_on: links }
  queue.submit_replacing(replacing, 10s, start).canceled.map(action => action.id)
}

// Many small replacements may not look at the rest of the queue. Nor may a large one walk the same
// dependents again for each action on its subject.
fn replace_all(shape: Shape) {
  var queue = Queue<Int>.new()
  ids = List.filled_by(count, index => queue.submit(draft(shape, index + 1), 10s, start))
  for number in 1..=count {
    expected: List<Id> = if number == 1 { [] } else { [Id(count + number - 1)] }
    if replaced(edit queue, ["t"]) != expected { fail WrongAnswer { step: "replace" } }
  }

  if replaced(edit queue, ["shared"]) != ids
      or queue.waiting() != [Id(2 * count), Id(2 * count + 1)] {
    fail WrongAnswer { step: "replace all" }
  }
}

// One draft repeats a crowded subject, names as many others, and relies on many running actions.
fn replace_with_wide_draft() {
  var queue = Queue<Int>.new(), subjects = List<Text>.filled(count, "shared")
  for number in 1..=count { subjects.push("own {number}") }
  ids = List.filled_by(count, index => queue.submit(draft(:chain, index + 1), 10s, start))
  links = List.filled_by(count, number => queue.submit(Draft { payload: number }, 0s, start))
  for _ in links { _ = queue.start(start) }
  if replaced(edit queue, subjects, links) != ids or queue.running() != links {
    fail WrongAnswer { step: "replace" }
  }
}

// Prints how long a run takes, and fails if it's wrong or too slow.
fn timed<E>(label: Str, run: fn() fails E) {
  began = Clock.monotonic()
  run() catch failure {
    Console.print("{label}: failed")
    fail failure
  }

  elapsed = Clock.monotonic() - began
  Console.print("{label}: {elapsed}")
  if elapsed > time_limit { fail TooSlow { label } }
}

fn main() {
  for shape in Shape.all {
    timed(
      "Submit, edit, restore, cancel and release {shape.label}",
      () => submit_edit_cancel_and_release(shape),
    )
    timed("Void the approvals of {shape.label}", () => void_approvals(shape))
    timed("Replace actions one at a time, and then {shape.label} at once", () => replace_all(shape))
  }

  for leaving in Leaving.all {
    timed(
      "Edit a chain once the last action with approvers is {leaving.name}",
      () => edit_after_approvers(leaving),
    )
  }

  for linking in Linking.all {
    timed("Link {linking.label}", () => link_by_editing(linking))
  }

  for order in Order.all {
    timed(
      "Object to one large action and approve it, {order.label}",
      () => object_and_approve_as_many_parties(order),
    )
  }

  for setback in Setback.all {
    timed("Retry every action after it's {setback.name}", () => retry_all(setback))
  }

  timed("Retry one large action many times", retry_one_large_action)
  timed("Replace a chain by a draft with many subjects and links", replace_with_wide_draft)
}
