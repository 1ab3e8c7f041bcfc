// Runs large queues in the shapes that would be slow if a call looked at every action, or would
// overflow the stack if it recursed.

import grace { Draft, Id, Queue }

const count = 200_000
const start = Moment.epoch()

// Each shape takes about a second. Work that grew with the square of count would take minutes.
const time_limit = 30s

type Shape = separate | chain | fan_out | fan_in

// Ways to add links by editing. The search for a cycle has to stay short in each.
type Linking = onto_next | onto_previous | hub

data Wrong { run: Text, step: Text }

fn relies_on(shape: Shape, number: Int) -> List<Id> {
  match shape {
    :separate => []
    :chain => if number > 1 { [Id(number - 1)] } else { [] }
    :fan_out => if number > 1 { [Id(1)] } else { [] }
    :fan_in => if number == count { List.filled_by(count - 1, index => Id(index + 1)) } else { [] }
  }
}

fn draft(shape: Shape, number: Int) -> Draft<Int> {
  Draft {
    payload: number,
    subjects: ["shared", "own {number}"],
    relies_on: relies_on(shape, number),
  }
}

fn run(shape: Shape) {
  var queue = Queue<Int>.new()
  for number in 1..=count { _ = queue.submit(draft(shape, number), 1s * number, start) }
  for number in 1..=count { queue.revise(Id(number), draft(shape, number), start) }

  var restored = Queue.restore(queue.save()), canceled = 0
  if restored.affecting("shared").size != count { fail Wrong { run: shape.name, step: "subjects" } }
  for number in 1..=count {
    preview = restored.preview_cancel(Id(number))
    taken = restored.cancel(Id(number)).map(action => action.id)
    if taken != preview.actions { fail Wrong { run: shape.name, step: "preview" } }
    canceled += taken.size
  }

  if canceled != count { fail Wrong { run: shape.name, step: "cancel" } }

  for number in 1..=count {
    released = queue.release(start + 1s * number).map(action => action.draft.payload)
    if released != [number] { fail Wrong { run: shape.name, step: "release" } }
  }
}

fn rely(edit queue: Queue<Int>, number: Int, on: Int) {
  queue.revise(Id(number), Draft { payload: number, relies_on: [Id(on)] }, start)
}

fn link(linking: Linking) {
  var queue = Queue<Int>.new()
  for number in 1..=count { _ = queue.submit(Draft { payload: number }, 0s, start) }
  var expected = List.filled_by(count, index => index + 1)
  match linking {
    :onto_next => {
      for number in 1..count { rely(edit queue, number, number + 1) }
      expected.reverse()
    }
    :onto_previous => for number in 2..=count { rely(edit queue, number, number - 1) }
    :hub => {
      for number in 4..=count { rely(edit queue, number, 3) }
      for turn in 0..count { rely(edit queue, 3, 1 + turn % 2) }
    }
  }

  released = queue.release(start).map(action => action.draft.payload)
  if released != expected { fail Wrong { run: linking.name, step: "release" } }
}

fn approve_by_all() {
  var queue = Queue<Int>.new()
  parties = List.filled_by(count, index => "party {index}")
  id = queue.submit(Draft { payload: 1 }, 1h, start, parties)
  for party in parties { queue.approve(id, party, 1, start) }
  if queue.release(start).size != 1 { fail Wrong { run: "approvers", step: "release" } }
}

fn check_time(run_name: Str, began: MonotonicTime) {
  elapsed = Clock.monotonic() - began
  Console.print("{run_name}: {elapsed}")
  if elapsed > time_limit { fail Wrong { run: run_name, step: "time" } }
}

fn main() {
  for shape in Shape.all {
    began = Clock.monotonic()
    run(shape)
    check_time(shape.name, began)
  }

  for linking in Linking.all {
    began = Clock.monotonic()
    link(linking)
    check_time(linking.name, began)
  }

  began = Clock.monotonic()
  approve_by_all()
  check_time("approvers", began)
}
