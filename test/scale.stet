// Runs large queues in the shapes that would be slow if a call looked at every action, or would
// overflow the stack if it recursed.

import grace { Draft, Id, Queue }

const count = 200_000
const start = Moment.epoch()

// Each shape takes about a second. Work that grew with the square of count would take minutes.
const time_limit = 30s

type Shape = separate | chain | fan_out | fan_in
data Wrong { shape: Shape, step: Text }

fn relies_on(shape: Shape, number: Int) -> List<Id> {
  match shape {
    :separate => []
    :chain => if number > 1 { [Id(number - 1)] } else { [] }
    :fan_out => if number > 1 { [Id(1)] } else { [] }
    :fan_in => if number == count { List.filled_by(count - 1, index => Id(index + 1)) } else { [] }
  }
}

fn draft(shape: Shape, number: Int) -> Draft<Int> {
  Draft {
    payload: number,
    subjects: ["shared", "own {number}"],
    relies_on: relies_on(shape, number),
  }
}

fn run(shape: Shape) {
  var queue = Queue<Int>.new()
  for number in 1..=count { _ = queue.submit(draft(shape, number), 1s * number, start) }
  for number in 1..=count { queue.revise(Id(number), draft(shape, number), start) }

  var restored = Queue.restore(queue.save()), canceled = 0
  for number in 1..=count { canceled += restored.cancel(Id(number)).size }
  if canceled != count { fail Wrong { shape, step: "cancel" } }

  for number in 1..=count {
    released = queue.release(start + 1s * number).map(action => action.draft.payload)
    if released != [number] { fail Wrong { shape, step: "release" } }
  }
}

fn main() {
  for shape in Shape.all {
    began = Clock.monotonic()
    run(shape)
    elapsed = Clock.monotonic() - began
    Console.print("{shape}: {elapsed}")
    if elapsed > time_limit { fail Wrong { shape, step: "time" } }
  }
}
