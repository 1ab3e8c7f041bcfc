// worker.stet is the loop that README.md gives its readers to copy.

import grace { Draft, Id }
import json

const readme: [u8] = embed "../README.md"
const source: [u8] = embed "worker.stet"

test "README.md shows all of this loop, as an importer would write it" {
  shown = source.replace("import grace ", "import local/grace ")
  expect readme.contains(concat(["```stet\n", shown, "```\n"]))
}

data DiskFull {}

// Each action's payload is its id.
fn due(count: Int) -> Queue<Int> {
  var queue = Queue<Int>.new()
  for number in 1..=count { _ = queue.submit(Draft { payload: number }, 0s, Clock.now()) }
  queue
}

fn succeed(edit done: List<Int>, number: Int) -> Outcome {
  done.push(number)
  :done
}

test "while saves fail no work is done, and no action is left running" {
  var queue = due(3), done = List<Int>()
  for _ in 0..3 {
    expect run_due(
      edit queue,
      2,
      _ => { fail DiskFull {} },
      number => succeed(edit done, number),
    ) fails DiskFull {}
    expect done == [] and queue.running() == [] and queue.stalled() == []
  }

  expect queue.cancel(Id(3)).size == 1
  run_due(edit queue, 2, _ => {}, number => succeed(edit done, number))
  expect done == [1, 2] and queue.waiting() == []
}

test "10,000 actions are carried out once each and in order, for 20 saves" {
  var queue = due(10_000), done = List<Int>(), saves = 0
  run_due(
    edit queue,
    1000,
    _ => {
      saves += 1
      expect saves <= 20
    },
    number => succeed(edit done, number),
  )
  expect done == List.filled_by(10_000, index => index + 1) and saves == 20
}

test "each batch is as full as it can be, and costs two saves" (count: u8, extra: u8) {
  batch_size = 1 + Int(extra)
  var queue = due(count), running = List<Int>()
  run_due(
    edit queue,
    batch_size,
    saved => running.push(saved.waiting.count(action => action.is_running())),
    _ => :done,
  )

  // A batch is running in its first save, and gone from its second.
  var expected = List<Int>()
  for done in 0..Int(count) by batch_size { expected += [min(batch_size, count - done), 0] }
  expect running == expected and queue.waiting() == []
}

test "work that fails pauses its action and holds its dependents, but not the rest of its batch" {
  var queue = due(1), tried = List<Int>()
  _ = queue.submit(Draft { payload: 2, relies_on: [Id(1)] }, 0s, Clock.now())
  _ = queue.submit(Draft { payload: 3 }, 0s, Clock.now())
  run_due(
    edit queue,
    1000,
    _ => {},
    number => {
      tried.push(number)
      if number == 1 { :failed("busy") } else { :done }
    },
  )

  expect tried == [1, 3] and queue.status(Id(3)) == :released
  expect queue.get(Id(1))?.pause_ends() == Clock.now() + 1m
    and queue.get(Id(2))?.attempt_count() == 0
}

test "work that always fails is paused for a minute longer each time, and stalled the fifth" {
  var queue = due(1)
  for pause in [60s, 120s, 180s, 240s] {
    run_due(edit queue, 1, _ => {}, _ => :failed("busy"))
    expect queue.get(Id(1))?.pause_ends() == Clock.now() + pause and queue.stalled() == []
    queue.resume(Id(1))
  }

  run_due(edit queue, 1, _ => {}, _ => :failed("busy"))
  expect queue.stalled() == [Id(1)]
}

test "if the save after a batch fails, its work is done, and the last good save has it running" {
  var queue = due(3), done = List<Int>(), stored = List<Saved<Int>>()
  expect run_due(
    edit queue,
    2,
    saved => if stored.is_empty() { stored.push(saved) } else { fail DiskFull {} },
    number => succeed(edit done, number),
  ) fails DiskFull {}
  expect done == [1, 2] and queue.running() == [] and queue.waiting() == [Id(3)]
  expect Queue.restore(stored[0]).running() == [Id(1), Id(2)]
}

test "a start that's refused partway through a batch strands none of it" {
  // Action 2 has had its last attempt, and its turn comes after action 1's.
  var queue = due(2), done = List<Int>()
  _ = queue.object(Id(1), "bo", "wait")
  _ = queue.start(Clock.now())
  queue.report_failed(Id(2), 1, "busy", Clock.now(), 0s)
  expect queue.withdraw_objection(Id(1), "bo", 1)
  text = json.encode(Saved { ..queue.save(), checksum: none })
  queue =
    Queue.restore(json.decode<Saved<Int>>(text.replace(`"count":1`, "\"count\":{Size.largest()}")))

  expect run_due(
    edit queue,
    2,
    _ => {},
    number => succeed(edit done, number),
  ) fails :out_of_attempts(_)
  expect done == [1] and queue.running() == []
}

// The world outside the loop, where a save or a piece of work may fail.
port Outside {
  store(saved: Saved<Int>) -> Bool
  carry_out(number: Int) -> Outcome
}

type FakeOutside {
  failures: List<Bool> = [],  // Whether each call fails, from the last back. Any more succeed.
  stored: Saved<Int> = Queue<Int>.new().save(),
  has_save_failed: Bool = false,
  done: List<Int> = [],
}

FakeOutside is Outside {
  fn store(edit self, saved: Saved<Int>) -> Bool {
    if @failures.pop() == true {
      @has_save_failed = true
      return false
    }

    @stored = saved
    true
  }

  fn carry_out(edit self, number: Int) -> Outcome {
    // If the program crashed now, it would know that this work may have been done.
    expect not @has_save_failed
    expect @stored.waiting.any(action => action.id == Id(number) and action.is_running())
    if @failures.pop() == true { return :failed("busy") }
    @done.push(number)
    :done
  }
}

// Returns false if the loop passed on the failure of a save.
fn run(edit queue: Queue<Int>, batch_size: BatchSize) -> Bool {
  run_due(
    edit queue,
    batch_size,
    saved => if not Outside.store(saved) { fail DiskFull {} },
    number => Outside.carry_out(number),
  ) catch DiskFull(_) {
    return false
  }

  true
}

test "whatever fails, nothing is left running, and all is done once in the end" (
  is_linked: List<Bool>,
  failures: List<Bool>,
  batch_size: BatchSize,
) {
  var queue = Queue<Int>.new()
  for index, has_link in is_linked {
    relies_on: List<Id> = if has_link and index > 0 { [Id(index)] } else { [] }
    _ = queue.submit(Draft { payload: index + 1, relies_on }, 0s, Clock.now())
  }

  with Outside = FakeOutside { failures } {
    // Each round either finishes, or uses up a failure.
    for _ in 0..=failures.size {
      Outside.has_save_failed = false
      was_saved = run(edit queue, batch_size)
      expect was_saved != Outside.has_save_failed and queue.running() == []
      for id in queue.waiting() { queue.resume(id) }
    }

    expect Outside.done.sorted() == List.filled_by(is_linked.size, index => index + 1)
    expect queue.waiting() == []
  }
}
