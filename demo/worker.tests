// worker.stet is the loop that README.md gives its readers to copy.

import grace { Draft, Id }

const readme: [u8] = embed "../README.md"
const source: [u8] = embed "worker.stet"

test "README.md shows all of this loop, as an importer would write it" {
  shown = source.replace("import grace ", "import local/grace ")
  expect readme.contains(concat(["```stet\n", shown, "```\n"]))
}

data DiskFull {}

// Each action's payload is its id.
fn due(count: Int) -> Queue<Int> {
  var queue = Queue<Int>.new()
  for number in 1..=count { _ = queue.submit(Draft { payload: number }, 0s, Clock.now()) }
  queue
}

test "while saves fail no work is done, and no action is left running" {
  var queue = due(3), done = List<Int>()
  for _ in 0..3 {
    expect run_due(
      edit queue,
      _ => { fail DiskFull {} },
      number => {
        done.push(number)
        :done
      },
    ) fails DiskFull {}
    expect done == [] and queue.running() == [] and queue.stalled() == []
  }

  expect queue.cancel(Id(3)).size == 1
  run_due(
    edit queue,
    _ => {},
    number => {
      done.push(number)
      :done
    },
  )
  expect done == [1, 2] and queue.waiting() == []
}

test "10,000 actions are carried out once each and in order, for 20 saves" {
  var queue = due(10_000), done = List<Int>(), saves = 0
  run_due(
    edit queue,
    _ => {
      saves += 1
      expect saves <= 20
    },
    number => {
      done.push(number)
      :done
    },
  )
  expect done == List.filled_by(10_000, index => index + 1) and saves == 20
}

test "each batch is as full as it can be, and costs two saves" (count: u8, extra: u8) {
  batch_size = 1 + Int(extra)
  var queue = due(count), running = List<Int>()
  run_due(
    edit queue,
    saved => running.push(saved.waiting.count(action => action.is_running())),
    _ => :done,
  )

  // A batch is running in its first save, and gone from its second.
  var expected = List<Int>()
  for done in 0..Int(count) by batch_size { expected += [min(batch_size, count - done), 0] }
  expect running == expected and queue.waiting() == []
}

// The world outside the loop, where a save or a piece of work may fail.
port Outside {
  store(saved: Saved<Int>) -> Bool
  carry_out(number: Int) -> Outcome
}

type FakeOutside {
  failures: List<Bool> = [],  // Whether each call fails, from the last back. Any more succeed.
  stored: Saved<Int> = Queue<Int>.new().save(),
  has_save_failed: Bool = false,
  done: List<Int> = [],
}

FakeOutside is Outside {
  fn store(edit self, saved: Saved<Int>) -> Bool {
    if @failures.pop() == true {
      @has_save_failed = true
      return false
    }

    @stored = saved
    true
  }

  fn carry_out(edit self, number: Int) -> Outcome {
    // If the program crashed now, it would know that this work may have been done.
    expect not @has_save_failed
    expect @stored.waiting.any(action => action.id == Id(number) and action.is_running())
    if @failures.pop() == true { return :failed("busy") }
    @done.push(number)
    :done
  }
}

// Returns false if the loop passed on the failure of a save.
fn run(edit queue: Queue<Int>) -> Bool {
  run_due(
    edit queue,
    saved => if not Outside.store(saved) { fail DiskFull {} },
    number => Outside.carry_out(number),
  ) catch DiskFull(_) {
    return false
  }

  true
}

test "whatever fails, nothing is left running, and all is done once in the end" (
  is_linked: List<Bool>,
  failures: List<Bool>,
) {
  var queue = Queue<Int>.new()
  for index, has_link in is_linked {
    relies_on: List<Id> = if has_link and index > 0 { [Id(index)] } else { [] }
    _ = queue.submit(Draft { payload: index + 1, relies_on }, 0s, Clock.now())
  }

  with Outside = FakeOutside { failures } {
    // Each round either finishes, or uses up a failure.
    for _ in 0..=failures.size {
      Outside.has_save_failed = false
      was_saved = run(edit queue)
      expect was_saved != Outside.has_save_failed and queue.running() == []
      for id in queue.waiting() { queue.resume(id) }
    }

    expect Outside.done.sorted() == List.filled_by(is_linked.size, index => index + 1)
    expect queue.waiting() == []
  }
}
