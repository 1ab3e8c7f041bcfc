// worker.stet is the loop that README.md gives its readers to copy.

import grace { Draft, Id }

const readme: [u8] = embed "../README.md"
const source: [u8] = embed "worker.stet"

test "README.md shows all of this loop, as an importer would write it" {
  shown = source.replace("import grace ", "import local/grace ")
  expect readme.contains(concat(["```stet\n", shown, "```\n"]))
}

data DiskFull {}

// Each action's payload is its id.
fn due(count: Int) -> Queue<Int> {
  var queue = Queue<Int>.new()
  for number in 1..=count { _ = queue.submit(Draft { payload: number }, 0s, Clock.now()) }
  queue
}

test "while saves fail no work is done, and no action is left running" {
  var queue = due(3), done = List<Int>()
  for _ in 0..3 {
    expect run_due(
      edit queue,
      _ => { fail DiskFull {} },
      number => {
        done.push(number)
        :done
      },
    ) fails DiskFull {}
    expect done == [] and queue.running() == [] and queue.stalled() == []
  }

  expect queue.cancel(Id(3)).size == 1
  run_due(
    edit queue,
    _ => {},
    number => {
      done.push(number)
      :done
    },
  )
  expect done == [1, 2] and queue.waiting() == []
}
