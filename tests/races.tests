import grace { Draft, Id, Queue, Started }
import tasks

// A program's tasks share a queue through a port of its own, so that each call is one step.
port Outbox {
  tick()
  undo() -> Bool
  object() -> Bool
}

shared type Mailbox { queue: Queue<Text>, send: Id, done: List<Text> = [] }

Mailbox is Outbox {
  fn tick(edit self) {
    if @queue.release_next(Clock.now()) is some(action) { @done.push(action.draft.payload) }
  }

  fn undo(edit self) -> Bool {
    _ = @queue.cancel(@send) catch _ { return false }
    true
  }

  fn object(edit self) -> Bool {
    _ = @queue.object(@send, "bo", "wait") catch _ { return false }
    true
  }
}

fn run_timer() {
  for _ in 0..4 {
    _ = Timer.sleep(1s)
    Outbox.tick()
  }
}

test "when an undo and an objection race two timers, all is done once or nothing is" {
  var queue = Queue<Text>.new()
  send = queue.submit(Draft { payload: "send" }, 2s, Clock.now())
  _ = queue.submit(Draft { payload: "archive", relies_on: [send] }, 0s, Clock.now())
  undo_after = each(1s, 2s, 3s)
  object_after = each(1s, 2s, 3s)
  with Outbox = Mailbox { queue, send } {
    (was_undone, was_held, _, _) = simulate(
      () => tasks.all(
        () => {
          _ = Timer.sleep(undo_after)
          Outbox.undo()
        },
        () => {
          _ = Timer.sleep(object_after)
          Outbox.object()
        },
        run_timer,
        run_timer,
      )
    )

    // The simulation may have set the clock back, which puts releases off until it catches up.
    _ = Timer.sleep(24h * 365)
    run_timer()
    expected: List<Text> = if was_undone or was_held { [] } else { ["send", "archive"] }
    expect Outbox.done == expected
  }
}

// The work is done between these calls, so others can act while it goes on.
port Jobs {
  start() -> Started?
  report(started: Started, has_worked: Bool)
  undo() -> Bool
  replace_backup() -> Bool
}

shared type JobBoard { queue: Queue<Text>, backup: Id, events: List<Text> = [] }

JobBoard is Jobs {
  fn start(edit self) -> Started? {
    started = try (@queue.start(Clock.now()) catch refusal { panic("{refusal}") })
    @events.push("start {Int(started.id)}.{started.attempt}")
    started
  }

  fn report(edit self, started: Started, has_worked: Bool) {
    Started { id, attempt } = started
    if has_worked {
      _ = @queue.report_done(id, attempt) catch refusal { panic("{refusal}") }
    } else {
      @queue.report_failed(id, attempt, "busy", Clock.now(), 2s) catch refusal {
        panic("{refusal}")
      }
    }

    @events.push(if has_worked { "done" } else { "failed" })
  }

  fn undo(edit self) -> Bool {
    _ = @queue.cancel(@backup) catch _ { return false }
    @events.push("undo")
    true
  }

  fn replace_backup(edit self) -> Bool {
    draft = Draft { payload: "new backup", subjects: ["disk"] }
    replacement = @queue.submit_replacing(draft, 0s, Clock.now()) catch _ { return false }
    @events.push("replace {replacement.canceled.map(action => Int(action.id))}")
    true
  }
}

// Every action's first attempt fails.
fn run_worker() {
  for _ in 0..4 {
    if Jobs.start() is some(started) {
      _ = Timer.sleep(1s)
      Jobs.report(started, started.attempt > 1)
    }

    _ = Timer.sleep(2s)
  }
}

test "when an undo races two workers, it works only between attempts, and none overlap" {
  var queue = Queue<Text>.new()
  backup = queue.submit(Draft { payload: "backup" }, 0s, Clock.now())
  _ = queue.submit(Draft { payload: "purge", relies_on: [backup] }, 0s, Clock.now())
  undo_after = 500ms * each(0..10)
  with Jobs = JobBoard { queue, backup } {
    (was_undone, _, _) = simulate(
      () => tasks.all(() => {
        _ = Timer.sleep(undo_after)
        Jobs.undo()
      }, run_worker, run_worker)
    )

    _ = Timer.sleep(24h * 365)  // As above, the clock may have been set back.
    run_worker()
    story = Jobs.events.join(", ")
    if was_undone {
      expect story == "undo" or story == "start 1.1, failed, undo"
    } else {
      expect story == "start 1.1, failed, start 1.2, done, start 2.1, failed, start 2.2, done"
    }
  }
}

test "when a replacement races two workers, the old action never runs beside it or after it" {
  var queue = Queue<Text>.new()
  backup = queue.submit(Draft { payload: "backup", subjects: ["disk"] }, 0s, Clock.now())
  replace_after = 500ms * each(0..10)
  with Jobs = JobBoard { queue, backup } {
    (was_replaced, _, _) = simulate(
      () => tasks.all(() => {
        _ = Timer.sleep(replace_after)
        Jobs.replace_backup()
      }, run_worker, run_worker)
    )

    _ = Timer.sleep(24h * 365)  // As above, the clock may have been set back.
    run_worker()
    story = Jobs.events.join(", ")
    old_run = "start 1.1, failed, start 1.2, done"
    if was_replaced {
      openings = ["replace [1]", "start 1.1, failed, replace [1]", "{old_run}, replace []"]
      expect openings.any(opening => story == "{opening}, start 2.1, failed, start 2.2, done")
    } else {
      expect story == old_run
    }
  }
}
