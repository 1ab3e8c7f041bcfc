import grace { Draft, Id, Queue }
import tasks

// A program's tasks share a queue through a port of its own, so that each call is one step.
port Outbox {
  tick()
  undo() -> Bool
  object() -> Bool
}

shared type Mailbox { queue: Queue<Text>, send: Id, done: List<Text> = [] }

Mailbox is Outbox {
  fn tick(edit self) {
    if @queue.release_next(Clock.now()) is some(action) { @done.push(action.draft.payload) }
  }

  fn undo(edit self) -> Bool {
    _ = @queue.cancel(@send) catch _ { return false }
    true
  }

  fn object(edit self) -> Bool {
    @queue.object(@send, "bo", "wait") catch _ { return false }
    true
  }
}

fn run_timer() {
  for _ in 0..4 {
    _ = Timer.sleep(1s)
    Outbox.tick()
  }
}

test "when an undo and an objection race two timers, all is done once or nothing is" {
  var queue = Queue<Text>.new()
  send = queue.submit(Draft { payload: "send" }, 2s, Clock.now())
  _ = queue.submit(Draft { payload: "archive", relies_on: [send] }, 0s, Clock.now())
  undo_after = each(1s, 2s, 3s)
  object_after = each(1s, 2s, 3s)
  with Outbox = Mailbox { queue, send } {
    (was_undone, was_held, _, _) = simulate(
      () => tasks.all(
        () => {
          _ = Timer.sleep(undo_after)
          Outbox.undo()
        },
        () => {
          _ = Timer.sleep(object_after)
          Outbox.object()
        },
        run_timer,
        run_timer,
      )
    )

    // The simulation may have set the clock back, which puts releases off until it catches up.
    _ = Timer.sleep(24h * 365)
    run_timer()
    expected: List<Text> = if was_undone or was_held { [] } else { ["send", "archive"] }
    expect Outbox.done == expected
  }
}
