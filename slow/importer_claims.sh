#!/usr/bin/env bash
# Releases an importer that makes every call and has claims of its own, so that it has to prove the
# package's claims again. That takes about a minute. Run it after changing a proof.
cd "$(dirname "$0")/.."
source test/importing.bash

release claims <<'STET'
import local/grace { Draft, Id, Queue }

fn restart(queue: Queue<Text>) -> Queue<Text>? {
  claim result is some(restored) and every id: Id { restored.status(id) == queue.status(id) }

  Queue.restore(queue.save()) catch _ { return none }
}

fn hold(edit queue: Queue<Text>, now: Moment) -> Id {
  claim if succeeds { queue.status(result) == :waiting }

  id = queue.submit(Draft { payload: "Helo", subjects: ["outbox"] }, 0s, now, ["ann"])
  queue.revise(id, Draft { payload: "Hello" }, now, may_drop: true)
  queue.approve(id, "ann", 2, now)
  _ = queue.withdraw_objection(id, "bo", 1)
  _ = queue.object(id, "bo", "wait")
  _ = queue.release_next(now)
  _ = queue.release(now)
  id
}

fn undo(edit queue: Queue<Text>, id: Id) {
  claim if succeeds { queue.get(id) is none }

  Console.print("{queue.waiting()} {queue.affecting("outbox")} {queue.upcoming()?.id == id}")
  Console.print("{queue.preview_cancel(id).actions} {queue.cancel(id).size}")
}

fn work(edit queue: Queue<Text>, now: Moment) -> Id? {
  claim if succeeds and result is some(id) { queue.status(id) == :released }

  first = try queue.start(now)
  queue.report_failed(first.id, first.attempt, "busy", now)
  Console.print("{queue.running()} {queue.stalled()}")
  queue.resume(first.id)
  second = try queue.start(now)
  queue.report_done(second.id, second.attempt).id
}

fn correct(edit queue: Queue<Text>, now: Moment) -> Id {
  claim if succeeds { queue.affecting("outbox").has(result) }

  queue.submit_replacing(Draft { payload: "Hi", subjects: ["outbox"] }, 0s, now).id
}

fn main() {
  var queue = restart(Queue<Text>.new()) else panic("a queue's own save is restored")
  id = hold(edit queue, Clock.now())
  undo(edit queue, id)
  _ = correct(edit queue, Clock.now())
  _ = work(edit queue, Clock.now())
}
STET

check_makes_every_call claims
