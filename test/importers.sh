#!/usr/bin/env bash
# Releases programs that have added this package, as its users do. A release of theirs checks the
# package again, for their payloads, and can fail where our own proofs pass.
source test/importing.bash

readme_block '## An example' stet | release example
diff <("$work/example/out/main") <(readme_block '## An example' text)

{
  readme_block '## Saving a queue' stet
  cat <<'STET'

fn main() {
  var queue = Queue<Text>.new()
  _ = queue.submit(grace.Draft { payload: "Hello" }, 30s, Clock.now())
  store(queue)
  if load().save() != queue.save() { panic("the queue should be as it was") }
}
STET
} | release saving

release edits <<'STET'
import local/grace { Draft, Queue }

fn main() {
  var queue = Queue<Text>.new()
  send = queue.submit(Draft { payload: "Helo" }, 30s, Clock.now())
  queue.revise(send, Draft { payload: "Hello" }, Clock.now())
}
STET

release restarts <<'STET'
import local/grace { Draft, Queue }

fn main() {
  var queue = Queue<Text>.new()
  _ = queue.submit(Draft { payload: "Hello" }, 30s, Clock.now())
  _ = Queue.restore(queue.save())
}
STET

release every_call <<'STET'
import local/grace { Draft, Queue, Saved }
import bytes { Anywhere, Bytes }
import json { Json }

data Transfer is Json, Bytes { to: Text, amount: F64, notes: Map<Text, Text> = Map() }
unique type Voucher { number: Int }

fn use<T: Owned>(take first: T, take edited: T, take second: T, take last: T) -> Queue<T> {
  var queue = Queue<T>.new()
  now = Clock.now()
  id = queue.submit(Draft { payload: first, subjects: ["inbox"] }, 1h, now, ["ann"])
  other = queue.submit(Draft { payload: second, relies_on: [id] }, 1h, now)
  queue.revise(id, Draft { payload: edited }, now, may_drop: true)
  _ = queue.object(id, "bo", "wait")
  queue.approve(id, "ann", queue.get(id)?.revision else 0, now)
  Console.print("{queue.withdraw_objection(id, "bo", 1)} {queue.upcoming()?.at == now}")
  Console.print("{queue.waiting()} {queue.affecting("inbox")} {queue.status(id) == :waiting}")
  Console.print("{queue.preview_cancel(other).actions} {queue.cancel(other).size}")
  started = queue.start(now) else panic("it was approved")
  queue.report_failed(started.id, started.attempt, "busy", now)
  Console.print("{queue.running()} {queue.stalled()} {queue.get(id)?.attempt_count() == 1}")
  queue.resume(id)
  if queue.start(now) is some(retry) { _ = queue.report_done(retry.id, retry.attempt) }
  Console.print("{queue.release_next(now)?.id == id} {queue.release(now).size}")
  replacement = queue.submit_replacing(Draft { payload: last, subjects: ["inbox"] }, 1h, now)
  Console.print("{replacement.id} {replacement.canceled.size}")
  queue
}

fn use_and_restart<T: Json + Bytes<Anywhere> + Copy + Owned>(payload: T) {
  saved = use(payload, payload, payload, payload).save()
  _ = Queue.restore(json.decode_saved<Saved<T>>(json.encode(saved)))
  _ = Queue.restore(bytes.try_decode<Saved<T>>(bytes.encode(saved)) else panic("it was just saved"))
}

fn main() {
  use_and_restart<Text>("send")
  use_and_restart<Int?>(none)
  use_and_restart(Transfer { to: "bo", amount: 1.5 })
  _ = use(Voucher { number: 1 }, Voucher { number: 2 }, Voucher { number: 3 }, Voucher { number: 4 })
}
STET

check_makes_every_call every_call
check_proves_no_claims every_call

# A claim of the importer's own has its release prove the package's claims again, for its payload.
release claims <<'STET'
import local/grace { Draft, Id, Queue }

fn restart(queue: Queue<Text>) -> Queue<Text>? {
  claim result is some(restored) and every id: Id { restored.status(id) == queue.status(id) }

  Queue.restore(queue.save()) catch _ { return none }
}

fn main() { _ = restart(Queue<Text>.new()) }
STET

# test/accepted is what this program recorded before saves had checksums or objection numbers. If it
# had to call any of those saves lost, or vouch for them, `stet accept` would fail.
release upgrades test/accepted <<'STET'
import local/grace { Queue, Saved }
import bytes { Bytes }
import json { Json }

data State is Json, Bytes { queue: Saved<Text> }

fn main() {
  saved = Queue<Text>.new().save()
  _ = Queue.restore(json.decode_saved<Saved<Text>>(json.encode(saved)))
  _ = Queue.restore(bytes.try_decode<Saved<Text>>(bytes.encode(saved)) else panic("it was just saved"))
  _ = json.decode_saved<State>(json.encode(State { queue: saved }))
  _ = bytes.try_decode<State>(bytes.encode(State { queue: saved }))
}
STET

# README.md's worker loop, copied as it's shown. Its first save fails, since the folder is missing.
{
  printf 'import io\nimport json\nimport local/grace { Draft }\n'
  sed 's|^import grace |import local/grace |' demo/worker.stet
  cat <<'STET'

fn send_mail(text: Text) -> Outcome {
  Console.print(text)
  :done
}

fn work(edit queue: Queue<Text>) {
  run_due(edit queue, 1000, saved => io.save("state/queue.json", json.encode(saved)), send_mail)
}

fn main() {
  var queue = Queue<Text>.new()
  id = queue.submit(Draft { payload: "Hello" }, 0s, Clock.now())
  work(edit queue) catch io.Error(_) { io.make_folders("state") }
  if queue.status(id) != :waiting { panic("the action should be waiting again") }
  work(edit queue)
  if queue.status(id) != :released { panic("the action should have been carried out") }
}
STET
} | release worker
