#!/usr/bin/env bash
# Changes the type of an importer's payload as README.md advises, and loads what it had saved.
source test/importing.bash

# Replaces the program in the current folder by the one on standard input, and accepts it with these
# words, which have to be README.md's.
change_and_accept() {
  grep -qF "\`stet accept $*\`" "$package/README.md"
  cat > src/main.stet
  stet accept "$@"
}

check_prints() {
  diff <(stet run src/main.stet) <(printf '%s\n' "$@")
}

release refunds <<'STET'
import local/grace { Draft, Queue, Saved }
import bytes { Bytes }
import io
import json { Json }

data Refund is Json, Bytes { amount: u32 }

fn main() {
  var queue = Queue<Refund>.new()
  first = queue.submit(Draft { payload: Refund { amount: 5 } }, 0s, Clock.now())
  _ = queue.submit(Draft { payload: Refund { amount: 7 }, relies_on: [first] }, 0s, Clock.now())
  _ = queue.start(Clock.now())
  io.save("queue.json", json.encode(queue.save()))
  io.save("queue.bytes", bytes.encode(queue.save()))
  _ = json.decode_saved<Saved<Refund>>(io.read("queue.json"))
  _ = bytes.try_decode<Saved<Refund>>(io.read("queue.bytes"))
}
STET

# The same program, if it kept only JSON.
sed '/bytes/d; s/, Bytes//' "$work/refunds/src/main.stet" | release json_refunds

cd "$work/refunds"
change_and_accept Draft:same <<'STET'
import local/grace { Queue, Saved }
import bytes { Bytes }
import io
import json { Json }

data Refund is Json, Bytes { amount: u32, note: Text? = none }

fn show(saved: Saved<Refund>) {
  queue = Queue.restore(saved)
  amounts = saved.waiting.map(action => action.draft.payload.amount)
  Console.print("running {queue.running()}, waiting {queue.waiting()}, amounts {amounts}")
}

fn main() {
  show(json.decode_saved<Saved<Refund>>(io.read("queue.json")))
  show(bytes.try_decode<Saved<Refund>>(io.read("queue.bytes")) else panic("it can't be read"))
}
STET

expected='running [1], waiting [2], amounts [5, 7]'
check_prints "$expected" "$expected"

cd "$work/json_refunds"
change_and_accept Saved=State Draft:same <<STET
import local/grace { Queue, Saved }
import format
import io
import json { Json }

data RefundV1 is Json { amount: u32 }
data Refund { cents: Int }

Refund is Json {
  version = 2
  fn upgrade(take old: RefundV1) -> Refund { Refund { cents: Int(old.amount) * 100 } }
}

$(readme_block "### Changing a payload's type" stet)

fn main() {
  queue = Queue.restore(json.decode_saved<State>(io.read("queue.json")).queue.value)
  saved = queue.save()
  cents = saved.waiting.map(action => action.draft.payload.cents)
  Console.print("running {queue.running()}, waiting {queue.waiting()}, cents {cents}")
  io.save("queue.json", json.encode(State { queue: format.Flat(saved) }))
}
STET

# The second run reads the first one's save, which mustn't be upgraded again.
for _ in 1 2; do check_prints 'running [1], waiting [2], cents [500, 700]'; done
