#!/usr/bin/env bash
# Releases programs that have added this package, as its users do. A release of theirs checks the
# package again, for their payloads, and can fail where our own proofs pass.
set -euo pipefail

package=$PWD
work=$(mktemp -d)
trap 'rm -rf "$work"' EXIT

# Releases and runs the program on standard input.
release() (
  stet new "$work/$1" tool empty > /dev/null
  cd "$work/$1"
  cat > src/main.stet
  stet add "$package" local/grace > /dev/null
  stet accept > /dev/null
  stet release
  out/main
)

release edits <<'STET'
import local/grace { Draft, Queue }

fn main() {
  var queue = Queue<Text>.new()
  send = queue.submit(Draft { payload: "Helo" }, 30s, Clock.now())
  queue.revise(send, Draft { payload: "Hello" }, Clock.now())
}
STET

release restarts <<'STET'
import local/grace { Draft, Queue }

fn main() {
  var queue = Queue<Text>.new()
  _ = queue.submit(Draft { payload: "Hello" }, 30s, Clock.now())
  _ = Queue.restore(queue.save())
}
STET
