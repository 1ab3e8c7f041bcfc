// Saves that have running, paused and stalled actions.

import bytes
import codec
import grace { Damaged, Id, Miscounted, Queue, Saved, Started, Upcoming }
import json
import ./helpers { Route, add, at, carried, from_hex, load, patched, unchecked, without }

fn mid_work() -> Saved<Text> {
  var queue = Queue<Text>.new()
  for name in ["backup", "send", "post"] { _ = add(edit queue, name, 0s) }
  _ = add(edit queue, "purge", 0s, [Id(1)])
  for number in 1..=3 {
    expect queue.start(at(0s)) == Started { id: Id(number), attempt: 1 }
  }

  queue.report_failed(Id(2), 1, "busy", at(1s), 60s)
  queue.report_failed(Id(3), 1, "gone", at(1s))
  queue.save()
}

const terms = `"revision":1,"delay":0,"approvers":[],"period_ends":"1970-01-01T00:00:00.000Z",`
  + `"objections":{},"approvals":[]`

const first_attempt = `,"attempts":{"count":1,"latest_began":"1970-01-01T00:00:00.000Z",`
const running = first_attempt + `"state":"running"}`

const paused =
  first_attempt + `"latest_failure":"busy","state":{"paused":"1970-01-01T00:01:01.000Z"}}`

const stalled = first_attempt + `"latest_failure":"gone","state":"stalled"}`

// That save in each format. Later versions have to go on reading them.
const saved_json = `{"submitted":4,"waiting":[`
  + `{"id":1,"draft":{"payload":"backup","subjects":[],"relies_on":[]},`
  + "{terms}{running}\},"
  + `{"id":2,"draft":{"payload":"send","subjects":[],"relies_on":[]},`
  + "{terms}{paused}\},"
  + `{"id":3,"draft":{"payload":"post","subjects":[],"relies_on":[]},`
  + "{terms}{stalled}\},"
  + `{"id":4,"draft":{"payload":"purge","subjects":[],"relies_on":[1]},`
  + "{terms}\}"
  + `],"canceled":[],"released":0,"started":3}`

const saved_hex = "857425fab2c7db72e8f6fa400003a40aa001731bfa3004579e5dd85df9b28eb909bfa3e7e084"
  + "c74ac2716fb445e4c032a300e00183d02caa440d4c60466261636b75704060000160010060e084c74ac2716f"
  + "b445e4c1d29d1b40c9a2030044627573790183d02caa440d4c604473656e644060000260010060e084c74ac2"
  + "716fb445e4c0b33e0044676f6e650183d02caa440d4c6044706f73744060000360010060e0e083d02caa440d"
  + "4c6045707572676541016000046001006004"

// And as it's written now, with a checksum, and in bytes a place for objection numbers.
const current_json = saved_json.replace(`"started":3`, `"started":3,"checksum":1063932076460794`)

const current_hex = "86742587abfab2c7db72e8f6fa401efa8a7bfda3c7030003a40ca001731bfa3004579e5dd85df9"
  + "b2dab78eb909bfb9e0a3e7e084c74ac2716fb445e4c032a300e00183d02caa440d4c60466261636b75704060"
  + "0001606001000060e084c74ac2716fb445e4c1d29d1b40c9a2030044627573790183d02caa440d4c60447365"
  + "6e6440600002606001000060e084c74ac2716fb445e4c0b33e0044676f6e650183d02caa440d4c6044706f73"
  + "7440600003606001000060e0e083d02caa440d4c60457075726765410160000460600100006004"

expect json.encode(mid_work()) == current_json
expect codec.hex(bytes.encode(mid_work())) == current_hex
expect json.decode_saved<Saved<Text>>(saved_json) == unchecked(mid_work())
expect from_hex(saved_hex) == unchecked(mid_work())

test "neither a restart nor time ends an attempt or a stall" {
  var queue = Queue.restore(carried(mid_work(), each(Route.all)))
  expect queue.save() == mid_work()
  expect queue.running() == [Id(1)] and queue.stalled() == [Id(3)]
  expect queue.get(Id(1))?.attempts is some(attempts)
    and attempts.count == 1
    and attempts.latest_began == at(0s)
  expect queue.upcoming() == Upcoming { id: Id(2), at: at(61s) }

  later = at(1s * 1_000_000)
  expect queue.start(later) == Started { id: Id(2), attempt: 2 }
  expect queue.start(later) is none
  _ = queue.report_done(Id(1), 1)
  expect queue.start(later) == Started { id: Id(4), attempt: 1 }
}

test "a save that has lost a running action is refused, even without its count of releases" {
  var saved = without(mid_work(), [1])
  if each(false, true) { saved.released = none }
  expect Queue.restore(carried(saved, each(Route.all))) fails Miscounted {}
}

test "a running action can't be loaded under an objection, or ahead of one that failed" {
  (good, bad) = each(
    (`{},"approvals":[]` + running, `{"bo":"wait"},"approvals":[]` + running),
    (`"backup","subjects":[],"relies_on":[]`, `"backup","subjects":[],"relies_on":[2]`),
  )

  expect load(patched(saved_json, good, bad)) fails Damaged { id } and id == Id(1)
}

test "a save that has lost an action's attempts, or its count of those, is refused" {
  lost = each(running, paused, stalled, `,"started":3`)
  expect load(patched(saved_json, lost, "")) fails Miscounted {}
  expect load(saved_json.replace(`"attempts":`, `"lost":`)) fails Miscounted {}
}

test "a save that has lost an action's attempts is refused in bytes too" {
  saved = mid_work()
  attempts = saved.waiting[each(0..3)].attempts else panic("the first three were started")
  none_in_bytes: [u8; 1] = [224]
  damaged = bytes.encode(saved).replace(bytes.encode(attempts), none_in_bytes)
  loaded = bytes.try_decode<Saved<Text>>(damaged) else panic("an action may have no attempts")
  expect Queue.restore(loaded) fails Miscounted {}
}

test "attempts that have lost a field, or that don't count from 1, can't be read" {
  name = each("count", "latest_began", "latest_failure", "state", "paused")
  expect load(saved_json.replace("\"{name}\":", `"lost":`)) fails json.Error { .. }
  expect load(saved_json.replace(`"count":1`, `"count":0`)) fails json.Error { .. }
}

test "any reason, time and pause can be saved" (reason: Text, now: Moment, pause: Duration) {
  var queue = Queue.restore(mid_work())
  queue.report_failed(Id(1), 1, reason, now, pause.abs())
  for route in Route.all { expect carried(queue.save(), route) == queue.save() }
}
