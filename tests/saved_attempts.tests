// Saves that have running, paused and stalled actions.

import bytes
import grace { Damaged, Id, Miscounted, Queue, Saved, Started, Upcoming }
import json
import ./helpers { Route, add, at, carried, load, patched, unchecked, without }
import ./pinned { mid_work_v3 }
import ./save_formats { mid_work }

// What the JSON of `mid_work` says of each action's attempts.
const first_attempt = `,"attempts":{"count":1,"latest_began":"1970-01-01T00:00:00.000Z",`
const running = first_attempt + `"state":"running"}`

const paused =
  first_attempt + `"latest_failure":"busy","state":{"paused":"1970-01-01T00:01:01.000Z"}}`

const stalled = first_attempt + `"latest_failure":"gone","state":"stalled"}`

test "neither a restart nor time ends an attempt or a stall" {
  var queue = Queue.restore(carried(mid_work().save(), each(Route.all)))
  expect queue.save() == mid_work().save()
  expect queue.running() == [Id(1)] and queue.stalled() == [Id(3)]
  expect queue.get(Id(1))?.attempts is some(attempts)
    and attempts.count == 1
    and attempts.latest_began == at(0s)
  expect queue.upcoming() == Upcoming { id: Id(2), at: at(61s) }

  later = at(1s * 1_000_000)
  expect queue.start(later) == Started { id: Id(2), attempt: 2 }
  expect queue.start(later) is none
  _ = queue.report_done(Id(1), 1)
  expect queue.start(later) == Started { id: Id(4), attempt: 1 }
}

test "a save that has lost a running action is refused, even without its count of releases" {
  var saved = without(mid_work().save(), [1])
  if each(false, true) { saved.released = none }
  expect Queue.restore(carried(saved, each(Route.all))) fails Miscounted {}
}

test "a save is refused if a running action has an objection, or relies on an unreleased one" {
  var queue = Queue<Text>.new()
  backup = add(edit queue, "backup", 0s, [add(edit queue, "released", 0s)])
  also_running = add(edit queue, "also running", 1s)
  _ = add(edit queue, "never started", 1h)
  failed = add(edit queue, "failed", 1s)
  _ = queue.release_next(at(0s))
  for _ in 0..3 { _ = queue.start(at(1s)) }
  queue.report_failed(failed, 1, "busy", at(1s), 60s)
  saved = each(queue.save(), unchecked(queue.save()))
  expect Queue.restore(saved).running() == [backup, also_running]

  (good, bad) = each(
    (`00:00:00.000Z","objections":{}`, `00:00:00.000Z","objections":{"bo":"wait"}`),
    (`"relies_on":[1]`, `"relies_on":[1,3]`),
    (`"relies_on":[1]`, `"relies_on":[1,4]`),
    (`"relies_on":[1]`, `"relies_on":[5]`),
  )

  expect load(patched(json.encode(saved), good, bad)) fails Damaged { id } and id == backup
}

test "a save that has lost an action's attempts, or its count of those, is refused" {
  lost = each(running, paused, stalled, `,"started":3`)
  expect load(patched(mid_work_v3.json, lost, "")) fails Miscounted {}
  expect load(mid_work_v3.json.replace(`"attempts":`, `"lost":`)) fails Miscounted {}
}

test "a save that has lost an action's attempts is refused in bytes too" {
  saved = mid_work().save()
  attempts = saved.waiting[each(0..3)].attempts else panic("the first three were started")
  none_in_bytes: [u8; 1] = [224]
  damaged = bytes.encode(saved).replace(bytes.encode(attempts), none_in_bytes)
  loaded = bytes.try_decode<Saved<Text>>(damaged) else panic("an action may have no attempts")
  expect Queue.restore(loaded) fails Miscounted {}
}

test "attempts that have lost a field, or that don't count from 1, can't be read" {
  name = each("count", "latest_began", "latest_failure", "state", "paused")
  expect load(mid_work_v3.json.replace("\"{name}\":", `"lost":`)) fails json.Error { .. }
  expect load(mid_work_v3.json.replace(`"count":1`, `"count":0`)) fails json.Error { .. }
}

test "any reason, time and pause can be saved" (reason: Text, now: Moment, pause: Duration) {
  var queue = Queue.restore(mid_work().save())
  queue.report_failed(Id(1), 1, reason, now, pause.abs())
  for route in Route.all { expect carried(queue.save(), route) == queue.save() }
}
