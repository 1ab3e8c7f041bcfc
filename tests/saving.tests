// What a restored queue knows, and saves that are damaged or have almost run out of numbers.

import bytes { Bytes }
import grace { Altered, Damaged, Draft, Id, Miscounted, Queue, Saved, Upcoming }
import json { Json }
import ./helpers { Route, add, at, carried, load, patched, released, unchecked }
import ./pinned { busy_v1, busy_v2, busy_v4 }
import ./save_formats { busy }

test "a restored queue knows its stalls, running actions, subjects, approvers and links" {
  var queue = Queue<Text>.new()
  draft = Draft<Text> { payload: "backup", subjects: ["disk"] }
  backup = queue.submit(draft, 0s, at(0s))
  purge =
    queue.submit(Draft { ..draft, payload: "purge", relies_on: [backup] }, 100s, at(0s), ["ann"])
  send = add(edit queue, "send", 0s)
  for _ in 0..2 { _ = queue.start(at(0s)) }
  queue.report_failed(backup, 1, "disk full", at(0s))
  queue.approve(purge, "ann", 1, at(0s))

  queue = Queue.restore(carried(queue.save(), each(Route.all)))
  expect queue.stalled() == [backup] and queue.running() == [send]
  expect queue.affecting("disk") == [backup, purge]

  queue.revise(backup, Draft { ..draft, payload: "new backup" }, at(5s))
  expect queue.get(purge) is some(action) and action.revision == 2 and action.approvals.is_empty()
  expect queue.upcoming() is none

  queue.resume(backup)
  expect released(edit queue, 5s) == ["new backup"]
  expect queue.upcoming() == Upcoming { id: purge, at: at(100s) }
}

test "a save with several faults is refused for the one that's checked first" {
  var queue = Queue<Text>.new()
  _ = add(edit queue, "purge", 10s, [add(edit queue, "backup", 10s)])
  _ = queue.cancel(add(edit queue, "post", 10s))

  var text = patched(json.encode(queue.save()), `[]},"revision":1`, `[]},"revision":2`)
  expect load(text) fails Altered(why) and "{why}" == "the saved queue doesn't match its checksum"

  text = patched(text, `"canceled":[3]`, `"canceled":[]`)
  expect load(text) fails Miscounted(why)
    and "{why}" == "the saved queue's actions don't add up, so some may be missing"

  text = patched(text, `"relies_on":[1]`, `"relies_on":[2]`)
  expect load(text) fails Damaged(why) and "{why}" == "the saved queue is damaged at action 2"

  text = patched(text, `"canceled":[]`, `"canceled":[9]`)
  expect load(text) fails Damaged { id } and id == Id(9)
}

test "a save whose actions don't fit together is refused" {
  (good, bad, blamed) = each(
    (`"submitted":4`, `"submitted":3`, 3),
    (`"canceled":[2]`, `"canceled":[2,2]`, 2),
    (`"canceled":[2]`, `"canceled":[5]`, 5),
    (`"canceled":[2]`, `"canceled":[3]`, 3),
    (`"id":4`, `"id":3`, 3),
    (`"id":3`, `"id":0`, 0),
    (`"relies_on":[1]`, `"relies_on":[2]`, 4),
    (`"relies_on":[1]`, `"relies_on":[3]`, 3),
    (`"relies_on":[1]`, `"relies_on":[4]`, 4),
    (`"relies_on":[1]`, `"relies_on":[5]`, 4),
  )

  text = each(busy_v1.json, busy_v2.json, busy_v4.json)
  expect load(patched(text, good, bad)) fails Damaged { id } and id == Id(blamed)
}

test "of all the ways to link three actions, a save is refused for just those with a cycle" {
  var queue = Queue<Text>.new()
  ids = List.filled_by(3, index => add(edit queue, "{index}", 0s))
  for bits in 0..512 {
    links = List.filled_by(3, a => ids.filter(b => ((bits >> (3 * a + Int(b) - 1)) & 1) == 1))
    var text = json.encode(unchecked(queue.save()))
    for index, relies_on in links {
      head = "\"{index}\",\"subjects\":[],\"relies_on\":"
      text = patched(text, "{head}[]", head + json.encode(relies_on.map(id => Int(id))))
    }

    on_cycle = ids.filter(id => {
      var reached = copy links[Int(id) - 1]
      for _ in 0..2 { reached += reached.flat_map(other => links[Int(other) - 1]) }
      reached.has(id)
    })

    if on_cycle == [] {
      var restored = load(text)
      expect released(edit restored, 0s).size == 3
    } else {
      expect load(text) fails Damaged { id } and on_cycle.has(id)
    }
  }
}

test "a saved action can't go early on approvals that it doesn't have" {
  (good, bad) = each(
    (`"approvals":["ann"]`, `"approvals":[]`),
    (`"approvals":["ann"]`, `"approvals":["ann","eve"]`),
    (`"approvers":["ann"]`, `"approvers":["ann","bo"]`),
    (`"approvals":[]`, `"approvals":[],"approved_at":"1970-01-01T00:00:00.000Z"`),
    (`"delay":3600`, `"delay":-1`),
  )

  expect load(patched(busy_v1.json, good, bad)) fails json.Error { .. }
}

test "a saved action that has lost its objections is refused" {
  expect load(patched(busy_v1.json, `"objections":{"bo":"wrong disk"},`, "")) fails json.Error {
    ..,
  }
}

// The names come from the text, so that a field which is added later is tried too.
fn field_names(text: Str) -> List<Text> {
  text.split_text(`":`).filter_map(before => before.cut_last('"').1).map(name => copy name)
}

test "a save that has lost any field but its count is refused" {
  // Bo is a party, and a save without its count reads as an earlier version's.
  names = field_names(busy_v2.json).filter(name => name != "bo" and name != "released")
  expect names.has("relies_on") and names.has("subjects") and names.has("canceled")
  text = each(busy_v1.json, busy_v2.json)
  for name in names {
    expect load(text.replace("\"{name}\":", `"lost":`)) fails json.Error { .. }
  }
}

test "a purge can't get ahead of its backup by losing what it relies on" {
  var queue = Queue<Text>.new()
  _ = add(edit queue, "purge", 0s, [add(edit queue, "backup", 1h)])
  left = each("", `,"relies_on":null`, `,"relies_on":[1],"relies_on":[]`)
  text = patched(json.encode(queue.save()), `,"relies_on":[1]`, left)
  expect load(text) fails json.Error { .. }
}

data Purge is Json { folder: Text }
data LaterPurge is Json { folder: Text, only_older_than_days: Int? = none }

test "after a rollback, a payload isn't carried out without the limit that it was given" {
  var queue = Queue<LaterPurge>.new()
  payload = LaterPurge { folder: "trash", only_older_than_days: 30 }
  _ = queue.submit(Draft { payload }, 1h, at(0s))
  expect json.decode_saved<Saved<Purge>>(json.encode(queue.save())) fails json.Error { .. }
}

data NoLinks is Bytes { payload: Text, subjects: List<Text> }
data NoSubjects is Bytes { payload: Text, relies_on: List<Id> }
data Whole is Bytes { payload: Text, subjects: List<Text>, relies_on: List<Id> }

test "a draft that has lost a field is refused in bytes too" {
  saved = bytes.encode(busy().save())
  whole = bytes.encode(Whole { payload: "purge", subjects: ["trash"], relies_on: [Id(4)] })
  damaged = each(
    bytes.encode(NoLinks { payload: "purge", subjects: ["trash"] }),
    bytes.encode(NoSubjects { payload: "purge", relies_on: [Id(4)] }),
  )

  expect bytes.try_decode<Saved<Text>>(saved.replace(whole, damaged)) is none
}

test "a queue that gives out its last id refuses more, and carries on" {
  last = Size.largest()
  var queue = load(patched(busy_v1.json, `"submitted":4`, "\"submitted\":{last - 1}"))
  expect add(edit queue, "last", 0s) == Id(last)

  queue = load(json.encode(queue.save()))
  before = queue.save()
  expect add(edit queue, "one too many", 0s) fails :out_of_numbers
  expect queue.save() == before and released(edit queue, 0s) == ["last"]
}

test "an action at its last revision refuses an edit, and can still go" {
  last = Size.largest()
  var queue = load(patched(busy_v1.json, `"revision":2`, "\"revision\":{last - 1}"))
  queue.revise(Id(3), Draft { payload: "last", subjects: ["inbox"] }, at(0s), may_drop: true)

  queue = load(json.encode(queue.save()))
  before = queue.save()
  expect queue.revise(Id(3), Draft { payload: "one too many" }, at(0s)) fails :out_of_numbers
  expect queue.save() == before and queue.affecting("inbox") == [Id(3)]
  queue.approve(Id(3), "ann", last, at(0s))
  expect released(edit queue, 0s) == ["last"]
}

test "an action that has had its last objection refuses another, and can still go" {
  last = Size.largest()
  var queue =
    load(patched(busy_v1.json, `"delay":1.5`, "\"delay\":1.5,\"objection_count\":{last - 1}"))
  expect queue.object(Id(4), "bo", "last") == last

  queue = load(json.encode(queue.save()))
  before = queue.save()
  expect queue.object(Id(4), each("bo", "cy"), "one too many") fails :out_of_numbers
  expect queue.save() == before and queue.withdraw_objection(Id(4), "bo", last)
  expect released(edit queue, 2s) == ["backup", "purge"]
}

test "an action that has had its last attempt refuses a start, and can still be released" {
  last = Size.largest()
  var queue = Queue<Text>.new()
  id = add(edit queue, "send", 0s)
  _ = queue.start(at(0s))
  queue.report_failed(id, 1, "busy", at(0s), 0s)
  queue = load(patched(json.encode(unchecked(queue.save())), `"count":1`, "\"count\":{last - 1}"))
  expect queue.start(at(0s))?.attempt == last
  queue.report_failed(id, last, "busy", at(0s), 0s)

  queue = load(json.encode(queue.save()))
  before = queue.save()
  expect queue.start(at(0s)) fails :out_of_attempts(blamed) and blamed == id
  expect queue.save() == before and released(edit queue, 0s) == ["send"]
}

test "any delay and time can be saved" (delay: Duration, now: Moment) {
  var queue = Queue<Text>.new()
  _ = queue.submit(Draft { payload: "send" }, delay.abs(), now)
  saved = queue.save()
  expect json.decode<Saved<Text>>(json.encode(saved)) == saved
  expect bytes.try_decode<Saved<Text>>(bytes.encode(saved)) == saved
  expect Queue.restore(json.decode<Saved<Text>>(json.encode(saved))).save() == saved
}
