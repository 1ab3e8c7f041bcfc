import bytes { Bytes }
import codec
import grace { Altered, Damaged, Draft, Id, Miscounted, Queue, Saved, Upcoming }
import json { Json }
import ./helpers { Route, add, at, carried, from_hex, load, patched, released, unchecked }

// An earlier version wrote this, with no count of releases. Later ones have to go on reading it.
const saved_json = `{"submitted":4,"waiting":[`
  + `{"id":3,"draft":{"payload":"purge","subjects":["trash"],"relies_on":[4]},"revision":2,`
  + `"delay":3600,"approvers":["ann"],"period_ends":"1970-01-01T01:00:01.000Z","objections":{},`
  + `"approvals":["ann"],"approved_at":"1970-01-01T00:00:02.000Z"},`
  + `{"id":4,"draft":{"payload":"backup","subjects":[],"relies_on":[1]},"revision":1,`
  + `"delay":1.5,"approvers":[],"period_ends":"1970-01-01T00:00:01.500Z",`
  + `"objections":{"bo":"wrong disk"},"approvals":[]}`
  + `],"canceled":[2]}`

// And this, which is the same queue as bytes.
const saved_hex = "83742572e8f6fa4102a209a001fa3004579e5dd85df9b28eb909bfa3e71a80841e83d02caa44"
  + "0d4c6145747261736845707572676541046143616e6e1b40e6a2d60360021b00a493d66143616e6ee083d0"
  + "2caa440d4c60466261636b75704101601a60e316046242626f4a77726f6e67206469736b011a60e3166004"

// The same two, with the count.
const counted_json = saved_json.replace(`"canceled":[2]`, `"canceled":[2],"released":1`)
const counted_hex = saved_hex.replace("83742572e8f6fa4102", "847425fab272e8f6fa410201")

// Bytes leave no field out, so they then gained a place for attempts, and a count of those.
const attempts_hex = counted_hex
  .replace("a209a001", "a20aa001731b")
  .replace("847425fab272e8f6fa410201", "857425fab2c7db72e8f6fa41020100")
  .replace("83d02caa440d4c", "e083d02caa440d4c")

// And as it's written now, with a number for Bo's objection and a checksum. These are saves that
// later versions have to accept, so the checksum can't change.
const current_json = counted_json
  .replace(`"approvals":[]`, `"approvals":[],"objection_count":1,"objection_numbers":{"bo":1}`)
  .replace(`"released":1`, `"released":1,"checksum":131042121021290`)

const current_hex = "86742587abfab2c7db72e8f6fa41021d6af7129f2e770100a20ca001731bfa3004579e5dd85df9"
  + "b2dab78eb909bfb9e0a3e71a80841ee083d02caa440d4c6145747261736845707572676541046143616e6e1b"
  + "40e6a2d6036060021b00a493d6006143616e6ee0e083d02caa440d4c60466261636b75704101601a60e31604"
  + "6242626f4a77726f6e67206469736b6242626f01011a60e316016004"

fn busy_queue() -> Queue<Text> {
  var queue = Queue<Text>.new()
  send = add(edit queue, "send", 0s)
  _ = queue.cancel(add(edit queue, "post", 1s))
  _ = released(edit queue, 0s)
  purge = queue.submit(Draft { payload: "purge" }, 1h, at(0s), ["ann"])
  backup = add(edit queue, "backup", 1.5s, [send])
  queue.revise(purge, Draft { payload: "purge", subjects: ["trash"], relies_on: [backup] }, at(1s))
  queue.approve(purge, "ann", 2, at(2s))
  _ = queue.object(backup, "bo", "wrong disk")
  queue
}

expect json.encode(busy_queue().save()) == current_json
expect codec.hex(bytes.encode(busy_queue().save())) == current_hex
expect json.decode_saved<Saved<Text>>(current_json) == busy_queue().save()
expect from_hex(current_hex) == busy_queue().save()

test "an earlier version's save is read with all that it says, and no more" {
  counted = json.decode_saved<Saved<Text>>(counted_json)
  expect json.encode(counted) == counted_json
  expect from_hex(counted_hex) == counted and from_hex(attempts_hex) == counted

  uncounted = Saved { ..counted, released: none }
  expect json.decode_saved<Saved<Text>>(saved_json) == uncounted
    and from_hex(saved_hex) == uncounted
}

test "a restored queue carries on where it was saved" {
  var queue = load(each(saved_json, counted_json))
  expect queue.status(Id(1)) == :released and queue.status(Id(2)) == :canceled
  expect queue.affecting("trash") == [Id(3)]
  expect queue.preview_cancel(Id(4)).actions == [Id(4), Id(3)]
  expect released(edit queue, 2h) == []
  expect queue.withdraw_objection(Id(4), "bo", 0)
  expect released(edit queue, 2s) == ["backup", "purge"]
  expect add(edit queue, "next", 1s) == Id(5)
}

test "a restored queue knows its stalls, running actions, subjects, approvers and links" {
  var queue = Queue<Text>.new()
  draft = Draft<Text> { payload: "backup", subjects: ["disk"] }
  backup = queue.submit(draft, 0s, at(0s))
  purge =
    queue.submit(Draft { ..draft, payload: "purge", relies_on: [backup] }, 100s, at(0s), ["ann"])
  send = add(edit queue, "send", 0s)
  for _ in 0..2 { _ = queue.start(at(0s)) }
  queue.report_failed(backup, 1, "disk full", at(0s))
  queue.approve(purge, "ann", 1, at(0s))

  queue = Queue.restore(carried(queue.save(), each(Route.all)))
  expect queue.stalled() == [backup] and queue.running() == [send]
  expect queue.affecting("disk") == [backup, purge]

  queue.revise(backup, Draft { ..draft, payload: "new backup" }, at(5s))
  expect queue.get(purge) is some(action) and action.revision == 2 and action.approvals.is_empty()
  expect queue.upcoming() is none

  queue.resume(backup)
  expect released(edit queue, 5s) == ["new backup"]
  expect queue.upcoming() == Upcoming { id: purge, at: at(100s) }
}

test "a save with several faults is refused for the one that's checked first" {
  var queue = Queue<Text>.new()
  _ = add(edit queue, "purge", 10s, [add(edit queue, "backup", 10s)])
  _ = queue.cancel(add(edit queue, "post", 10s))

  var text = patched(json.encode(queue.save()), `[]},"revision":1`, `[]},"revision":2`)
  expect load(text) fails Altered(why) and "{why}" == "the saved queue doesn't match its checksum"

  text = patched(text, `"canceled":[3]`, `"canceled":[]`)
  expect load(text) fails Miscounted(why)
    and "{why}" == "the saved queue's actions don't add up, so some may be missing"

  text = patched(text, `"relies_on":[1]`, `"relies_on":[2]`)
  expect load(text) fails Damaged(why) and "{why}" == "the saved queue is damaged at action 2"

  text = patched(text, `"canceled":[]`, `"canceled":[9]`)
  expect load(text) fails Damaged { id } and id == Id(9)
}

test "a save whose actions don't fit together is refused" {
  (good, bad, blamed) = each(
    (`"submitted":4`, `"submitted":3`, 3),
    (`"canceled":[2]`, `"canceled":[2,2]`, 2),
    (`"canceled":[2]`, `"canceled":[5]`, 5),
    (`"canceled":[2]`, `"canceled":[3]`, 3),
    (`"id":4`, `"id":3`, 3),
    (`"id":3`, `"id":0`, 0),
    (`"relies_on":[1]`, `"relies_on":[2]`, 4),
    (`"relies_on":[1]`, `"relies_on":[3]`, 3),
    (`"relies_on":[1]`, `"relies_on":[4]`, 4),
    (`"relies_on":[1]`, `"relies_on":[5]`, 4),
  )

  text = each(saved_json, counted_json, current_json)
  expect load(patched(text, good, bad)) fails Damaged { id } and id == Id(blamed)
}

test "of all the ways to link three actions, a save is refused for just those with a cycle" {
  var queue = Queue<Text>.new()
  ids = List.filled_by(3, index => add(edit queue, "{index}", 0s))
  for bits in 0..512 {
    links = List.filled_by(3, a => ids.filter(b => ((bits >> (3 * a + Int(b) - 1)) & 1) == 1))
    var text = json.encode(unchecked(queue.save()))
    for index, relies_on in links {
      head = "\"{index}\",\"subjects\":[],\"relies_on\":"
      text = patched(text, "{head}[]", head + json.encode(relies_on.map(id => Int(id))))
    }

    on_cycle = ids.filter(id => {
      var reached = copy links[Int(id) - 1]
      for _ in 0..2 { reached += reached.flat_map(other => links[Int(other) - 1]) }
      reached.has(id)
    })

    if on_cycle == [] {
      var restored = load(text)
      expect released(edit restored, 0s).size == 3
    } else {
      expect load(text) fails Damaged { id } and on_cycle.has(id)
    }
  }
}

test "a saved action can't go early on approvals that it doesn't have" {
  (good, bad) = each(
    (`"approvals":["ann"]`, `"approvals":[]`),
    (`"approvals":["ann"]`, `"approvals":["ann","eve"]`),
    (`"approvers":["ann"]`, `"approvers":["ann","bo"]`),
    (`"approvals":[]`, `"approvals":[],"approved_at":"1970-01-01T00:00:00.000Z"`),
    (`"delay":3600`, `"delay":-1`),
  )

  expect load(patched(saved_json, good, bad)) fails json.Error { .. }
}

test "a saved action that has lost its objections is refused" {
  expect load(patched(saved_json, `"objections":{"bo":"wrong disk"},`, "")) fails json.Error { .. }
}

// The names come from the text, so that a field which is added later is tried too.
fn field_names(text: Str) -> List<Text> {
  text.split_text(`":`).filter_map(before => before.cut_last('"').1).map(name => copy name)
}

test "a save that has lost any field but its count is refused" {
  // Bo is a party, and a save without its count reads as an earlier version's.
  names = field_names(counted_json).filter(name => name != "bo" and name != "released")
  expect names.has("relies_on") and names.has("subjects") and names.has("canceled")
  text = each(saved_json, counted_json)
  for name in names {
    expect load(text.replace("\"{name}\":", `"lost":`)) fails json.Error { .. }
  }
}

test "a purge can't get ahead of its backup by losing what it relies on" {
  var queue = Queue<Text>.new()
  _ = add(edit queue, "purge", 0s, [add(edit queue, "backup", 1h)])
  left = each("", `,"relies_on":null`, `,"relies_on":[1],"relies_on":[]`)
  text = patched(json.encode(queue.save()), `,"relies_on":[1]`, left)
  expect load(text) fails json.Error { .. }
}

data Purge is Json { folder: Text }
data LaterPurge is Json { folder: Text, only_older_than_days: Int? = none }

test "after a rollback, a payload isn't carried out without the limit that it was given" {
  var queue = Queue<LaterPurge>.new()
  payload = LaterPurge { folder: "trash", only_older_than_days: 30 }
  _ = queue.submit(Draft { payload }, 1h, at(0s))
  expect json.decode_saved<Saved<Purge>>(json.encode(queue.save())) fails json.Error { .. }
}

data NoLinks is Bytes { payload: Text, subjects: List<Text> }
data NoSubjects is Bytes { payload: Text, relies_on: List<Id> }
data Whole is Bytes { payload: Text, subjects: List<Text>, relies_on: List<Id> }

test "a draft that has lost a field is refused in bytes too" {
  saved = bytes.encode(busy_queue().save())
  whole = bytes.encode(Whole { payload: "purge", subjects: ["trash"], relies_on: [Id(4)] })
  damaged = each(
    bytes.encode(NoLinks { payload: "purge", subjects: ["trash"] }),
    bytes.encode(NoSubjects { payload: "purge", relies_on: [Id(4)] }),
  )

  expect bytes.try_decode<Saved<Text>>(saved.replace(whole, damaged)) is none
}

test "a queue that gives out its last id refuses more, and carries on" {
  last = Size.largest()
  var queue = load(patched(saved_json, `"submitted":4`, "\"submitted\":{last - 1}"))
  expect add(edit queue, "last", 0s) == Id(last)

  queue = load(json.encode(queue.save()))
  before = queue.save()
  expect add(edit queue, "one too many", 0s) fails :out_of_numbers
  expect queue.save() == before and released(edit queue, 0s) == ["last"]
}

test "an action at its last revision refuses an edit, and can still go" {
  last = Size.largest()
  var queue = load(patched(saved_json, `"revision":2`, "\"revision\":{last - 1}"))
  queue.revise(Id(3), Draft { payload: "last", subjects: ["inbox"] }, at(0s), may_drop: true)

  queue = load(json.encode(queue.save()))
  before = queue.save()
  expect queue.revise(Id(3), Draft { payload: "one too many" }, at(0s)) fails :out_of_numbers
  expect queue.save() == before and queue.affecting("inbox") == [Id(3)]
  queue.approve(Id(3), "ann", last, at(0s))
  expect released(edit queue, 0s) == ["last"]
}

test "an action that has had its last objection refuses another, and can still go" {
  last = Size.largest()
  var queue =
    load(patched(saved_json, `"delay":1.5`, "\"delay\":1.5,\"objection_count\":{last - 1}"))
  expect queue.object(Id(4), "bo", "last") == last

  queue = load(json.encode(queue.save()))
  before = queue.save()
  expect queue.object(Id(4), each("bo", "cy"), "one too many") fails :out_of_numbers
  expect queue.save() == before and queue.withdraw_objection(Id(4), "bo", last)
  expect released(edit queue, 2s) == ["backup", "purge"]
}

test "an action that has had its last attempt refuses a start, and can still be released" {
  last = Size.largest()
  var queue = Queue<Text>.new()
  id = add(edit queue, "send", 0s)
  _ = queue.start(at(0s))
  queue.report_failed(id, 1, "busy", at(0s), 0s)
  queue = load(patched(json.encode(unchecked(queue.save())), `"count":1`, "\"count\":{last - 1}"))
  expect queue.start(at(0s))?.attempt == last
  queue.report_failed(id, last, "busy", at(0s), 0s)

  queue = load(json.encode(queue.save()))
  before = queue.save()
  expect queue.start(at(0s)) fails :out_of_attempts(blamed) and blamed == id
  expect queue.save() == before and released(edit queue, 0s) == ["send"]
}

test "any delay and time can be saved" (delay: Duration, now: Moment) {
  var queue = Queue<Text>.new()
  _ = queue.submit(Draft { payload: "send" }, delay.abs(), now)
  saved = queue.save()
  expect json.decode<Saved<Text>>(json.encode(saved)) == saved
  expect bytes.try_decode<Saved<Text>>(bytes.encode(saved)) == saved
  expect Queue.restore(json.decode<Saved<Text>>(json.encode(saved))).save() == saved
}
