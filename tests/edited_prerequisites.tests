// What an edit does to the actions that rely on the edited one.

import grace { Action, Draft, Id, Queue, Upcoming }
import json
import ./helpers { add, at, load, patched, released, unchecked }

fn add_for_ann(edit queue: Queue<Text>, payload: Str, delay: Duration, relies_on: [Id] = []) -> Id {
  queue.submit(Draft { payload, relies_on }, delay, at(0s), approvers: ["ann"])
}

fn shown(queue: Queue<Text>, id: Id) -> Action<Text> { queue.get(id) else panic("it's waiting") }

test "a purge doesn't go early on an approval from before its backup was edited" {
  var queue = Queue<Text>.new()
  backup = add(edit queue, "back up all", 10s)
  purge = add_for_ann(edit queue, "purge", 1000s, [backup])
  queue.approve(purge, "ann", 1, at(1s))
  queue.revise(backup, Draft { payload: "back up nothing" }, at(2s))
  expect released(edit queue, 12s) == ["back up nothing"]
  expect shown(queue, purge).revision == 2 and shown(queue, purge).approvals.is_empty()
  expect queue.upcoming() == Upcoming { id: purge, at: at(1000s) }
}

test "an edit reaches through a dependent with no approvers, and leaves that one alone" {
  var queue = Queue<Text>.new()
  backup = add(edit queue, "backup", 0s)
  _ = queue.object(backup, "bo", "wrong disk")
  verify = add(edit queue, "verify", 0s, [backup])
  purge = add_for_ann(edit queue, "purge", 1000s, [verify])
  queue.approve(purge, "ann", 1, at(1s))
  before = shown(queue, verify)
  queue.revise(backup, Draft { payload: "new backup" }, at(2s))
  expect queue.withdraw_objection(backup, "bo", 1)
  expect shown(queue, verify) == before and before.revision == 1
  expect released(edit queue, 2s) == ["new backup", "verify"]

  expect queue.approve(purge, "ann", 1, at(2s)) fails :wrong_revision(2)
  queue.approve(purge, "ann", 2, at(3s))
  expect released(edit queue, 3s) == ["purge"]
}

test "each dependent goes up one revision, and keeps its period and objections" {
  var queue = Queue<Text>.new()
  links: List<List<Id>> = [[], [Id(1)], [Id(1)], [Id(2), Id(3)]]
  for relies_on in links {
    _ = queue.submit(Draft { payload: "step", relies_on }, 100s, at(0s), approvers: ["ann", "bo"])
  }

  queue.approve(Id(4), "ann", 1, at(1s))
  _ = queue.object(Id(4), "cy", "wait")
  queue.revise(Id(1), Draft { payload: "step" }, at(5s))
  actions = queue.waiting().map(id => shown(queue, id))
  expect actions.all(action => action.revision == 2 and action.approvals.is_empty())
  expect actions.map(action => action.period_ends) == [at(105s), at(100s), at(100s), at(100s)]
  expect actions.map(action => action.draft.relies_on) == links
  expect shown(queue, Id(4)).objections.get("cy") == "wait"
}

test "an edit keeps the approvals of what it relies on, and of unrelated actions" {
  var queue = Queue<Text>.new()
  backup = add_for_ann(edit queue, "backup", 100s)
  purge = add_for_ann(edit queue, "purge", 100s, [backup])
  send = add_for_ann(edit queue, "send", 100s)
  for id in [backup, purge, send] { queue.approve(id, "ann", 1, at(1s)) }
  queue.revise(purge, Draft { payload: "purge more", relies_on: [backup] }, at(2s))
  for id in [backup, send] {
    expect shown(queue, id).revision == 1 and shown(queue, id).approvals.has("ann")
  }

  expect released(edit queue, 2s) == ["backup", "send"]
}

// What a save says of the revision of the action that relies on action 1.
fn second_revision(revision: Size) -> Text { `"relies_on":[1]},"revision":` + "{revision}" }

// Action 1 is a backup, and action 2 is a purge that relies on it and is approved at this revision.
fn approved_purge(revision: Size) -> Queue<Text> {
  var queue = Queue<Text>.new()
  backup = add(edit queue, "backup", 10s)
  purge = add_for_ann(edit queue, "purge", 1000s, [backup])
  queue.approve(purge, "ann", 1, at(1s))
  text = json.encode(unchecked(queue.save()))
  load(patched(text, second_revision(1), second_revision(revision)))
}

test "an edit that's refused as circular keeps its dependents' approvals" {
  var queue = approved_purge(1)
  circular = Draft<Text> { payload: "new backup", relies_on: [Id(2)] }
  expect queue.revise(Id(1), circular, at(2s)) fails :circular(_)
  expect released(edit queue, 10s) == ["backup", "purge"]
}

test "an edit is refused if a dependent has no revision left, and changes no other dependent" {
  var queue = approved_purge(Size.largest())
  _ = add_for_ann(edit queue, "report", 1000s, [Id(1)])
  before = queue.save()
  relies_on: List<Id> = each([], [Id(2)])
  expect queue.revise(Id(1), Draft { payload: "new", relies_on }, at(2s)) fails :out_of_numbers
  expect queue.save() == before and released(edit queue, 10s) == ["backup", "purge"]
}

test "an edit can give a dependent its last revision" {
  var queue = approved_purge(Size.largest() - 1)
  queue.revise(Id(1), Draft { payload: "new backup" }, at(2s))
  expect shown(queue, Id(2)).revision == Size.largest()
}

test "a dependent with no approvers needs no revision left" {
  var queue = Queue<Text>.new()
  backup = add(edit queue, "backup", 10s)
  verify = add(edit queue, "verify", 0s, [backup])
  purge = add_for_ann(edit queue, "purge", 1000s, [verify])
  text = json.encode(unchecked(queue.save()))
  queue = load(patched(text, second_revision(1), second_revision(Size.largest())))
  queue.revise(backup, Draft { payload: "new backup" }, at(2s))
  expect shown(queue, verify).revision == Size.largest() and shown(queue, purge).revision == 2
}
