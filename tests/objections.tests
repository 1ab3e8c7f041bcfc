import grace { Draft, Id, Queue }
import ./helpers { Route, add, at, carried, released }

test "an action is held until every objector has withdrawn" {
  var queue = Queue<Text>.new()
  purge = add(edit queue, "purge", 10s)
  _ = queue.object(purge, "ann", "I need those files")
  _ = queue.object(purge, "bo", "so do I")
  expect queue.upcoming() is none and released(edit queue, 1h) == []

  expect queue.withdraw_objection(purge, "ann", 1)
  expect not queue.withdraw_objection(purge, each("ann", "Bo", ""), each(1, 2))
  expect released(edit queue, 1h) == []

  expect queue.withdraw_objection(purge, "bo", 2)
  expect released(edit queue, 1h) == ["purge"]
}

test "an objection neither shortens nor restarts the period" {
  var queue = Queue<Text>.new()
  purge = add(edit queue, "purge", 10s)
  _ = queue.object(purge, "ann", "wait")
  expect queue.withdraw_objection(purge, "ann", 1)
  expect released(edit queue, 9s) == [] and released(edit queue, 10s) == ["purge"]
}

test "objecting again replaces the reason" {
  var queue = Queue<Text>.new()
  purge = add(edit queue, "purge", 10s)
  _ = queue.object(purge, "ann", "wait")
  _ = queue.object(purge, "ann", "never")
  expect queue.get(purge)?.objections.entry_list().map(entry => entry.value) == ["never"]
}

test "an objection doesn't hold up other actions" {
  var queue = Queue<Text>.new()
  purge = add(edit queue, "purge", 1s)
  _ = add(edit queue, "send", 2s)
  _ = queue.object(purge, "ann", "wait")
  expect released(edit queue, 2s) == ["send"]
}

test "only a waiting action can be objected to" {
  var queue = Queue<Text>.new()
  send = add(edit queue, "send", 0s)
  expect released(edit queue, 0s) == ["send"]
  expect queue.object(send, "ann", "wait") fails :too_late(_)
  expect queue.withdraw_objection(send, "ann", 1) fails :too_late(_)
  expect queue.object(Id(2), "ann", "wait") fails :unknown(_)
}

test "a withdrawal that's retried leaves a newer objection standing" {
  var queue = Queue<Text>.new()
  pay = add(edit queue, "pay 10", 10s)
  expect queue.object(pay, "bo", "who's this for?") == 1
  expect queue.withdraw_objection(pay, "bo", 1)
  if each(true, false) { queue.revise(pay, Draft { payload: "pay 10000" }, at(1s)) }
  expect queue.object(pay, "bo", "that's too much") == 2
  expect not queue.withdraw_objection(pay, "bo", each(1, 0, 3, Int.min_value(), Int.max_value()))
  expect released(edit queue, 11s) == [] and queue.get(pay)?.objection_number("bo") == 2

  expect queue.withdraw_objection(pay, "bo", 2)
  expect queue.release(at(11s)).map(action => action.id) == [pay]
}

test "each action numbers its own objections, and goes on counting after a restart" {
  var queue = Queue<Text>.new()
  pay = add(edit queue, "pay", 10s)
  send = add(edit queue, "send", 10s)
  expect ["bo", "cy", "bo"].map(party => queue.object(pay, party, "wait")) == [1, 2, 3]
  expect queue.object(send, "bo", "wait") == 1
  expect not queue.withdraw_objection(pay, "bo", 1) and not queue.withdraw_objection(pay, "bo", 2)
  expect queue.withdraw_objection(pay, "bo", 3) and queue.withdraw_objection(pay, "cy", 2)

  queue = Queue.restore(carried(queue.save(), each(Route.all)))
  expect queue.object(pay, "cy", "wait") == 4
}
