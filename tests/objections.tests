import grace { Draft, Id, Queue }
import ./helpers { add, at, released }

test "an action is held until every objector has withdrawn" {
  var queue = Queue<Text>.new()
  purge = add(edit queue, "purge", 10s)
  queue.object(purge, "ann", "I need those files")
  queue.object(purge, "bo", "so do I")
  expect queue.upcoming() is none and released(edit queue, 1h) == []

  expect queue.withdraw_objection(purge, "ann")
  expect not queue.withdraw_objection(purge, each("ann", "Bo", ""))
  expect released(edit queue, 1h) == []

  expect queue.withdraw_objection(purge, "bo")
  expect released(edit queue, 1h) == ["purge"]
}

test "an objection neither shortens nor restarts the period" {
  var queue = Queue<Text>.new()
  purge = add(edit queue, "purge", 10s)
  queue.object(purge, "ann", "wait")
  expect queue.withdraw_objection(purge, "ann")
  expect released(edit queue, 9s) == [] and released(edit queue, 10s) == ["purge"]
}

test "objecting again replaces the reason" {
  var queue = Queue<Text>.new()
  purge = add(edit queue, "purge", 10s)
  queue.object(purge, "ann", "wait")
  queue.object(purge, "ann", "never")
  expect queue.get(purge)?.objections.entry_list().map(entry => entry.value) == ["never"]
}

test "an objection doesn't hold up other actions" {
  var queue = Queue<Text>.new()
  purge = add(edit queue, "purge", 1s)
  _ = add(edit queue, "send", 2s)
  queue.object(purge, "ann", "wait")
  expect released(edit queue, 2s) == ["send"]
}

test "only a waiting action can be objected to" {
  var queue = Queue<Text>.new()
  send = add(edit queue, "send", 0s)
  expect released(edit queue, 0s) == ["send"]
  expect queue.object(send, "ann", "wait") fails :too_late(_)
  expect queue.withdraw_objection(send, "ann") fails :too_late(_)
  expect queue.object(Id(2), "ann", "wait") fails :unknown(_)
}

test "a withdrawal that's retried leaves a newer objection standing" {
  var queue = Queue<Text>.new()
  pay = add(edit queue, "pay 10", 10s)
  queue.object(pay, "bo", "who's this for?")
  expect queue.withdraw_objection(pay, "bo")
  if each(true, false) { queue.revise(pay, Draft { payload: "pay 10000" }, at(1s)) }
  queue.object(pay, "bo", "that's too much")
  _ = queue.withdraw_objection(pay, "bo")
  expect released(edit queue, 11s) == []
}
