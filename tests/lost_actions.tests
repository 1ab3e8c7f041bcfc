// Saves that have lost a waiting action or a canceled id.

import grace { Miscounted, Queue, Saved }
import ./helpers { Route, carried, without }
import ./save_formats { check_held_backup, held_backup }

test "a save loads whole, and is refused if it has lost an action or a canceled id" {
  route = each(Route.all)
  saved = held_backup().save()
  check_held_backup(Queue.restore(carried(saved, route)))
  lost: List<Int> = each([1], [2], [1, 2], [3], [1, 2, 3])
  expect Queue.restore(carried(without(saved, lost), route)) fails Miscounted {}
}

test "a save with any other count of its released actions is refused" {
  count = each(Int.min_value(), -1, 0, 2, Int.max_value())
  expect Queue.restore(Saved { ..held_backup().save(), released: count }) fails Miscounted {}
}
