// Lemmas for `Queue.release`, which began with `start`, and has released `gone` to get `queue`.

part of grace

proof fn takes_its_turn<T: Owned>(
  start: Queue<T>,
  queue: Queue<T>,
  gone: [Action<T>],
  next: Action<T>,
  now: Moment,
) {
  require queue.has_moved(start, gone, :released) and start.is_in_turn(gone, now)
  require queue.is_first(next, now)
  claim start.is_in_turn(gone + [next], now)

  prove every id: Id {
    if not is_among(id, gone) { queue.same_at(start, id) }
  }

  prove every id: Id {
    if start.status(id) == :released or is_among(id, gone) { queue.status(id) == :released }
  }

  prove start.is_first_after(gone, next, now)
  prove every j in 0..=gone.size { identical((gone + [next])[..j], gone[..j]) }
}

// If part of a group were left, one of that part would wait for none of the rest, and so could go.
proof fn leaves_no_group<T: Owned>(
  start: Queue<T>,
  queue: Queue<T>,
  gone: [Action<T>],
  now: Moment,
) {
  require queue.has_moved(start, gone, :released) and every id: Id { not queue.can_go(id, now) }
  claim every group: List<Id> {
    if start.can_all_go(group, now) {
      every id in group { queue.status(id) == :released }
    }
  } by {
    left = group.filter(id => queue.actions.has(id))
    schedules.one_goes_first(queue.schedule, left)
    prove every id in left {
      identical(queue.get(id), start.get(id)) and not queue.can_go(id, now)
    }

    prove every id in group { left.has(id) or queue.status(id) == :released }
    prove every id in left {
      any other in left { queue.schedule.waits_for(id, other) }
    }

    prove left.size == 0
  }
}
