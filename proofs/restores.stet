// Lemmas for `Queue.restore`. They show that a queue's own save is never called damaged, even if it
// has lost some of its actions.

part of grace

proof fn own_actions_are_unhindered<T: Owned>(saved: Saved<T>, unreleased: Map<Id, Action<T>>) {
  require is_listed_as(unreleased, saved.waiting)
  claim every queue: Queue<T> {
    if queue.has_all_in(saved) {
      every _, action in unreleased {
        if action.is_running() { is_unhindered(unreleased, action) }
      }
    }
  } by {
    prove every id, action in unreleased { identical(queue.get(id), some(action)) }
  }
}

proof fn own_actions_have_no_cycle<T: Owned>(
  saved: Saved<T>,
  unreleased: Map<Id, Action<T>>,
  schedule: Schedule,
) {
  require is_listed_as(unreleased, saved.waiting)
  require every a: Id, b: Id { schedule.waits_for(a, b) == waits_in(unreleased, a, b) }
  claim every queue: Queue<T> {
    if queue.has_all_in(saved) { schedule.is_acyclic() }
  } by {
    prove every id, action in unreleased { identical(queue.get(id), some(action)) }
    prove every a: Id, b: Id {
      if waits_in(unreleased, a, b) { waits_in(queue.actions, a, b) }
    }

    // The queue had no cycle, and leaving out some of its links can't make one.
    schedules.some_of_the_links(queue.schedule, schedule)
  }
}
