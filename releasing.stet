// Says which action goes next, and releases those whose time has come.

part of grace

// Says which action goes next and when, if nothing changes. Set a timer by it after each change.
pub fn Queue.upcoming(self) -> Upcoming? {
  claim if result is some(next) { @can_go(next.id, next.at) }
  claim every id: Id, now: Moment {
    if @can_go(id, now) { result is some(next) and next.at <= now }
  }

  claim every id: Id {
    if result is some(next) and @can_go(id, next.at) { next.id <= id }
  }

  @schedule.first()
}

// Releases the upcoming action, if its time has come. From then on it's the caller's to carry out.
pub fn Queue.release_next(edit self, now: Moment) -> Action<T>? {
  claim (result is not none) == any id: Id { (old self).can_go(id, now) }
  claim if result is some(action) {
    (old self).can_go(action.id, now)
      and (old self).upcoming()?.id == action.id
      and (old self).is_first(action, now)
      and identical(some(action), (old self).get(action.id))
      and @status(action.id) == :released
      and @same_except(old self, action.id)
  } else {
    identical(self, old self)
  }

  Upcoming { id, at } = try @upcoming()
  if now < at { return none }
  @remove(id)
}

// Releases every action that can go now, in the order in which to carry them out.
pub fn Queue.release(edit self, now: Moment) -> List<Action<T>> {
  claim terminates
  claim every id: Id { not @can_go(id, now) }
  claim (old self).can_go_in_order(result, now)
  claim (old self).is_in_turn(result, now)
  claim @has_moved(old self, result, :released)
  claim every group: List<Id> {
    if (old self).can_all_go(group, now) {
      every id in group { @status(id) == :released }
    }
  }

  var released = List<Action<T>>()
  loop {
    invariant (old self).can_go_in_order(released, now)
    invariant (old self).is_in_turn(released, now)  // `takes_its_turn` keeps this true.
    invariant @has_moved(old self, released, :released)
    decreases @actions.size

    spec before = self
    action = @release_next(now) else break
    proof takes_its_turn(old self, before, released, action, now)
    released.push(action)
  }

  proof leaves_no_group(old self, self, released, now)
  released
}
