// The terms in which a Queue's claims are written. None of this is compiled.

part of grace

// The rule for a start or a release.
pub spec fn Queue.can_go(self, id: Id, now: Moment) -> Bool {
  @get(id) is some(action)
    and action.is_ready(now)
    and every other in action.draft.relies_on { @status(other) == :released }
}

// The same rule for several actions, each of which may rely on those before it. None is there
// twice.
pub spec fn Queue.can_go_in_order(self, batch: [Action<T>], now: Moment) -> Bool {
  every j, action in batch {
    action.is_ready(now)
      and (every i in 0..j { batch[i].id != action.id })
      and every other in action.draft.relies_on {
        @status(other) == :released or any i in 0..j { batch[i].id == other }
      }
  }
}

// Whether each action released since then had no objection, and left none behind that it relies on.
pub spec fn Queue.releases_none_held(self, before: Queue<T>) -> Bool {
  every id: Id {
    if before.get(id) is some(was) and @status(id) == :released {
      was.objections.size == 0
        and every other in was.draft.relies_on { @status(other) == :released }
    }
  }
}

pub spec fn Queue.is_running_attempt(self, id: Id, attempt: Int) -> Bool {
  @get(id) is some(action) and action.is_running() and action.attempt_count() == attempt
}

// Whether each action that has begun to run since then could go at the time when it began.
pub spec fn Queue.starts_only_what_can_go(self, before: Queue<T>) -> Bool {
  every id: Id {
    if @get(id) is some(action) and action.is_running() and before.status(id) != :running {
      action.attempts is some(made) and before.can_go(id, made.latest_began)
    }
  }
}

// Whether each action that was running then is just as it was.
pub spec fn Queue.keeps_running(self, before: Queue<T>) -> Bool {
  every id: Id {
    if before.status(id) == :running { @same_at(before, id) }
  }
}

// Whether each action that's still here has its terms and no less of its period, and has no
// approval of another draft.
pub spec fn Queue.edits_start_afresh(self, before: Queue<T>) -> Bool {
  every id: Id {
    if before.get(id) is some(was) and @get(id) is some(action) {
      action.same_terms(was)
        and action.period_ends >= was.period_ends
        and (identical(action.draft, was.draft)
          or (action.approvals.size == 0 and action.revision > was.revision))
    }
  }
}

// Whether each action that's still here has all the subjects that it had then, and all its links to
// actions that weren't released.
pub spec fn Queue.drops_nothing(self, before: Queue<T>) -> Bool {
  every id: Id {
    if before.get(id) is some(was) and @get(id) is some(action) {
      before.keeps_links(was.draft, action.draft) and keeps_subjects(was.draft, action.draft)
    }
  }
}

pub spec fn Queue.keeps_links(self, was: Draft<T>, draft: Draft<T>) -> Bool {
  every other in was.relies_on { draft.relies_on.has(other) or @status(other) == :released }
}

pub spec fn keeps_subjects<T: Owned>(was: Draft<T>, draft: Draft<T>) -> Bool {
  every subject in was.subjects { draft.subjects.has(subject) }
}

// Whether these actions are waiting or running, and each relies on the one before it.
pub spec fn Queue.is_chain(self, ids: [Id]) -> Bool {
  ids.size > 0
    and @actions.has(ids[0])
    and every i in 1..ids.size { waits_in(@actions, ids[i], ids[i - 1]) }
}

// Whether each action that has another draft since then has cost its dependents their approvals.
pub spec fn Queue.edits_reach_dependents(self, before: Queue<T>) -> Bool {
  every chain: List<Id> {
    if before.is_chain(chain)
        and before.get(chain[0]) is some(was)
        and @get(chain[0]) is some(action)
        and not identical(action.draft, was.draft) {
      every id in chain { @has_no_approval_from(before, id) }
    }
  }
}

// Whether no approval of an action as it was then can count, even one that's still on its way.
pub spec fn Queue.has_no_approval_from(self, before: Queue<T>, id: Id) -> Bool {
  if before.get(id) is some(was) and @get(id) is some(action) and action.approvers.size > 0 {
    action.approvals.size == 0 and action.approved_at is none and action.revision > was.revision
  }
}

// When an action matures or was fully approved, whichever is sooner, unless a pause ends later.
spec fn due<T: Owned>(action: Action<T>) -> Moment {
  unpaused = min(action.period_ends, action.approved_at else action.period_ends)
  max(unpaused, action.pause_ends() else unpaused)
}

// The order of two actions that can both go.
pub spec fn goes_before<T: Owned>(a: Action<T>, b: Action<T>) -> Bool {
  due(a) < due(b) or (due(a) == due(b) and a.id < b.id)
}

// Whether none of these went ahead of an action that could have gone then, and whose turn it was.
pub spec fn Queue.is_in_turn(self, batch: [Action<T>], now: Moment) -> Bool {
  opaque
  every j, action in batch { @is_first_after(batch[..j], action, now) }
}

spec fn Queue.is_first_after(self, gone: [Action<T>], action: Action<T>, now: Moment) -> Bool {
  opaque
  every id, rival in @actions {
    if rival.is_ready(now)
        and not is_among(id, gone)
        and (every other in rival.draft.relies_on {
          @status(other) == :released or is_among(other, gone)
        }) {
      not goes_before(rival, action)
    }
  }
}

spec fn is_among<T: Owned>(id: Id, batch: [Action<T>]) -> Bool {
  any action in batch { action.id == id }
}

// Whether no action that can go now comes before this one.
pub spec fn Queue.is_first(self, action: Action<T>, now: Moment) -> Bool {
  every id, rival in @actions {
    if @can_go(id, now) { not goes_before(rival, action) }
  }
}

// Whether these actions are ready, and only wait for each other.
pub spec fn Queue.can_all_go(self, group: [Id], now: Moment) -> Bool {
  every id in group {
    @get(id) is some(action)
      and action.is_ready(now)
      and every other in action.draft.relies_on { group.has(other) or @status(other) == :released }
  }
}

pub spec fn Queue.can_rely_on(self, ids: [Id]) -> Bool {
  every id in ids { @status(id) is :waiting | :running | :released }
}

pub spec fn Queue.can_submit(self, draft: Draft<T>, delay: Duration) -> Bool {
  delay >= 0s and @can_rely_on(draft.relies_on) and @submitted < Size.largest()
}

// Whether an id comes after all that have been given out.
pub spec fn Queue.is_new_id(self, id: Id) -> Bool {
  @status(id) is none and every other: Id { @status(other) is none or other < id }
}

pub spec fn Queue.have_revisions_left(self, ids: [Id]) -> Bool {
  every id in ids {
    @get(id) is some(action) and action.revision < Size.largest()
  }
}

// Whether the list has an action and all that rely on it, directly or through others, once each,
// and has nothing else.
pub spec fn Queue.is_with_dependents(self, ids: [Id], id: Id) -> Bool {
  ids.size > 0
    and ids[0] == id
    and schedules.has_no_repeats(ids)
    and (every b in ids { @actions.has(b) })
    and @has_dependents_of_each(ids)
    and every j in 1..ids.size {
      any i in 0..j { waits_in(@actions, ids[j], ids[i]) }
    }
}

// Whether no action outside the list relies on one that's in it.
pub spec fn Queue.has_dependents_of_each(self, ids: [Id]) -> Bool {
  every b in ids {
    every a: Id {
      if waits_in(@actions, a, b) { ids.has(a) }
    }
  }
}

pub spec fn Queue.affects_any(self, id: Id, subjects: [Subject]) -> Bool {
  any subject in subjects { affects_in(@actions, id, subject) }
}

pub spec fn Queue.runs_under(self, subjects: [Subject]) -> Bool {
  any id: Id { @status(id) == :running and @affects_any(id, subjects) }
}

// Whether the list has the actions that affect any of these subjects and all that rely on them, in
// the order of submission, and all of them are waiting. The last part rules out anything else,
// since actions never wait for each other.
pub spec fn Queue.is_all_under(self, ids: [Id], subjects: [Subject]) -> Bool {
  actions.is_rising(ids)
    and (every id in ids { @status(id) == :waiting })
    and (every id: Id {
      if @affects_any(id, subjects) { ids.has(id) }
    })
    and @has_dependents_of_each(ids)
    and every a in ids {
      @affects_any(a, subjects) or any b in ids { waits_in(@actions, a, b) }
    }
}

// Whether every action but one is as it was.
pub spec fn Queue.same_except(self, before: Queue<T>, id: Id) -> Bool {
  every other: Id { other == id or @same_at(before, other) }
}

// Whether these actions were waiting and now have this status, and all the rest are as they were.
pub spec fn Queue.has_moved(self, before: Queue<T>, moved: [Action<T>], status: Status) -> Bool {
  (every action in moved {
    identical(before.get(action.id), some(action)) and @status(action.id) == status
  })
    and every id: Id {
      @same_at(before, id) or any action in moved { action.id == id }
    }
}

// Whether these actions were waiting and are now canceled, and all the rest are as they were, apart
// from the one that was added.
pub spec fn Queue.has_replaced(self, before: Queue<T>, canceled: [Action<T>], added: Id) -> Bool {
  (every action in canceled {
    identical(before.get(action.id), some(action)) and @status(action.id) == :canceled
  })
    and every id: Id {
      id == added or @same_at(before, id) or is_among(id, canceled)
    }
}

// Whether an action has gone up a revision and lost its approvals if it's one of these, and is
// otherwise as it was.
pub spec fn Queue.has_voided_at(self, before: Queue<T>, voided: [Id], id: Id) -> Bool {
  if not voided.has(id) { return @same_at(before, id) }
  before.get(id) is some(was)
    and @get(id) is some(action)
    and action.same_but_for_next_revision(was)
}

spec fn Queue.same_at(self, before: Queue<T>, id: Id) -> Bool {
  @status(id) == before.status(id) and identical(@get(id), before.get(id))
}

// Whether the two have the same actions, with the same statuses.
pub spec fn Queue.is_saved_as(self, saved: Saved<T>) -> Bool {
  @submitted == saved.submitted
    and is_listed_as(@actions, saved.waiting)
    and every id: Id { @canceled.has(id) == saved.canceled.has(id) }
}

// Whether the save is this queue's, though it may have lost some actions or canceled ids.
pub spec fn Queue.has_all_in(self, saved: Saved<T>) -> Bool {
  @submitted == saved.submitted
    and (every action in saved.waiting { identical(@get(action.id), some(action)) })
    and every id in saved.canceled { @canceled.has(id) }
}

pub spec fn Saved.lists_each_once(self) -> Bool {
  schedules.has_no_repeats(@canceled) and every j in 0..@waiting.size {
    every i in 0..j { @waiting[i].id != @waiting[j].id }
  }
}

spec fn is_listed_as<T: Owned>(unreleased: Map<Id, Action<T>>, list: [Action<T>]) -> Bool {
  (every action in list { identical(unreleased.get(action.id), some(action)) })
    and every id, _ in unreleased {
      any action in list { action.id == id }
    }
}

// Whether an action has no objection, and relies on none of these unreleased ones.
spec fn is_unhindered<T: Owned>(unreleased: Map<Id, Action<T>>, action: Action<T>) -> Bool {
  action.objections.size == 0
    and every other in action.draft.relies_on { not unreleased.has(other) }
}

// What a schedule and the indexes should say about these actions, which are yet to be released.

spec fn time_in<T: Owned>(unreleased: Map<Id, Action<T>>, id: Id) -> Moment? {
  (try unreleased.get(id)).ready_at()
}

spec fn waits_in<T: Owned>(unreleased: Map<Id, Action<T>>, id: Id, other: Id) -> Bool {
  unreleased.get(id) is some(action) and action.draft.relies_on.has(other) and unreleased.has(other)
}

spec fn has_approvers_in<T: Owned>(unreleased: Map<Id, Action<T>>, id: Id) -> Bool {
  unreleased.get(id) is some(action) and action.approvers.size > 0
}

spec fn is_running_in<T: Owned>(unreleased: Map<Id, Action<T>>, id: Id) -> Bool {
  unreleased.get(id) is some(action) and action.is_running()
}

spec fn is_stalled_in<T: Owned>(unreleased: Map<Id, Action<T>>, id: Id) -> Bool {
  unreleased.get(id) is some(action) and action.is_stalled()
}

spec fn affects_in<T: Owned>(unreleased: Map<Id, Action<T>>, id: Id, subject: Subject) -> Bool {
  unreleased.get(id) is some(action) and action.draft.subjects.has(subject)
}
