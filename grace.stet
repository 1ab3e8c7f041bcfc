// Holds actions for a period in which they can be canceled, and then releases them.
//
// A Queue is a plain value. It never reads the clock, waits or carries out an action: the caller
// passes in the time, and does whatever is released.

pub module

part saving

import ./action as actions
import ./index { Index }
import ./schedule as schedules { Schedule }

pub type Revision = actions.Revision

pub type Id = actions.Id
pub type Party = actions.Party
pub type Subject = actions.Subject
pub type Draft<T: Owned> = actions.Draft<T>
pub type Action<T: Owned> = actions.Action<T>
pub type Refusal = actions.Refusal
pub type Upcoming = schedules.Upcoming

pub type Status = waiting | released | canceled

// What a cancellation would take with it.
pub data Preview {
  actions: List<Id>,        // The action itself, and then its dependents, nearest first.
  subjects: List<Subject>,  // What those actions affect, in the same order and without repeats.
}

// T is the payload, which tells the caller what to do when an action is released.
pub type Queue<T: Owned> {
  submitted: Size,
  actions: Map<Id, Action<T>>,  // Only those that are waiting.
  canceled: Set<Id>,            // Any other id that has been given out was released.
  schedule: Schedule,
  by_subject: Index<Subject>,
}

pub fn Queue.new() -> Queue<T> {
  Queue {
    submitted: 0,
    actions: Map(),
    canceled: Set(),
    schedule: Schedule.new(),
    by_subject: Index.new(),
  }
}

// Returns none for an id that this queue hasn't given out.
pub fn Queue.status(self, id: Id) -> Status? {
  if not 1 <= Int(id) <= @submitted { return none }
  if @actions.has(id) { :waiting } else if @canceled.has(id) { :canceled } else { :released }
}

// Returns an action for as long as it waits.
pub fn Queue.get(self, id: Id) -> read Action<T>? { @actions.get(id) }

// Returns the actions that are waiting, in the order that they were submitted.
pub fn Queue.waiting(self) -> List<Id> { @actions.keys().sorted() }

// Returns the waiting actions that affect a subject, in the order that they were submitted.
pub fn Queue.affecting(self, subject: Str) -> List<Id> { @by_subject.ids(subject) }

// Adds an action, whose period starts now. It can go early only if it has approvers, and all of
// them agree.
pub fn Queue.submit(
  edit self,
  take draft: Draft<T>,
  delay: Duration,
  now: Moment,
  approvers: [Party] = [],
) -> Id fails Refusal {
  prerequisites = @still_waiting(draft.relies_on)
  id = Id(@submitted + 1)
  action = Action.new(id, draft, delay, approvers, now)
  @submitted += 1
  @insert(action, prerequisites)
  id
}

// Edits an action, which restarts its period and clears its approvals. Its objections stay open.
pub fn Queue.revise(edit self, id: Id, take draft: Draft<T>, now: Moment) fails Refusal {
  @check_waiting(id)
  prerequisites = @still_waiting(draft.relies_on)
  @check_no_cycle(id, prerequisites)
  @by_subject.remove_all(@actions[id].draft.subjects, id)
  @by_subject.add_all(draft.subjects, id)
  @actions[id].revise(draft, now)
  @schedule.set_prerequisites(id, prerequisites)
  @schedule.set_time(id, @actions[id].ready_at())
}

// Holds an action back until this party withdraws. Its period keeps running. If the party already
// objects, this replaces their reason.
pub fn Queue.object(edit self, id: Id, party: Str, reason: Str) fails Refusal {
  @check_waiting(id)
  @actions[id].object(party, reason)
  @schedule.set_time(id, @actions[id].ready_at())
}

// Withdraws this party's objection and nobody else's. Returns whether they had one.
pub fn Queue.withdraw_objection(edit self, id: Id, party: Str) -> Bool fails Refusal {
  @check_waiting(id)
  had_objected = @actions[id].withdraw_objection(party)
  @schedule.set_time(id, @actions[id].ready_at())
  had_objected
}

// Records that this party agrees to an early release. Once all the approvers have, the rest of the
// period is waived. Anything else that holds the action back still does.
//
// Pass the revision that the party was shown, so that they can't approve an edit they haven't seen.
pub fn Queue.approve(edit self, id: Id, party: Str, revision: Int, now: Moment) fails Refusal {
  @check_waiting(id)
  @actions[id].approve(party, revision, now)
  @schedule.set_time(id, @actions[id].ready_at())
}

// Says what `cancel` would take if it were called now, or fails as it would.
pub fn Queue.preview_cancel(self, id: Id) -> Preview fails Refusal {
  taken = @taken_with(id)
  var subjects = Set<Subject>()
  for each in taken { subjects.extend(@actions[each].draft.subjects) }
  Preview { actions: taken, subjects: subjects.into_list() }
}

// Cancels an action and all that rely on it, directly or through others, and returns them. It's
// only too late once the action has been released. Canceling again succeeds, and returns nothing.
pub fn Queue.cancel(edit self, id: Id) -> List<Action<T>> fails Refusal {
  var canceled = List<Action<T>>()
  for taken in @taken_with(id) {
    canceled.push(@remove(taken))
    @canceled.add(taken)
  }

  canceled
}

// Says which action goes next and when, if nothing changes. Set a timer by it after each change.
pub fn Queue.upcoming(self) -> Upcoming? { @schedule.first() }

// Releases the upcoming action, if its time has come. From then on it's the caller's to carry out.
pub fn Queue.release_next(edit self, now: Moment) -> Action<T>? {
  Upcoming { id, at } = try @upcoming()
  if now < at { return none }
  @remove(id)
}

// Releases every action that can go now, in the order in which to carry them out.
pub fn Queue.release(edit self, now: Moment) -> List<Action<T>> {
  var released = List<Action<T>>()
  while @release_next(now) is some(action) { released.push(action) }
  released
}

fn Queue.insert(edit self, take action: Action<T>, prerequisites: [Id]) {
  id = action.id
  @schedule.set_prerequisites(id, prerequisites)
  @schedule.set_time(id, action.ready_at())
  @by_subject.add_all(action.draft.subjects, id)
  @actions[id] = action
}

fn Queue.remove(edit self, id: Id) -> Action<T> {
  action = @actions.swap_remove(id) else panic("only a waiting action is scheduled")
  @schedule.remove(id)
  @by_subject.remove_all(action.draft.subjects, id)
  action
}

fn Queue.check_waiting(self, id: Id) fails Refusal {
  status = @status(id) else fail :unknown(id)
  match status {
    :waiting => {}
    :released => fail :too_late(id)
    :canceled => fail :canceled(id)
  }
}

// A waiting action's dependents can't have been released, so it's never too late for just some.
fn Queue.taken_with(self, id: Id) -> List<Id> fails Refusal {
  if @canceled.has(id) { return [] }
  @check_waiting(id)
  @schedule.with_dependents(id)
}

// Checks that a draft may rely on these actions, and returns those that it has to wait for.
fn Queue.still_waiting(self, relies_on: [Id]) -> List<Id> fails Refusal {
  var waiting = List<Id>()
  for id in relies_on {
    status = @status(id) else fail :unknown(id)
    match status {
      :waiting => waiting.push(id)
      :released => {}
      :canceled => fail :canceled(id)
    }
  }

  waiting
}

fn Queue.check_no_cycle(self, id: Id, prerequisites: [Id]) fails Refusal {
  // Only a new link can close a cycle, so most edits need no search.
  if prerequisites.all(other => @schedule.waits_for(id, other)) { return }
  behind = Set.of(@schedule.with_dependents(id))
  if prerequisites.first_where(other => behind.has(other)) is some(other) { fail :circular(other) }
}
