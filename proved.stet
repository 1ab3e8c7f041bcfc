// Laws about several calls, each of which rules out a harm. They're worded from the side of the
// person who'd be hurt, and use none of the terms in rules.stet.

import json
import ./grace { Action, Draft, Id, Queue, Saved, Started }

// Someone who has just pressed Send can undo it for the whole delay, whatever is started or
// released.
pub fn undo_works(
  edit queue: Queue<Int>,
  draft: Draft<Int>,
  delay: Duration,
  now: Moment,
  ticks: [Moment],
) -> Bool {
  require every tick in ticks { tick < now + delay }
  claim result

  id = queue.submit(draft, delay, now) catch _ { return true }
  for tick in ticks {
    invariant queue.get(id) is some(action)
      and action.period_ends == now + delay
      and action.approvers.size == 0
      and not action.is_running()

    _ = queue.start(tick) catch _ {}
    _ = queue.release(tick)
  }

  _ = queue.cancel(id) catch _ { return false }
  true
}

// Nobody can sneak an edit out on the strength of the old period, or of an approval that was given
// for the old version, even one that arrives after the edit.
pub fn edit_cannot_sneak_out(
  edit queue: Queue<Int>,
  id: Id,
  draft: Draft<Int>,
  may_drop: Bool,
  party: Text,
  edited: Moment,
  now: Moment,
) -> Bool {
  claim result

  seen = copy queue.get(id) else return true
  if now >= edited + seen.delay { return true }
  queue.revise(id, draft, edited, may_drop) catch _ { return true }
  queue.approve(id, party, seen.revision, edited) catch _ {}
  queue.release(now).all(action => action.id != id)
}

// A purge relies on a backup, through any chain of actions. Once the backup is edited, the purge
// can't go early on approvals that were given before, even if one of them arrives after the edit.
pub fn approval_is_for_one_plan(
  edit queue: Queue<Int>,
  chain: List<Id>,
  draft: Draft<Int>,
  may_drop: Bool,
  party: Text,
  edited: Moment,
  now: Moment,
) -> Bool {
  proved require chain.size > 1 and every i in 1..chain.size {
    queue.get(chain[i]) is some(action) and action.draft.relies_on.has(chain[i - 1])
  }

  claim result

  backup = chain[0]
  purge = chain[chain.size - 1]
  seen = copy queue.get(purge) else return false
  if now >= seen.period_ends { return true }
  queue.revise(backup, draft, edited, may_drop) catch _ { return true }
  prove (old queue).is_chain(chain) and chain.has(purge)
  prove queue.has_no_approval_from(old queue, purge)
  queue.approve(purge, party, seen.revision, edited) catch _ {}
  prove queue.get(purge) is some(action) and not action.is_ready(now)
  queue.release(now).all(action => action.id != purge)
}

// Someone who rewords a purge doesn't send it ahead of its backup, or hide it from those who look
// under its disk, whatever they leave out of the draft.
pub fn edit_cannot_cut_loose(
  edit queue: Queue<Int>,
  purge: Id,
  backup: Id,
  disk: Text,
  draft: Draft<Int>,
  now: Moment,
) -> Bool {
  claim result

  seen = copy queue.get(purge) else return true
  queue.revise(purge, draft, now) catch _ {}
  if seen.draft.subjects.has(disk) and not queue.affecting(disk).has(purge) { return false }
  _ = queue.release(now + seen.delay)
  not seen.draft.relies_on.has(backup)
    or queue.status(backup) == :released
    or queue.status(purge) != :released
}

// However actions were edited to rely on each other, none is stuck for good. Once nobody objects,
// the periods and pauses are over, and none is running or stalled, they all go.
pub fn nothing_is_stuck(edit queue: Queue<Int>, now: Moment) -> Bool {
  proved require every id: Id {
    if queue.get(id) is some(action) {
      action.objections.size == 0
        and action.period_ends <= now
        and (action.pause_ends() else now) <= now
        and not action.is_running()
        and not action.is_stalled()
    }
  }

  claim result

  waiting = queue.waiting()
  prove queue.can_all_go(waiting, now)
  _ = queue.release(now)
  waiting.all(id => queue.status(id) == :released)
}

// A program can always start again from its own save, and finds every action as it left it.
pub fn restart_changes_nothing(queue: Queue<Int>) -> Queue<Int>? {
  claim result is some(restored) and every id: Id {
    restored.status(id) == queue.status(id) and identical(restored.get(id), queue.get(id))
  }

  Queue.restore(queue.save()) catch _ { return none }
}

// An action never reads as released because a save has lost it. A save that lists fewer actions and
// canceled ids than it was written with doesn't load, whichever ones they are.
pub fn loss_is_noticed(queue: Queue<Int>, waiting: List<Action<Int>>, canceled: List<Id>) -> Bool {
  claim result

  saved = queue.save()
  if waiting.size + canceled.size >= saved.waiting.size + saved.canceled.size { return true }
  _ = Queue.restore(Saved { ..saved, waiting, canceled }) catch _ { return true }
  false
}

// Nor does a running or stalled action read as never started. A save doesn't load if one of its
// actions has been swapped for one that's lost its attempts.
pub fn lost_attempts_are_noticed(queue: Queue<Int>, index: Int, bare: Action<Int>) -> Bool {
  claim result

  var saved = queue.save()
  if saved.waiting.get(index)?.attempts is none or bare.attempts is not none { return true }
  saved.waiting[index] = bare
  _ = Queue.restore(saved) catch _ { return true }
  false
}

// None of a save is lost on its way through JSON.
pub proof fn json_loses_nothing(saved: Saved<Int>) {
  claim json.is_copy(json.try_decode<Saved<Int>>(json.encode(saved)), saved)
  claim json.is_copy(some(json.decode_saved<Saved<Int>>(json.encode(saved))), saved)
}

pub type Move =
  | submit(Draft<Int>, Duration, List<Text>)
  | submit_replacing(Draft<Int>, Duration, List<Text>)
  | revise(Id, Draft<Int>, may_drop: Bool)
  | object(Id, Text)
  | approve(Id, Text, Int)
  | withdraw(Id, Text, Int)
  | cancel(Id)
  | release_next
  | release
  | start
  | report_done(Id, Int)
  | report_failed(Id, Int, Duration?)
  | resume(Id)
  | restart

fn Move.is_withdrawal_of(self, id: Id, party: Text, number: Int) -> Bool {
  self is :withdraw(other, who, named) and other == id and who == party and named == number
}

fn Move.is_failure_of(self, id: Id, attempt: Int) -> Bool {
  self is :report_failed(other, number, _) and other == id and number == attempt
}

// Makes a move, and returns whether it started this action or gave it in a release. A refusal is
// ignored, so this only fails if a restart does.
fn hands_out(edit queue: Queue<Int>, move: Move, now: Moment, id: Id) -> Bool {
  claim succeeds
  claim if succeeds and result {
    (old queue).status(id) == :waiting
      and (old queue).get(id) is some(was)
      and was.objections.size == 0
  }

  claim if (old queue).status(id) is :released | :canceled {
    queue.status(id) == (old queue).status(id)
  }

  claim every party: Text {
    if (old queue).get(id) is some(was)
        and was.objection_number(party) is some(number)
        and not move.is_withdrawal_of(id, party, number) {
      queue.status(id) == :canceled
        or (queue.get(id) is some(action) and action.objections.has(party))
    }
  }

  claim if (old queue).get(id) is some(was) and queue.get(id) is some(action) {
    action.objection_count >= was.objection_count
  }

  claim if (old queue).get(id) is some(was)
      and was.is_running()
      and not move.is_failure_of(id, was.attempt_count()) {
    queue.status(id) == :released or identical(queue.get(id), some(was))
  }

  match move {
    :submit(draft, delay, approvers) => _ = queue.submit(draft, delay, now, approvers) catch _ {}
    :submit_replacing(draft, delay, approvers) => {
      _ = queue.submit_replacing(draft, delay, now, approvers) catch _ {}
    }
    :revise(other, draft, may_drop) => queue.revise(other, draft, now, may_drop) catch _ {}
    :object(other, party) => _ = queue.object(other, party, "me too") catch _ {}
    :approve(other, party, revision) => queue.approve(other, party, revision, now) catch _ {}
    :withdraw(other, party, number) => _ = queue.withdraw_objection(other, party, number) catch _ {}
    :cancel(other) => _ = queue.cancel(other) catch _ {}
    :release_next => return queue.release_next(now)?.id == id
    :release => return queue.release(now).any(action => action.id == id)
    :start => return (queue.start(now) catch _ { none })?.id == id
    :report_done(other, attempt) => _ = queue.report_done(other, attempt) catch _ {}
    :report_failed(other, attempt, pause) => {
      queue.report_failed(other, attempt, "busy", now, pause) catch _ {}
    }
    :resume(other) => queue.resume(other) catch _ {}
    :restart => queue = Queue.restore(queue.save())
  }

  false
}

// Nothing that other people do gets an action past Ann's objection, and nor does a restart.
pub fn objection_stands(
  edit queue: Queue<Int>,
  id: Id,
  ann: Text,
  moves: [(Move, Moment)],
) -> Bool {
  claim result

  _ = queue.object(id, ann, "no") catch _ { return true }
  for (move, now) in moves {
    invariant queue.status(id) == :canceled
      or (queue.get(id) is some(action) and action.objections.has(ann))

    if move is :withdraw(_, party, _) and party == ann { continue }
    was_handed_out = hands_out(edit queue, move, now, id) catch _ { return false }
    if was_handed_out { return false }
  }

  queue.status(id) != :released
}

// Bo's withdrawal may arrive late, or twice. Whatever has happened meanwhile, it doesn't lift an
// objection that he has made since.
pub fn late_withdrawal_lifts_nothing(
  edit queue: Queue<Int>,
  id: Id,
  bo: Text,
  moves: [(Move, Moment)],
) -> Bool {
  claim result

  first = queue.object(id, bo, "wait") catch _ { return true }
  for (move, now) in moves {
    invariant queue.status(id) is :released | :canceled
      or (queue.get(id) is some(action) and action.objection_count >= first)

    _ = hands_out(edit queue, move, now, id) catch _ { return false }
  }

  _ = queue.object(id, bo, "never") catch _ { return true }
  _ = queue.withdraw_objection(id, bo, first) catch _ {}
  queue.get(id) is some(action) and action.objections.has(bo)
}

// While a worker is sending a mail, and once it has, nobody else is told to send it, and nobody is
// told that it was undone. That lasts through anything but a report that this very attempt failed.
pub fn sent_once_and_never_undone(
  edit queue: Queue<Int>,
  began: Moment,
  moves: [(Move, Moment)],
) -> Bool {
  claim result

  Started { id, attempt } = (queue.start(began) catch _ { none }) else return true
  for (move, now) in moves {
    invariant queue.status(id) == :released
      or (queue.status(id) == :running and queue.get(id)?.attempt_count() == attempt)

    if move.is_failure_of(id, attempt) { continue }
    was_handed_out = hands_out(edit queue, move, now, id) catch _ { return false }
    if was_handed_out { return false }
  }

  queue.status(id) != :canceled
}

// A purge doesn't go while its backup is running, however long that takes, nor once it has failed.
pub fn purge_waits_for_backup(
  edit queue: Queue<Int>,
  purge: Id,
  began: Moment,
  pause: Duration?,
  now: Moment,
) -> Bool {
  claim result

  backup = (queue.start(began) catch _ { none }) else return true
  if not (queue.get(purge) is some(action) and action.draft.relies_on.has(backup.id)) {
    return true
  }

  _ = queue.release(now)
  if queue.status(purge) != :waiting { return false }
  queue.report_failed(backup.id, backup.attempt, "disk full", now, pause) catch _ {}
  _ = queue.start(now) catch _ {}
  queue.status(purge) == :waiting
}

// A failure never costs an action its chance. Once it's resumed, it can go as it could before.
pub fn failure_can_be_retried(
  edit queue: Queue<Int>,
  began: Moment,
  failed: Moment,
  pause: Duration?,
) -> Bool {
  require (pause else 0s) >= 0s
  claim result

  Started { id, attempt } = (queue.start(began) catch _ { none }) else return true
  queue.report_failed(id, attempt, "busy", failed, pause) catch _ { return false }
  queue.resume(id) catch _ { return false }
  prove queue.can_all_go([id], began)
  _ = queue.release(began)
  queue.status(id) == :released
}

// Once someone is told that their correction is in, no older change to that setting can overwrite
// it, whatever anyone does next. That includes one that a worker had already begun.
pub fn stale_change_never_lands(
  edit queue: Queue<Int>,
  stale: Id,
  setting: Text,
  correction: Draft<Int>,
  delay: Duration,
  corrected: Moment,
  moves: [(Move, Moment)],
) -> Bool {
  claim result

  if not (queue.affecting(setting).has(stale) and correction.subjects.has(setting)) { return true }
  _ = queue.submit_replacing(correction, delay, corrected) catch _ { return true }
  for (move, now) in moves {
    invariant queue.status(stale) == :canceled

    was_handed_out = hands_out(edit queue, move, now, stale) catch _ { return false }
    if was_handed_out { return false }
  }

  queue.status(stale) == :canceled
}

// A draft that a plain submit refuses can't get in by replacing, and its sender is told the same.
pub fn replacing_is_no_way_around(
  edit queue: Queue<Int>,
  draft: Draft<Int>,
  delay: Duration,
  now: Moment,
  approvers: [Text],
) -> Bool {
  claim result

  _ = queue.submit(draft, delay, now, approvers) catch plain {
    _ = queue.submit_replacing(draft, delay, now, approvers) catch replacing {
      return replacing == plain
    }

    return false
  }

  true
}
