// Laws about several calls, each of which rules out a harm. They're worded from the side of the
// person who'd be hurt, and use none of the terms in rules.stet.

import json
import ./grace { Action, Draft, Id, Queue, Saved }

// Someone who has just pressed Send can undo it for the whole delay, whatever is started or
// released.
pub fn undo_works(
  edit queue: Queue<Int>,
  draft: Draft<Int>,
  delay: Duration,
  now: Moment,
  ticks: [Moment],
) -> Bool {
  require every tick in ticks { tick < now + delay }
  claim result

  id = queue.submit(draft, delay, now) catch _ { return true }
  for tick in ticks {
    invariant queue.get(id) is some(action)
      and action.period_ends == now + delay
      and action.approvers.size == 0
      and not action.is_running()

    _ = queue.start(tick) catch _ {}
    _ = queue.release(tick)
  }

  _ = queue.cancel(id) catch _ { return false }
  true
}

// Nobody can sneak an edit out on the strength of the old period, or of an approval that was given
// for the old version, even one that arrives after the edit.
pub fn edit_cannot_sneak_out(
  edit queue: Queue<Int>,
  id: Id,
  draft: Draft<Int>,
  party: Text,
  edited: Moment,
  now: Moment,
) -> Bool {
  claim result

  seen = copy queue.get(id) else return true
  if now >= edited + seen.delay { return true }
  queue.revise(id, draft, edited) catch _ { return true }
  queue.approve(id, party, seen.revision, edited) catch _ {}
  queue.release(now).all(action => action.id != id)
}

// A purge relies on a backup, through any chain of actions. Once the backup is edited, the purge
// can't go early on approvals that were given before, even if one of them arrives after the edit.
pub fn approval_is_for_one_plan(
  edit queue: Queue<Int>,
  chain: List<Id>,
  draft: Draft<Int>,
  party: Text,
  edited: Moment,
  now: Moment,
) -> Bool {
  proved require chain.size > 1 and every i in 1..chain.size {
    queue.get(chain[i]) is some(action) and action.draft.relies_on.has(chain[i - 1])
  }

  claim result

  backup = chain[0]
  purge = chain[chain.size - 1]
  seen = copy queue.get(purge) else return false
  if now >= seen.period_ends { return true }
  queue.revise(backup, draft, edited) catch _ { return true }
  prove (old queue).is_chain(chain) and chain.has(purge)
  prove queue.has_no_approval_from(old queue, purge)
  queue.approve(purge, party, seen.revision, edited) catch _ {}
  prove queue.get(purge) is some(action) and not action.is_ready(now)
  queue.release(now).all(action => action.id != purge)
}

// However actions were edited to rely on each other, none is stuck for good. Once nobody objects,
// the periods and pauses are over, and none is running or stalled, they all go.
pub fn nothing_is_stuck(edit queue: Queue<Int>, now: Moment) -> Bool {
  proved require every id: Id {
    if queue.get(id) is some(action) {
      action.objections.size == 0
        and action.period_ends <= now
        and (action.pause_ends() else now) <= now
        and not action.is_running()
        and not action.is_stalled()
    }
  }

  claim result

  waiting = queue.waiting()
  prove queue.can_all_go(waiting, now)
  _ = queue.release(now)
  waiting.all(id => queue.status(id) == :released)
}

// A program can always start again from its own save, and finds every action as it left it.
pub fn restart_changes_nothing(queue: Queue<Int>) -> Queue<Int>? {
  claim result is some(restored) and every id: Id {
    restored.status(id) == queue.status(id) and identical(restored.get(id), queue.get(id))
  }

  Queue.restore(queue.save()) catch _ { return none }
}

// An action never reads as released because a save has lost it. A save that lists fewer actions and
// canceled ids than it was written with doesn't load, whichever ones they are.
pub fn loss_is_noticed(queue: Queue<Int>, waiting: List<Action<Int>>, canceled: List<Id>) -> Bool {
  claim result

  saved = queue.save()
  if waiting.size + canceled.size >= saved.waiting.size + saved.canceled.size { return true }
  _ = Queue.restore(Saved { ..saved, waiting, canceled }) catch _ { return true }
  false
}

// None of a save is lost on its way through JSON.
pub proof fn json_loses_nothing(saved: Saved<Int>) {
  claim json.is_copy(json.try_decode<Saved<Int>>(json.encode(saved)), saved)
  claim json.is_copy(some(json.decode_saved<Saved<Int>>(json.encode(saved))), saved)
}

pub type Move =
  | submit(Draft<Int>, Duration, List<Text>)
  | revise(Id, Draft<Int>)
  | object(Id, Text)
  | approve(Id, Text, Int)
  | withdraw(Id, Text)
  | cancel(Id)
  | release_next
  | release
  | restart

// Nothing that other people do gets an action past Ann's objection, and nor does a restart.
pub fn objection_stands(
  edit queue: Queue<Int>,
  id: Id,
  ann: Text,
  moves: [(Move, Moment)],
) -> Bool {
  claim result

  queue.object(id, ann, "no") catch _ { return true }
  for (move, now) in moves {
    invariant queue.status(id) == :canceled
      or (queue.get(id) is some(action) and action.objections.has(ann))

    match move {
      :submit(draft, delay, approvers) => _ = queue.submit(draft, delay, now, approvers) catch _ {}
      :revise(other, draft) => queue.revise(other, draft, now) catch _ {}
      :object(other, party) => queue.object(other, party, "me too") catch _ {}
      :approve(other, party, revision) => queue.approve(other, party, revision, now) catch _ {}
      :withdraw(other, party) => if party != ann {
        _ = queue.withdraw_objection(other, party) catch _ {}
      }
      :cancel(other) => _ = queue.cancel(other) catch _ {}
      :release_next => if queue.release_next(now)?.id == id { return false }
      :release => if queue.release(now).any(action => action.id == id) { return false }
      :restart => queue = Queue.restore(queue.save()) catch _ { return false }
    }
  }

  queue.status(id) != :released
}
