// The checksum of all that a save says about its queue, apart from the payloads.
//
// Saves keep it, so it must never change for a queue that can be saved today. That's why it's of
// the values and not of their JSON or bytes, which change as fields are added.

import splitmix
import xxh
import ./action { Action, Draft, Id }
import ./attempts { Attempts }

// It has 52 bits, so that a program which reads JSON's numbers as floats doesn't round it.
internal fn of_queue<T: Owned>(submitted: Size, unreleased: [Action<T>], canceled: [Id]) -> Int {
  parts = [
    of_int(submitted),
    in_any_order(unreleased.map(of_action)),
    in_any_order(canceled.map(of_id)),
  ]
  Int(in_order(parts) >> 12)
}

// The patterns name every field, so that a new one can't be overlooked.
fn of_action<T: Owned>(action: Action<T>) -> u64 {
  Action {
    id,
    draft: Draft { payload: _, subjects, relies_on },
    revision,
    delay,
    approvers,
    period_ends,
    objections,
    approvals,
    approved_at,
    attempts,
    objection_count,
    objection_numbers,
  } = action

  in_order([
    of_id(id),
    in_order(subjects.map(of_text)),
    in_order(relies_on.map(of_id)),
    of_int(revision),
    of_int(delay.micros()),
    in_any_order(approvers.map(of_text)),
    of_moment(period_ends),
    in_any_order(objections.map((party, reason) => in_order([of_text(party), of_text(reason)]))),
    in_any_order(approvals.map(of_text)),
    of_optional(approved_at.map(of_moment)),
    of_optional(attempts.map(of_attempts)),
    of_int(objection_count),
    in_any_order(objection_numbers.map((party, number) => in_order([
      of_text(party),
      of_int(number),
    ]))),
  ])
}

fn of_attempts(attempts: Attempts) -> u64 {
  Attempts { count, latest_began, latest_failure, state } = attempts
  in_order([
    of_int(count),
    of_moment(latest_began),
    of_optional(latest_failure.map(of_text)),
    match state {
      :running => of_text("running")
      :stalled => of_text("stalled")
      :paused(until) => in_order([of_text("paused"), of_moment(until)])
      :resumed => of_text("resumed")
    },
  ])
}

fn of_int(number: Int) -> u64 { u64.wrap(number) }

fn of_id(id: Id) -> u64 { of_int(Int(id)) }

fn of_moment(moment: Moment) -> u64 { of_int(moment.micros()) }

fn of_text(text: Str) -> u64 { xxh.xxh64(text) }

fn of_optional(part: u64?) -> u64 {
  if part is some(held) { in_order([1, held]) } else { 0 }
}

fn in_order(parts: [u64]) -> u64 {
  var hash = of_int(parts.size)
  for part in parts { hash = splitmix.mix(hash +% splitmix.increment) ^ part }
  splitmix.mix(hash +% splitmix.increment)
}

// For parts whose order says nothing about the queue. A database may sort an object's members, for
// one, and the save should still load.
fn in_any_order(parts: [u64]) -> u64 {
  var sum: u64 = 0
  for part in parts { sum = sum +% in_order([part]) }
  sum
}
