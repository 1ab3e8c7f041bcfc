// What an action remembers of the attempts to carry it out.

import bytes { Bytes }
import json { Json }

// Where the latest attempt has left the action. In all but the first of these, it failed.
pub type AttemptState = running | stalled | paused(until: Moment) | resumed

// No field has a default, so a save that has lost one can't be read.
pub type Attempts {
  pub readonly count: Size,  // This is also the latest attempt's number.
  pub readonly latest_began: Moment,
  pub readonly latest_failure: Text?,  // Its reason.
  pub readonly state: AttemptState,
}
  claim @count >= 1
  claim (@latest_failure is none) == (@count == 1 and @state is :running)

pub Attempts is Json, Bytes

internal fn Attempts.first(now: Moment) -> Attempts {
  Attempts { count: 1, latest_began: now, latest_failure: none, state: :running }
}

internal fn Attempts.start_next(edit self, now: Moment) {
  proved require @count < Size.largest() and @state is not :running

  @count += 1
  @latest_began = now
  @state = :running
}

internal fn Attempts.record_failure(edit self, reason: Str, pause_ends: Moment?) {
  @latest_failure = reason
  @state = if pause_ends is some(until) { :paused(until) } else { :stalled }
}

internal fn Attempts.resume(edit self) {
  if @state is :stalled | :paused(_) { @state = :resumed }
}
