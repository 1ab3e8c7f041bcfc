// What an action remembers of the attempts to carry it out.

import bytes { Bytes }
import json { Json }

// No field has a default, so a save that has lost one can't be read.
pub type Attempts {
  pub readonly count: Size,  // This is also the latest attempt's number.
  pub readonly latest_began: Moment,
}
  claim @count >= 1, "must count from 1"

pub Attempts is Json, Bytes

internal fn Attempts.first(now: Moment) -> Attempts { Attempts { count: 1, latest_began: now } }
