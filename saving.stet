// Saves a queue, since a grace period may outlast the program.

part of grace

import bytes { Bytes }
import json { Json }
import ./checksum as checksums

// All of a queue's state. It can be written as JSON or as bytes if the payload can.
pub data Saved<T: Owned> {
  submitted: Size,
  waiting: List<Action<T>>,  // All that are yet to be released, so the running ones too.
  canceled: List<Id>,
  // How many ids are in neither list, so that a lost one can't pass for released. Earlier versions
  // didn't write this.
  released: Int? = none,
  // How many of the listed actions have had attempts. Earlier versions wrote no attempts, so
  // without this, a running or stalled action that had lost its own would read as never started.
  started: Int = 0,
  // Covers the rest of the queue, but not its payloads. Earlier versions didn't write this.
  checksum: Int? = none,
}

pub Saved<T: Json + Copy + Owned> is Json { omits_defaults = true }
pub Saved<T: Bytes<For> + Copy + Owned> is Bytes

pub fn Queue.save<T: Owned + Copy>(self) -> Saved<T> {
  claim @is_saved_as(result) and result.lists_each_once()
  claim result.released is not none and result.adds_up()
  claim result.checksum is not none and result.matches_checksum()

  ids = @actions.keys().sorted()
  var unreleased = List<Action<T>>()
  for done, id in ids {
    invariant unreleased.size == done
    invariant every i, action in unreleased { identical(@get(ids[i]), some(action)) }

    unreleased.push(known(@actions, id))
  }

  prove every i, id in ids { unreleased[i].id == id }
  prove is_listed_as(@actions, unreleased)
  canceled = @canceled.keys()
  released = @submitted - unreleased.size - canceled.size
  started = count_started(unreleased)
  checksum = checksums.of_queue(@submitted, unreleased, canceled)
  Saved { submitted: @submitted, waiting: unreleased, canceled, released, started, checksum }
}

// A save that has no count of releases can't be checked against one.
fn Saved.adds_up(self) -> Bool {
  (@released is none or @released == @submitted - @waiting.size - @canceled.size)
    and @started == count_started(@waiting)
}

// One that has no checksum is an earlier version's. Or it has lost just that, and is otherwise
// sound.
fn Saved.matches_checksum(self) -> Bool {
  @checksum is none or @checksum == checksums.of_queue(@submitted, @waiting, @canceled)
}

fn count_started<T: Owned>(listed: [Action<T>]) -> Int {
  listed.count(action => action.attempts is not none)
}
