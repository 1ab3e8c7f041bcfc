// Saves a queue and restores it, since a grace period may outlast the program.

part of grace

import bytes { Bytes }
import graph
import json { Json }

// All of a queue's state. It can be written as JSON or as bytes if the payload can.
pub data Saved<T: Owned> { submitted: Size, waiting: List<Action<T>>, canceled: List<Id> }

pub Saved<T: Json + Owned> is Json
pub Saved<T: Bytes<For> + Owned> is Bytes

// No queue could have saved this, because of what it says about this action.
pub data Damaged { id: Id }

pub Damaged is Shown {
  fn text(self) -> Text { "the saved queue is damaged at action {Int(@id)}" }
}

pub fn Queue.save<T: Owned + Copy>(self) -> Saved<T> {
  Saved {
    submitted: @submitted,
    waiting: @waiting().map(id => @actions[id]),
    canceled: @canceled.keys(),
  }
}

pub fn Queue.restore<T: Owned + Copy>(saved: Saved<T>) -> Queue<T> fails Damaged {
  var queue = Queue { ..Queue<T>.new(), submitted: saved.submitted }

  // An id counts as released until it's restored, so any other status means a repeat or a stray.
  for id in saved.canceled {
    if queue.status(id) != :released { fail Damaged { id } }
    queue.canceled.add(id)
  }

  for action in in_dependency_order(saved.waiting) {
    if queue.status(action.id) != :released { fail Damaged { id: action.id } }
    prerequisites = queue.still_waiting(action.draft.relies_on) catch _ {
      fail Damaged { id: action.id }
    }

    queue.insert(action, prerequisites)
  }

  queue
}

// Puts each action after those that it relies on.
fn in_dependency_order<T: Owned + Copy>(waiting: [Action<T>]) -> List<Action<T>> fails Damaged {
  var positions = Map<Id, Int>()
  for position, action in waiting {
    if positions.put(action.id, position) is not none { fail Damaged { id: action.id } }
  }

  links = graph.Graph.of_lists(
    waiting.map(action => action.draft.relies_on.filter_map(id => positions.get(id)))
  )
  order = links.reverse_toposort() catch cycle { fail Damaged { id: waiting[cycle.nodes[0]].id } }
  order.map(position => waiting[position])
}
