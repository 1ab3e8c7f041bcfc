// One action, and the rules that depend on no other action.

// Names an action in the queue that it was submitted to. Ids rise from 1, and are never reused.
pub type Id = distinct Int

// What an action does.
pub data Draft<T: Owned> { payload: T }

// Why a call was refused. A refused call changes nothing.
pub type Refusal = negative_delay

pub Refusal is Shown {
  fn text(self) -> Text {
    match self {
      :negative_delay => "a delay can't be negative"
    }
  }
}

pub type Action<T: Owned> {
  pub readonly id: Id,
  pub readonly draft: Draft<T>,
  pub readonly delay: Duration,
  pub readonly period_ends: Moment,
}

internal fn Action.new(id: Id, take draft: Draft<T>, delay: Duration, now: Moment) -> Action<T> {
  if delay < 0s { fail Refusal.negative_delay }
  Action { id, draft, delay, period_ends: now + delay }
}
