import grace { Queue, Saved, Started }

pub type Outcome = done | failed(reason: Text)

// Carries out all that's due. `store` has to fail unless the save is safely written.
pub fn run_due<T: Copy + Owned, E>(
  edit queue: Queue<T>,
  store: fn(Saved<T>) fails E,
  carry_out: fn(T) -> Outcome,
) {
  while queue.start(Clock.now()) is some(Started { id, attempt }) {
    // Save before the work, or a crash could repeat it unnoticed.
    store(queue.save()) catch failure {
      queue.report_failed(id, attempt, "its start couldn't be saved", Clock.now(), 0s)
      fail failure
    }

    action = queue.get(id) else panic("it was just started")
    match carry_out(action.draft.payload) {
      :done => _ = queue.report_done(id, attempt)
      :failed(reason) => {
        pause: Duration? = if attempt < 5 { 1m * attempt } else { none }  // None stalls it.
        queue.report_failed(id, attempt, reason, Clock.now(), pause)
      }
    }

    store(queue.save())
  }
}
