import grace { Queue, Saved, Started }

pub type BatchSize = Int where it >= 1
pub type Outcome = done | failed(reason: Text)

// Carries out all that's due. `store` has to fail unless the save is safely written.
pub fn run_due<T: Copy + Owned, E>(
  edit queue: Queue<T>,
  batch_size: BatchSize,
  store: fn(Saved<T>) fails E,
  carry_out: fn(T) -> Outcome,
) {
  loop {
    batch = start_batch(edit queue, batch_size)
    if batch.is_empty() { return }

    // Save before the work, or a crash could repeat it unnoticed.
    store(queue.save()) catch failure {
      for Started { id, attempt } in batch {
        queue.report_failed(id, attempt, "its start couldn't be saved", Clock.now(), 0s)
      }

      fail failure
    }

    for Started { id, attempt } in batch {
      action = queue.get(id) else panic("it was just started")
      match carry_out(action.draft.payload) {
        :done => _ = queue.report_done(id, attempt)
        :failed(reason) => {
          pause: Duration? = if attempt < 5 { 1m * attempt } else { none }  // None stalls it.
          queue.report_failed(id, attempt, reason, Clock.now(), pause)
        }
      }
    }

    store(queue.save())
  }
}

fn start_batch<T: Owned>(edit queue: Queue<T>, size: BatchSize) -> List<Started> {
  var batch = List<Started>()
  while batch.size < size {
    next = queue.start(Clock.now()) catch refusal {
      // Failing now would strand those that have started. The next batch meets this refusal again.
      if batch.is_empty() { fail refusal }
      break
    }

    batch.push(next else break)
  }

  batch
}
