// Moves interventions from the run's backlog to the store.
import logging
import tasks
import ./records
import ./run { Current }

const interval = 100ms

// A reply waits while a batch is copied from the backlog, so each is kept small.
const batch_size = 250

// Runs until it's canceled. What can't be saved stays in the backlog, and is tried again.
pub fn keep_saving() {
  var is_failing = false
  while tasks.sleep(interval) is :woke {
    save_backlog() catch e {
      if not is_failing and not tasks.is_canceled() { logging.error("can't save the record: {e}") }
      is_failing = true
      continue
    }

    if is_failing { logging.info("the record is being saved again") }
    is_failing = false
  }
}

// Saves at least what was waiting when it was called.
pub fn save_backlog() {
  // A record leaves the backlog only once the store has taken it.
  claim before Current.mark_saved(through) {
    last Current.oldest_unsaved(_) returned batch
      and last records.save(saved) returned _
      and saved == batch
      and batch.last()?.0 == through
  }

  // It succeeds only once it has reached the end of the backlog, with no save failing on the way.
  claim if succeeds {
    records.save never failed
      and last Current.oldest_unsaved(limit) returned batch
      and batch.size < limit
      and (batch.size == 0 or (last records.save(saved) returned _ and saved == batch))
  }

  loop {
    batch = Current.oldest_unsaved(batch_size)
    (newest, _) = batch.last() else return
    records.save(batch)
    Current.mark_saved(newest)
    if batch.size < batch_size { return }
  }
}
