// The saved record of interventions, from every run of the relay.
import server/rules
import server/saved_state
import server/store
import ./intervention { Intervention }

pub type Softener = relay | handle

// The default is for the records that were saved when only the relay could soften a force.
pub data Record { time: Moment, intervention: Intervention, made_by: Softener = :relay }

// Runs are numbered from 1, and so are the interventions in each.
pub type Key = (Int, Int)

pub type State { runs: Int = 0, records: store.Table<Key, Record, store.OnDisk> = store.Table() }

pub State is store.Tables
pub const database = saved_state.Database<State>.new()

pub State is saved_state.Stored {
  fn rules(before: State, after: State, edit tx: saved_state.Tx) {
    is_record_fixed = after.records.all_old_rows(before.records, _ => false)
    kept_records = tx.keeps_rule("a saved record is never changed or removed", is_record_fixed)
    proved require kept_records

    // If it did, a later run's keys could be those of an earlier one.
    kept_runs = tx.keeps_rule("the count of runs never goes back", after.runs >= before.runs)
    proved require kept_runs
  }
}

// Returns the new run's number.
pub fn begin_run() -> Int {
  database.change(rules.no_caller(), (state, _) => state.count_run())
}

fn State.count_run(edit self) -> Int {
  claim result == @runs and @runs == old @runs + 1

  @runs += 1
  @runs
}

// It's safe to repeat this, as after a failure that may have saved the batch. A key that has a
// record keeps it.
pub fn save(batch: [(Key, Record)]) {
  database.change(rules.no_caller(), (state, _) => state.add_all(batch))
}

fn State.add_all(edit self, batch: [(Key, Record)]) {
  // Every key of the batch has a record afterward, and a new record is one of the batch's.
  claim every (key, _) in batch { @records.row(key) is not none }
  claim every key: Key {
    @records.row(key) == (old @records).row(key)
      or ((old @records).row(key) is none
        and any entry in batch { entry.0 == key and @records.row(key) == entry.1 })
  }

  for (key, record) in batch {
    if not @records.has(key) { @records.put(key, record) }
  }
}

// Returns up to `limit` records that come after a key, in order.
pub fn read_page(after: Key, only_run: Int?, limit: Size) -> List<(Key, Record)> {
  store.read_state(database.state(), state => {
    last_run = only_run else state.runs
    state.records.all().after(after).through(last_run).limit(limit).to_list()
  })
}
