// The saved record of interventions, from every run of the relay.
import server/rules
import server/saved_state
import server/store
import ./intervention { Intervention }

pub data Record { time: Moment, intervention: Intervention }

// Runs are numbered from 1, and so are the interventions in each.
pub type Key = (Int, Int)

pub type State { runs: Int = 0, records: store.Table<Key, Record, store.OnDisk> = store.Table() }

pub State is store.Tables
pub const database = saved_state.Database<State>.new()

pub State is saved_state.Stored {
  fn rules(_before: State, _after: State, edit _tx: saved_state.Tx) {}
}

// Returns the new run's number.
pub fn begin_run() -> Int {
  database.change(rules.no_caller(), (state, _) => {
    state.runs += 1
    state.runs
  })
}

// It's safe to repeat this, as after a failure that may have saved the batch.
pub fn save(batch: [(Key, Record)]) {
  database.change(rules.no_caller(), (state, _) => {
    for (key, record) in batch { state.records.put(key, record) }
  })
}

// Returns up to `limit` records that come after a key, in order.
pub fn read_page(after: Key, only_run: Int?, limit: Size) -> List<(Key, Record)> {
  store.read_state(database.state(), state => {
    last_run = only_run else state.runs
    state.records.all().after(after).through(last_run).limit(limit).to_list()
  })
}
