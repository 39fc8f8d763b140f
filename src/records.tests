import ./vector { Vector, zero }

fn record(sequence: u64) -> Record {
  intervention = Intervention { sequence, asked: Vector { x: 1 }, sent: zero, withheld: 1 }
  Record { time: Moment.epoch(), intervention }
}

// Returns whether the rules allow an edit of a state that has one run, with one record.
fn is_allowed(make_edit: fn(edit State)) -> Bool {
  var before = State { runs: 1 }
  before.add_all([((1, 1), record(1))])
  var after = copy before, tx = saved_state.fake_tx("", Moment.epoch())
  make_edit(edit after)
  saved_state.run_rules(before, after, edit tx)
  tx.broken_rule is none
}

test "the rules allow a new run, a new record and a repeated batch" {
  expect is_allowed(state => { _ = state.count_run() })
  expect is_allowed(state => state.add_all([((1, 1), record(1)), ((1, 2), record(2))]))
}

test "the rules refuse to change or remove a record, or to number runs again" {
  expect not is_allowed(state => state.records.put((1, 1), record(2)))
  expect not is_allowed(state => state.records.remove((1, 1)))
  expect not is_allowed(state => state.records.clear())
  expect not is_allowed(state => { state.runs = 0 })
}
