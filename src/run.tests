import net
import ./protocol { Sample }
import ./vector { Vector }

const home = net.fake_sender([127, 0, 0, 1], 1)

test "a full backlog leaves a counted gap in the record, and forces are still softened" {
  settings = link.Settings {
    motion_percent: 100,
    force_percent: 100,
    allowance: 0,
    reserve: 0,
    debt_limit: 0,
    stale_after: 9,
  }

  (now, time) = (Clock.monotonic(), Clock.now())
  var run = Run(7, now, settings, max_backlog: 2)
  sample = Sample { ticket: 1, sequence: 1, echo: 0, position: vector.zero, force: vector.zero }
  for request in [
    Request.hello(:arm, 1),
    :hello(:handle, 1),
    :arm(Sample { ..sample, force: Vector { x: 5 } }),
    :handle(sample, 1, none),
  ] {
    _ = run.receive(request, home, now, time, 1)
  }

  for sequence in 2..=5 {
    if sequence == 5 { run.mark_saved((7, 1)) }
    moved = Sample { ..sample, sequence: u64(sequence), position: Vector { x: i32(sequence) } }
    expect run.receive(:handle(moved, 1, none), home, now, time, 1)
      is some(:force(_, _, :softened, none))
  }

  expect run.oldest_unsaved(9).map(((key, _)) => key) == [(7, 2), (7, 4)]
  expect run.unrecorded == 1
}
