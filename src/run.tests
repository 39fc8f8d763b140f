import net
import ./protocol { Grip, Kind, Report, Sample, Totals }
import ./vector { Vector }

const home = net.fake_sender([127, 0, 0, 1], 1)

test "a full backlog leaves a counted gap in the record, and forces are still softened" {
  settings = link.Settings {
    motion_percent: 100,
    force_percent: 100,
    allowance: 0,
    reserve: 0,
    debt_limit: 0,
    stale_after: 9,
  }

  (now, time) = (Clock.monotonic(), Clock.now())
  var run = Run(7, now, settings, max_backlog: 2)
  sample = Sample { ticket: 1, sequence: 1, echo: 0, position: vector.zero, force: vector.zero }
  for request in [
    Request.hello(:arm, 1),
    :hello(:handle, 1),
    :arm(Sample { ..sample, force: Vector { x: 5 } }),
    :handle(sample, 1, none),
  ] {
    _ = run.receive(request, home, now, time, 1)
  }

  for sequence in 2..=5 {
    if sequence == 5 { run.mark_saved((7, 1)) }
    moved = Sample { ..sample, sequence: u64(sequence), position: Vector { x: i32(sequence) } }
    expect run.receive(:handle(moved, 1, none), home, now, time, 1)
      is some(:force(_, _, :softened, none))
  }

  expect run.oldest_unsaved(9).map(((key, _)) => key) == [(7, 2), (7, 4)]
  expect run.unrecorded == 1
}

type Small = Int where -9 <= it <= 9
type Quarters = Int where 0 <= it <= 4
type Copies = Int where 0 <= it <= 2
type FewGrips = Grip where it <= 2

// The handle applies some quarters of the last force that it was sent. Its sample arrives that many
// times.
data Beat { arm_force: Small, step: Small, applied: Quarters, grip: FewGrips, copies: Copies }

// The model lists each force once, with the part that got through. A plain handle's is settled by
// the relay's reply, and a budgeting one's by its own report, unless a cut-out keeps it from there.
test "whichever handles come and go, the feel that's lost counts each force once" (
  visits: List<(Bool, List<Beat>)>,
) {
  settings = link.Settings {
    motion_percent: 100,
    force_percent: 100,
    allowance: 10,
    reserve: 5,
    debt_limit: 3,
    stale_after: 9,
  }

  (started, time) = (Clock.monotonic(), Clock.now())
  var run = Run(1, started, settings), forces = List<(Int, Int)>()
  for number, (is_budgeting, beats) in visits {
    (now, echo, ticket) = (started + 1ms * number, u64(1000 * number), u64(number))
    for kind in [Kind.arm, if is_budgeting { :budgeting_handle } else { :handle }] {
      _ = run.receive(:hello(kind, 1), home, now, time, ticket)
    }

    var hand = vector.zero, asked = vector.zero, totals = Totals {}
    for i, beat in beats {
      pushed = Vector { x: i32(beat.arm_force) }
      arm = Sample { ticket, sequence: u64(i + 1), echo, position: vector.zero, force: pushed }
      _ = run.receive(:arm(arm), home, now, time, 0)

      applied = Vector { x: i32(beat.applied * asked.x / 4) }
      hand.x += i32(beat.step)
      totals.taken += u64(max(beat.step * applied.x, 0))
      if applied != asked { totals.softened += 1 }
      report = if is_budgeting { Report { asked, totals } } else { none }
      request = Request.handle(Sample { ..arm, position: hand, force: applied }, beat.grip, report)
      for _ in 0..beat.copies {
        some(:force(_, sent, feel, _)) = run.receive(request, home, now, time, 0) else continue
        if is_budgeting { forces.push((asked.x, applied.x)) }
        if feel is :cut_out or (not is_budgeting and feel is not :disengaged) {
          forces.push((pushed.x, sent.x))
        }

        asked = sent
      }
    }

    total = forces.sum(((whole, _)) => whole.abs())
    lost = forces.sum(((whole, felt)) => (whole - felt).abs())
    percent = if lost == 0 { 0.0 } else { 100.0 * F64(lost) / F64(total) }
    expect run.status().lines().has("feel_lost_percent {percent.to_fixed(2)}")
  }
}
