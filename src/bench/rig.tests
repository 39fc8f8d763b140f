// These tests close the loop around the real link, to see whether the accounts stop the shaking.
import /src/link { Link, Settings }

const usual_allowance: u64 = 2_000_000

data Outcome { shake: F64, mean_force: F64, interventions: Int }

// Runs for five seconds, and measures the last.
fn press_wall(delays: Delays, allowance: u64) -> Outcome {
  var relay =
    Link(Settings { motion_percent: 100, force_percent: 100, allowance, stale_after: 500_000 })
  var rig = Rig(delays, request => relay.receive(request, 0, 1)?.reply)
  var readings = List<Reading>(), interventions = 0
  for ms in 0..5000 {
    readings.push(rig.advance(request => {
      answer = try relay.receive(request, u64(1000 * ms), 1)
      if answer.intervention is not none { interventions += 1 }
      answer.reply
    }))
  }

  last = readings.last_items(1000)
  Outcome { shake: shake(last), mean_force: mean_force(last), interventions }
}

test "with no delay, nothing is softened" {
  outcome = press_wall(Delays { handle: 0, arm: 0 }, usual_allowance)
  expect outcome.interventions == 0 and outcome.shake < 1.0
}

test "a delay that would shake the handle doesn't, and the wall is still felt" {
  (handle, arm) = each((0, 5), (0, 20), (0, 50), (0, 100), (2, 20), (5, 20), (10, 10))
  delays = Delays { handle, arm }
  expect press_wall(delays, u64.max_value()).shake > 10.0

  // At rest against the wall, the hand would feel 1.65 N. Softening lets it sink in a little,
  // which relaxes its push, but it should keep four fifths of that.
  outcome = press_wall(delays, usual_allowance)
  expect outcome.shake < 1.0 and -1.7 < outcome.mean_force < -1.32
}
