// These tests close the loop around the real link, to see whether the accounts stop the shaking.
import random
import /src/link { Link, Settings }
import /src/protocol { Stamp }
import /src/vector { Percent }
import ./helpers { defaults, home }

data Outcome { shake: F64, mean_force: F64, wall_force: F64, interventions: Int, cut_outs: Int }

data Scales { motion: Percent = 100, force: Percent = 100 }

// Of each hundred packets, in each direction, how many are lost, held back and repeated.
data Faults { lost: Int = 0, late: Int = 0, repeated: Int = 0, seed: u64 = 0 }

// One direction of a device's line. A packet that's held arrives in place of a later one.
type Lane<T> { held: T? = none }

fn Lane.carry<T: Copy + Owned>(edit self, packet: T, faults: Faults, edit dice: random.Rng) -> T? {
  roll = dice.below(100)
  if roll < faults.lost { return none }
  if roll < faults.lost + faults.late { return replace(edit @held, packet) }
  if roll < faults.lost + faults.late + faults.repeated { @held = packet }
  packet
}

type Line { requests: Lane<Request> = Lane {}, replies: Lane<Reply> = Lane {} }

// Presses the wall for five seconds, and measures the last.
fn measure_press(
  delays: Delays,
  allowance: u64,
  scales: Scales = Scales {},
  faults: Faults = Faults {},
  kind: Kind = :handle,
) -> Outcome {
  var relay = Link(Settings {
    ..defaults,
    motion_percent: scales.motion,
    force_percent: scales.force,
    allowance,
  })

  var handle_line = Line {}, arm_line = Line {}, dice = random.new(faults.seed)
  var rig = Rig(kind, delays, request => relay.receive(request, home, 0, 1)?.reply)
  var readings = List<Reading>(), wall_forces = List<F64>(), interventions = 0
  for ms in 0..5000 {
    readings.push(rig.advance(request => {
      edit line = if request is :arm(_) { arm_line } else { handle_line }
      arrived = try line.requests.carry(request, faults, edit dice)
      answer = try relay.receive(arrived, home, u64(1000 * ms), 1)
      interventions += [answer.by_handle, answer.by_relay].count(made => made is not none)
      line.replies.carry(answer.reply, faults, edit dice)
    }))

    wall_forces.push(rig.wall_force())
  }

  last = readings.last_items(1000)
  Outcome {
    shake: shake(last),
    mean_force: mean_force(last),
    wall_force: wall_forces.last_items(1000).sum() / 1000.0,
    interventions,
    cut_outs: relay.cut_outs,
  }
}

test "with no delay, nothing is softened" {
  outcome = measure_press(Delays { handle: 0, arm: 0 }, defaults.allowance)
  expect outcome.interventions == 0 and outcome.shake < 1.0
}

test "a delay that would shake the handle doesn't, and the wall is still felt" {
  (handle, arm) = each((0, 5), (0, 20), (0, 50), (0, 100), (2, 20), (5, 20), (10, 10))
  delays = Delays { handle, arm }
  expect measure_press(delays, u64.max_value()).shake > 10.0

  // At rest against the wall, the hand would feel 1.65 N. Softening lets it sink in a little,
  // which relaxes its push, but it should keep four fifths of that.
  outcome = measure_press(delays, defaults.allowance)
  expect outcome.shake < 1.0 and -1.7 < outcome.mean_force < -1.32
}

test "a handle that's too far away to be steadied doesn't run away" {
  outcome = measure_press(Delays { handle: 30, arm: 20 }, defaults.allowance)
  expect outcome.shake < 2.0 and outcome.cut_outs == 1
}

test "a handle that can be steadied isn't cut out" {
  delays = each(Delays { handle: 10, arm: 20 }, Delays { handle: 0, arm: 100 })
  expect measure_press(delays, defaults.allowance).cut_outs == 0
}

test "a budgeting handle is steady far from the relay, and still feels the wall" {
  (handle, arm) = each((30, 20), (50, 50), (100, 20))
  outcome = measure_press(Delays { handle, arm }, defaults.allowance, kind: :budgeting_handle)
  expect outcome.cut_outs == 0 and outcome.interventions > 0
  expect outcome.shake < 1.0 and -1.7 < outcome.mean_force < -1.3
}

test "a budgeting handle is steady when packets are lost, reordered and repeated" {
  (lost, late, repeated) = each((20, 0, 0), (0, 20, 0), (10, 10, 10))
  faults = Faults { lost, late, repeated, seed: u64(each(0..3)) }
  delays = Delays { handle: each(30, 100), arm: 20 }
  outcome = measure_press(delays, defaults.allowance, faults: faults, kind: :budgeting_handle)
  expect outcome.cut_outs == 0
  outcome.expect_steady_at(Scales {})
}

// The force on a hand at rest, if nothing were softened. The servo and the wall are springs in
// series.
fn resting_force(scales: Scales) -> F64 {
  motion = F64(scales.motion) / 100.0
  stiffness = F64(scales.force) / 100.0 / (1.0 / servo_stiffness + 1.0 / wall_stiffness)
  -stiffness * (motion * reach - wall) / (1.0 + stiffness * motion / hand_stiffness)
}

fn Outcome.expect_steady_at(self, scales: Scales) {
  expect @shake < 1.0
  expect 0.8 < @mean_force / resting_force(scales) < 1.03
}

test "scaling alone isn't mistaken for making energy" {
  scales = each(
    Scales { motion: 50, force: 200 },
    Scales { motion: 200, force: 50 },
    Scales { motion: 1000, force: 10 },
    Scales { motion: 50 },
    Scales { force: 25 },
  )
  outcome = measure_press(Delays { handle: 0, arm: 0 }, defaults.allowance, scales)
  expect outcome.interventions == 0
  outcome.expect_steady_at(scales)
}

test "the shaking stops at other scales too" {
  (motion, force) =
    each((50, 200), (200, 50), (1000, 10), (50, 100), (200, 100), (100, 25), (100, 300))
  scales = Scales { motion: Percent(motion), force: Percent(force) }
  delays = Delays { handle: 0, arm: each(20, 50) }
  expect measure_press(delays, u64.max_value(), scales).shake > 10.0
  measure_press(delays, defaults.allowance, scales).expect_steady_at(scales)
}

test "the shaking stops when packets are lost, reordered and repeated" {
  (lost, late, repeated) = each((20, 0, 0), (0, 20, 0), (10, 10, 10))
  faults = Faults { lost, late, repeated, seed: u64(each(0..3)) }
  (handle, arm) = each((0, 20), (0, 100), (5, 20))
  delays = Delays { handle, arm }
  scales = each(Scales {}, Scales { motion: 200, force: 50 })
  expect measure_press(delays, u64.max_value(), scales, faults).shake > 10.0
  measure_press(delays, defaults.allowance, scales, faults).expect_steady_at(scales)
}

test "a client ignores a reply that was overtaken, or is for another ticket" {
  var client = Client { role: :handle, ticket: 7, time: 0, grip: 1, delay: 0 }
  for (ticket, sequence, expected) in [
    (7, 2, true),
    (7, 1, false),
    (7, 2, false),
    (8, 4, false),
    (7, 3, true),
  ] {
    stamp = Stamp { ticket: u64(ticket), sequence: u64(sequence), time: 0 }
    felt = client.report(0.0, 0.0, _ => Reply.force(stamp, Vector { x: 5 }, :unchanged, none))
    expect (felt is not none) == expected
  }
}

// ## The limits that README.md gives

type Sensor = steps(micrometers: F64) | each_twice | noisy(deviation: F64)

// Runs until the grip is cut out, or for 40 seconds. Returns how many that took, and the shake in
// the last.
fn hold_wall(sensor: Sensor) -> (F64, F64) {
  var relay = Link(defaults), dice = random.new(0), measured = 0.0, readings = List<Reading>()
  var rig = Rig(
    :handle,
    Delays { handle: 0, arm: 20 },
    request => relay.receive(request, home, 0, 1)?.reply,
  )
  while readings.size < 40_000 and not rig.is_cut_out() {
    now = u64(1000 * readings.size)
    readings.push(rig.advance(request => {
      :handle(sample, grip, _) = request else return relay.receive(request, home, now, 1)?.reply
      x = F64(sample.position.x)
      measured = match sensor {
        :steps(size) => (x / size).round() * size
        :each_twice => if sample.sequence % 2 == 1 { x } else { measured }
        :noisy(deviation) => x + deviation * dice.normal()
      }

      sensed = Sample { ..sample, position: along_x(measured) }
      relay.receive(:handle(sensed, grip, none), home, now, 1)?.reply
    }))
  }

  (F64(readings.size) / 1e3, shake(readings.last_items(1000)))
}

test "a sensor with 20 micrometer steps is steady, and one with 55 shakes until it's cut out" {
  (fine_seconds, fine_shake) = hold_wall(:steps(20.0))
  expect fine_seconds == 40.0 and fine_shake < 0.1

  (seconds, millimeters) = hold_wall(:steps(55.0))
  expect seconds.round() == 17.0 and millimeters.round() == 4.0
}

test "a handle that sends each position twice is cut out in its first second" {
  expect hold_wall(:each_twice).0 < 1.0
}

test "10 micrometers of noise cut a steady grip out in about half a minute" {
  (seconds, millimeters) = hold_wall(:noisy(10.0))
  expect 32.0 < seconds < 35.0 and millimeters < 1.0
}

test "a budgeting handle that's 100 ms away feels 1.5 N of the wall's 2.3" {
  outcome =
    measure_press(Delays { handle: 100, arm: 20 }, defaults.allowance, kind: :budgeting_handle)
  expect outcome.mean_force.to_fixed(1) == "-1.5" and outcome.wall_force.to_fixed(1) == "-2.3"
}
