// A position in micrometers, or a force in millinewtons.
pub data Vector { x: i32 = 0, y: i32 = 0, z: i32 = 0 }

pub const zero = Vector {}

pub fn distance(a: Vector, b: Vector) -> F64 {
  (x, y, z) = (F64(Int(a.x) - b.x), F64(Int(a.y) - b.y), F64(Int(a.z) - b.z))
  (x * x + y * y + z * z).sqrt()
}

// How many units leave the relay for each hundred that enter.
pub type Percent = Int where 1 <= it <= 10_000

// Rounds each part toward zero. Returns none if one is out of range.
pub fn Vector.scaled(self, scale: Percent) -> Vector? {
  claim (result is not none) == @fits_at(scale)
  claim if result is some(value) { value.is_fraction_of(self, scale, 100) }

  Vector {
    x: try i32.of(scale * @x / 100),
    y: try i32.of(scale * @y / 100),
    z: try i32.of(scale * @z / 100),
  }
}

// In nanojoules, which is a millinewton times a micrometer.
pub type Energy = i128

// The energy that a force gives to something as that moves. It's negative if the motion is against
// the force.
pub fn work(force: Vector, from: Vector, to: Vector) -> Energy {
  claim result == force.x * (to.x - from.x) + force.y * (to.y - from.y) + force.z * (to.z - from.z)

  i128(force.x) * (i128(to.x) - from.x)
    + i128(force.y) * (i128(to.y) - from.y)
    + i128(force.z) * (i128(to.z) - from.z)
}

pub data Motion { from: Vector, to: Vector }

// One sample's share of a motion that took that many.
pub fn Motion.last_step(self, steps: u64) -> Motion {
  require steps >= 1

  Motion { from: start_of_last_step(@from, @to, steps), to: @to }
}

// Where the last step began, if a motion was made in that many equal steps. A step is rounded up,
// so that no motion is taken for rest.
pub fn start_of_last_step(from: Vector, to: Vector, steps: u64) -> Vector {
  require steps >= 1
  claim is_one_step(to.x - result.x, to.x - from.x, steps)
    and is_one_step(to.y - result.y, to.y - from.y, steps)
    and is_one_step(to.z - result.z, to.z - from.z, steps)
  claim steps > 1 or result == from

  Vector {
    x: step_back(from.x, to.x, steps),
    y: step_back(from.y, to.y, steps),
    z: step_back(from.z, to.z, steps),
  }
}

fn step_back(from: i32, to: i32, steps: u64) -> i32 {
  require steps >= 1
  claim is_one_step(to - result, to - from, steps)

  size = ((i128(to) - from).abs() + steps - 1) / steps
  i32(if from < to { i128(to) - size } else { i128(to) + size })
}

// A share of a force, in ten-thousandths.
pub type Gain = Int where 0 <= it <= full_gain

pub const full_gain = 10_000

// Rounds each part toward zero.
pub fn Vector.dimmed(self, gain: Gain) -> Vector {
  claim result.is_fraction_of(self, gain, full_gain)

  Vector { x: dim(@x, gain), y: dim(@y, gain), z: dim(@z, gain) }
}

fn dim(part: i32, gain: Gain) -> i32 {
  claim min(part, 0) <= result <= max(part, 0)

  i32(Int(part) * gain / full_gain)
}

// Whether any part is stronger than the original's, or points the other way.
pub fn Vector.exceeds(self, original: Vector) -> Bool {
  claim result == not @is_within(original)

  part_exceeds(@x, original.x) or part_exceeds(@y, original.y) or part_exceeds(@z, original.z)
}

fn part_exceeds(part: i32, original: i32) -> Bool {
  (part > 0 and part > original) or (part < 0 and part < original)
}

// ## Terms for claims

// Whether each part is that fraction of the same part of the original, rounded toward zero.
pub spec fn Vector.is_fraction_of(
  self,
  original: Vector,
  numerator: Int,
  denominator: Int,
) -> Bool {
  is_rounded(@x, original.x * numerator, denominator)
    and is_rounded(@y, original.y * numerator, denominator)
    and is_rounded(@z, original.z * numerator, denominator)
}

// Whether `whole` is the quotient, rounded toward zero.
pub spec fn is_rounded(whole: Int, dividend: Int, divisor: Int) -> Bool {
  remainder = dividend - whole * divisor
  if dividend >= 0 { 0 <= remainder < divisor } else { -divisor < remainder <= 0 }
}

// Whether `step` is the motion divided by `steps`, rounded away from zero.
pub spec fn is_one_step(step: Int, motion: Int, steps: Int) -> Bool {
  excess = step * steps - motion
  if motion >= 0 { 0 <= excess < steps } else { -steps < excess <= 0 }
}

pub spec fn Vector.fits_at(self, scale: Int) -> Bool {
  part_fits_at(@x, scale) and part_fits_at(@y, scale) and part_fits_at(@z, scale)
}

spec fn part_fits_at(part: Int, scale: Int) -> Bool {
  100 * (Int(i32.min_value()) - 1) < part * scale < 100 * (Int(i32.max_value()) + 1)
}

// Whether no part is stronger than the original's, or points the other way.
pub spec fn Vector.is_within(self, original: Vector) -> Bool {
  min(original.x, 0) <= @x <= max(original.x, 0)
    and min(original.y, 0) <= @y <= max(original.y, 0)
    and min(original.z, 0) <= @z <= max(original.z, 0)
}

// How far apart two positions are along each axis, added up.
pub spec fn axis_distance(a: Vector, b: Vector) -> Int {
  max(a.x - b.x, b.x - a.x) + max(a.y - b.y, b.y - a.y) + max(a.z - b.z, b.z - a.z)
}

// One more share of a force adds that share of its work, give or take a millinewton on each axis.
pub proof fn one_share_costs_little(force: Vector, gain: Gain, from: Vector, to: Vector) {
  require gain < full_gain
  claim full_gain * (work(force.dimmed(gain + 1), from, to) - work(force.dimmed(gain), from, to))
    <= work(force, from, to) + full_gain * axis_distance(from, to)

  (weaker, stronger) = (force.dimmed(gain), force.dimmed(gain + 1))
  one_share_on_an_axis(force.x, gain, weaker.x, stronger.x, to.x - from.x)
  one_share_on_an_axis(force.y, gain, weaker.y, stronger.y, to.y - from.y)
  one_share_on_an_axis(force.z, gain, weaker.z, stronger.z, to.z - from.z)
}

proof fn one_share_on_an_axis(part: Int, gain: Gain, weaker: Int, stronger: Int, step: Int) {
  require is_rounded(weaker, part * gain, full_gain),
    is_rounded(stronger, part * (gain + 1), full_gain)
  claim full_gain * (stronger * step - weaker * step) <= part * step + full_gain * max(step, -step)
}
