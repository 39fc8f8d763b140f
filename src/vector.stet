// A position in micrometers, or a force in millinewtons.
pub data Vector { x: i32 = 0, y: i32 = 0, z: i32 = 0 }

pub const zero = Vector {}

pub fn distance(a: Vector, b: Vector) -> F64 {
  (x, y, z) = (F64(Int(a.x) - b.x), F64(Int(a.y) - b.y), F64(Int(a.z) - b.z))
  (x * x + y * y + z * z).sqrt()
}

// How many units leave the relay for each hundred that enter.
pub type Percent = Int where 1 <= it <= 10_000

// Rounds each part toward zero. Returns none if one is out of range.
pub fn Vector.scaled(self, scale: Percent) -> Vector? {
  Vector {
    x: try i32.of(scale * @x / 100),
    y: try i32.of(scale * @y / 100),
    z: try i32.of(scale * @z / 100),
  }
}

// In nanojoules, which is a millinewton times a micrometer.
pub type Energy = i128

// The energy that a force gives to something as that moves. It's negative if the motion is against
// the force.
pub fn work(force: Vector, from: Vector, to: Vector) -> Energy {
  i128(force.x) * (i128(to.x) - from.x)
    + i128(force.y) * (i128(to.y) - from.y)
    + i128(force.z) * (i128(to.z) - from.z)
}

// A share of a force, in ten-thousandths.
pub type Gain = Int where 0 <= it <= full_gain

pub const full_gain = 10_000

// Rounds each part toward zero.
pub fn Vector.dimmed(self, gain: Gain) -> Vector {
  Vector { x: dim(@x, gain), y: dim(@y, gain), z: dim(@z, gain) }
}

fn dim(part: i32, gain: Gain) -> i32 {
  claim min(part, 0) <= result <= max(part, 0)

  i32(Int(part) * gain / full_gain)
}

// Whether no part is stronger than the original's, or points the other way.
pub fn Vector.is_within(self, original: Vector) -> Bool {
  min(original.x, 0) <= @x <= max(original.x, 0)
    and min(original.y, 0) <= @y <= max(original.y, 0)
    and min(original.z, 0) <= @z <= max(original.z, 0)
}
