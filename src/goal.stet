// The goal is where the hand has asked for the arm to be. What a reply tells the arm is its target,
// which pacing.stet works out from this.
import ./vector { Percent, Vector, is_rounded }

// In hundredths of a micrometer, so that scaled steps add up with no rounding. It has the range of
// a position.
type Coordinate = Int where -214_748_364_800 <= it <= 214_748_364_700

pub data Goal { x: Coordinate, y: Coordinate, z: Coordinate }

pub fn Goal.at(position: Vector) -> Goal {
  claim result.position() == position
  claim result.x == 100 * position.x
    and result.y == 100 * position.y
    and result.z == 100 * position.z

  Goal { x: 100 * Int(position.x), y: 100 * Int(position.y), z: 100 * Int(position.z) }
}

pub fn Goal.position(self) -> Vector {
  claim is_rounded(result.x, @x, 100)
    and is_rounded(result.y, @y, 100)
    and is_rounded(result.z, @z, 100)

  Vector { x: i32(@x / 100), y: i32(@y / 100), z: i32(@z / 100) }
}

// Follows one step of the handle. Returns none if no position could express the result.
pub fn Goal.moved(self, from: Vector, to: Vector, scale: Percent) -> Goal? {
  // Each axis follows the same axis of the handle, and all at the same scale.
  claim if result is some(after) {
    after.x - @x == scale * (to.x - from.x)
      and after.y - @y == scale * (to.y - from.y)
      and after.z - @z == scale * (to.z - from.z)
  }

  claim (result is not none)
    == (is_position(@x + scale * (to.x - from.x))
      and is_position(@y + scale * (to.y - from.y))
      and is_position(@z + scale * (to.z - from.z)))

  Goal {
    x: try Coordinate.of(@x + scale * (Int(to.x) - from.x)),
    y: try Coordinate.of(@y + scale * (Int(to.y) - from.y)),
    z: try Coordinate.of(@z + scale * (Int(to.z) - from.z)),
  }
}

spec fn is_position(hundredths: Int) -> Bool {
  100 * i32.min_value() <= hundredths <= 100 * i32.max_value()
}
