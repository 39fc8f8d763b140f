// Where the arm has been told to go.
import ./vector { Percent, Vector }

// In hundredths of a micrometer, so that scaled steps add up with no rounding. It has the range of
// a position.
type Coordinate = Int where -214_748_364_800 <= it <= 214_748_364_700

pub data Target { x: Coordinate, y: Coordinate, z: Coordinate }

pub fn Target.at(position: Vector) -> Target {
  claim result.position() == position

  Target { x: 100 * Int(position.x), y: 100 * Int(position.y), z: 100 * Int(position.z) }
}

pub fn Target.position(self) -> Vector {
  Vector { x: i32(@x / 100), y: i32(@y / 100), z: i32(@z / 100) }
}

// Follows one step of the handle. Returns none if no position could express the result.
pub fn Target.moved(self, from: Vector, to: Vector, scale: Percent) -> Target? {
  Target {
    x: try Coordinate.of(@x + scale * (Int(to.x) - from.x)),
    y: try Coordinate.of(@y + scale * (Int(to.y) - from.y)),
    z: try Coordinate.of(@z + scale * (Int(to.z) - from.z)),
  }
}
