// Paces what the arm is told, so that no one reply sends it far.
import ./vector { Vector }

// How far one reply may move the arm's target on each axis, in micrometers.
pub type MaxStep = Int where 1 <= it <= no_limit

// No two positions are further apart than this on an axis.
pub const no_limit = 4_294_967_295

// What one reply told the arm, and the most that it held back on any axis.
pub data Order { target: Vector, held_back: Int = 0 }

// The order that follows this one, when the hand has asked for `goal`.
pub fn Order.toward(self, goal: Vector, limit: MaxStep) -> Order {
  target = Vector {
    x: step_toward(@target.x, goal.x, limit),
    y: step_toward(@target.y, goal.y, limit),
    z: step_toward(@target.z, goal.z, limit),
  }

  (x, y, z) = (Int(goal.x) - target.x, Int(goal.y) - target.y, Int(goal.z) - target.z)
  Order { target, held_back: max(x.abs(), max(y.abs(), z.abs())) }
}

fn step_toward(from: i32, to: i32, limit: MaxStep) -> i32 {
  i32(Int(to).clamp(from - limit, from + limit))
}
