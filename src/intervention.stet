// A force that was softened or cut out, and how much feel that cost.
import ./vector { Energy, Motion, Vector, work }

pub data Intervention {
  sequence: u64,  // Of the handle's sample that it answered, or that reported it.
  asked: Vector,  // The arm's force, at the handle's scale.
  sent: Vector,
  withheld: Energy,  // How much less work the force does over the handle's step, if any.
}

// Returns none if the force was sent whole. `step` is the handle's, which the force is priced over.
pub fn Intervention.of(sequence: u64, asked: Vector, sent: Vector, step: Motion) -> Intervention? {
  if sent == asked { return none }
  withheld = max(work(asked, step.from, step.to) - work(sent, step.from, step.to), 0)
  Intervention { sequence, asked, sent, withheld }
}

// The force that the hand didn't feel, in millinewtons.
pub fn Intervention.lost_force(self) -> F64 { vector.distance(@asked, @sent) }

// That's from 0 to 100. A force of zero is never an intervention.
pub fn Intervention.lost_percent(self) -> F64 {
  100.0 * @lost_force() / vector.distance(@asked, vector.zero)
}

test "the feel that's lost is the size of the missing force" {
  (asked, sent) = (Vector { x: 600, y: -800 }, Vector { x: 150, y: -200 })
  intervention = Intervention { sequence: 1, asked, sent, withheld: 450 }
  expect intervention.lost_force() == 750.0 and intervention.lost_percent() == 75.0
}
