// A budgeting handle's own part: it keeps its totals, and softens each force to fit its budget.
import /src/accounts { affordable_gain }
import /src/protocol { Report, Totals }
import /src/vector { Vector, work, zero }

pub type Spender {
  // From the latest reply.
  offered_force: Vector = zero,
  budget: u64 = 0,

  // The latest step that has ended.
  from: Vector = zero,
  to: Vector = zero,

  asked: Vector = zero,  // For the step that's under way.
  totals: Totals = Totals {},
}

pub fn Spender.new(position: Vector) -> Spender { Spender { from: position, to: position } }

// `force` is what the handle really put on the hand during the step.
pub fn Spender.end_step(edit self, position: Vector, force: Vector) -> Report {
  (@from, @to) = (@to, position)
  taken = work(force, @from, @to)
  if taken < 0 { @totals.given += u64(-taken) } else { @totals.taken += u64(taken) }
  if force != @asked { @totals.softened += 1 }
  Report { asked: @asked, totals: @totals }
}

pub fn Spender.hear(edit self, force: Vector, budget: u64) {
  (@offered_force, @budget) = (force, budget)
}

// Returns the force to apply. A step that was longer than the one before may have overspent.
pub fn Spender.begin_step(edit self) -> Vector {
  @asked = @offered_force
  remaining = max(i128(@budget) - @totals.taken, 0)
  @asked.dimmed(affordable_gain(@asked, @from, @to, remaining))
}

test "a force is softened to what's left of the budget, until a reply raises that" {
  var spender = Spender(zero), force = zero, sent = List<i32>()
  spender.hear(Vector { x: 100 }, 2500)
  for x in [i32(10), 20, 30, 40, 50, 49] {
    _ = spender.end_step(Vector { x }, force)
    force = spender.begin_step()
    sent.push(force.x)
  }

  expect sent == [100, 100, 50, 0, 0, 100]
  expect spender.end_step(Vector { x: 47 }, force).totals
    == Totals { given: 200, taken: 2500, softened: 3 }

  _ = spender.end_step(Vector { x: 57 }, force)
  spender.hear(Vector { x: 100 }, 3800)
  expect spender.begin_step().x == 30
}
