// The energy that has crossed the link, and what a force may cost.
//
// Delay makes a link give out more energy than it was given, and that's what shakes a handle. So
// a plain handle's force, or a budgeting one's budget, is paid for before it's sent, out of what
// the link has received.
import ./protocol { Role }
import ./tally { Tally }
import ./vector { Energy, Gain, Vector, axis_distance, full_gain, work }

pub type Accounts {
  pub readonly allowance: u64,
  pub readonly from_handle: Energy = 0,
  pub readonly to_arm: Energy = 0,
  pub readonly from_arm: Energy = 0,
  pub readonly to_handle: Energy = 0,

  // What a device has reported taking, and the balance hasn't yet been able to pay.
  pub readonly owed_for_handle: Energy = 0,
  pub readonly owed_for_arm: Energy = 0,

  // What was paid for a plain handle's forces, and it hasn't yet reported taking. It keeps that
  // energy from being counted twice.
  pub readonly prepaid: Energy = 0,
}
  // **Passivity.** Energy delivered never exceeds energy received plus the allowance.
  claim @to_handle + @to_arm <= @from_handle + @from_arm + @allowance

  // While anything is owed, there's nothing to spend.
  claim if @owed_for_handle + @owed_for_arm > 0 {
    @to_handle + @to_arm == @from_handle + @from_arm + @allowance
  }
  claim @from_handle >= 0 and @from_arm >= 0 and @to_arm >= 0 and 0 <= @prepaid <= @to_handle
  claim @owed_for_handle >= 0 and @owed_for_arm >= 0

pub fn Accounts.new(allowance: u64) -> Accounts {
  claim result.tally() == Tally { allowance }

  Accounts { allowance }
}

pub fn Accounts.received(self) -> Energy { @from_handle + @from_arm }

pub fn Accounts.delivered(self) -> Energy { @to_handle + @to_arm }

pub fn Accounts.owed(self) -> Energy {
  claim result == max(-@tally().funds(), 0)

  @owed_for_handle + @owed_for_arm
}

pub fn Accounts.balance(self) -> Energy {
  claim result == @tally().spendable()

  @received() + @allowance - @delivered()
}

// The totals as a plain tally has them, with no regard to whether they've been paid or are owed.
pub spec fn Accounts.tally(self) -> Tally {
  Tally {
    allowance: @allowance,
    from_handle: @from_handle,
    from_arm: @from_arm,
    taken_by_arm: @to_arm + @owed_for_arm,
    taken_by_handle: @to_handle + @owed_for_handle - @prepaid,
    charged_to_handle: @to_handle + @owed_for_handle,
    handle_debt: @owed_for_handle,
  }
}

// Enters the energy that a device reports having taken from the link, which is negative if it gave.
pub fn Accounts.book(edit self, role: Role, taken: Energy) {
  // Every report counts in full, and nothing else is ever received.
  claim @tally() == (old self).tally().with_report(role, taken)
  claim @from_handle == old @from_handle + if role is :handle { max(-taken, 0) } else { 0 }
  claim @from_arm == old @from_arm + if role is :arm { max(-taken, 0) } else { 0 }
  claim @to_handle >= old @to_handle and @to_arm >= old @to_arm and @allowance == old @allowance

  match role {
    :handle if taken < 0 => @from_handle -= taken
    :arm if taken < 0 => @from_arm -= taken
    :handle => {
      covered = min(taken, @prepaid)
      @prepaid -= covered
      @owed_for_handle += taken - covered
    }
    :arm => @owed_for_arm += taken
  }

  available = @from_handle + @from_arm + @allowance - @to_handle - @to_arm
  for_handle = min(@owed_for_handle, available)
  for_arm = min(@owed_for_arm, available - for_handle)
  @owed_for_handle -= for_handle
  @to_handle += for_handle
  @owed_for_arm -= for_arm
  @to_arm += for_arm
}

// Charges a budgeting handle, and what the balance can't pay is its debt. Nothing that was prepaid
// is used, since a plain handle may have taken that without ever reporting it.
pub fn Accounts.charge(edit self, amount: u64) {
  claim @tally() == (old self).tally().with_charge(amount)
  claim @to_handle == old @to_handle + min(amount, old @balance())

  paid = min(i128(amount), @balance())
  @to_handle += paid
  @owed_for_handle += amount - paid
}

// Returns as much of a force as the balance can pay for, and pays for it. A force costs the work
// that it would do over the handle's latest step, so one that resists the motion is free.
pub fn Accounts.pay_for(edit self, force: Vector, from: Vector, to: Vector) -> Vector {
  // **Transparency.** The force is unchanged exactly when the balance covers it.
  claim (result == force) == (work(force, from, to) <= old @balance())
  claim result.is_within(force)

  // Otherwise it's softened no further than it has to be.
  claim result == force
    or is_softened_to_fit(force, result, from, to, (old self).tally().spendable())

  // What's sent is paid for in full.
  claim @tally() == (old self).tally().with_force(work(result, from, to))
  claim @to_handle == old @to_handle + max(work(result, from, to), 0)
  claim @received() == old @received() and @to_arm == old @to_arm and @allowance == old @allowance

  // No force gives the hand energy that the devices' own reports say the link doesn't have.
  claim work(result, from, to) <= max((old self).tally().reported_funds(), 0)

  sent = force.dimmed(affordable_gain(force, from, to, @balance()))
  cost = max(work(sent, from, to), 0)
  @to_handle += cost
  @prepaid += cost
  sent
}

// Whether `sent` is one share of the force on every axis, and the next share up would cost too
// much.
pub spec fn is_softened_to_fit(
  asked: Vector,
  sent: Vector,
  from: Vector,
  to: Vector,
  balance: Int,
) -> Bool {
  work(sent, from, to) <= balance and any gain in 0..full_gain {
    sent == asked.dimmed(gain) and work(asked.dimmed(gain + 1), from, to) > balance
  }
}

// Softening never takes feel away for nothing. What it leaves unspent wouldn't pay for another
// ten-thousandth of the force, and a millinewton more on each axis for rounding.
pub proof fn softening_spends_the_balance(
  asked: Vector,
  sent: Vector,
  from: Vector,
  to: Vector,
  balance: Int,
) {
  require is_softened_to_fit(asked, sent, from, to, balance)
  claim balance - work(sent, from, to)
    <= work(asked, from, to) / full_gain + axis_distance(from, to)

  prove every gain in 0..full_gain {
    full_gain * (work(asked.dimmed(gain + 1), from, to) - work(asked.dimmed(gain), from, to))
      <= work(asked, from, to) + full_gain * axis_distance(from, to)
  } by {
    vector.one_share_costs_little(asked, gain, from, to)
  }
}

// This searches, because dividing the balance by the cost isn't safe. Rounding down a part of the
// force that resists the motion makes the whole cost more.
pub fn affordable_gain(force: Vector, from: Vector, to: Vector, balance: Energy) -> Gain {
  require balance >= 0
  claim work(force.dimmed(result), from, to) <= balance
  claim (result == full_gain) == (work(force, from, to) <= balance)

  // One step stronger would cost too much.
  claim if result < full_gain { work(force.dimmed(result + 1), from, to) > balance }

  if work(force, from, to) <= balance { return full_gain }

  var affordable: Gain = 0, too_much: Gain = full_gain
  while too_much - affordable > 1 {
    // The two gains stay on either side of what the balance can pay.
    invariant work(force.dimmed(affordable), from, to) <= balance
    invariant work(force.dimmed(too_much), from, to) > balance

    middle = (affordable + too_much) / 2
    if work(force.dimmed(middle), from, to) <= balance {
      affordable = middle
    } else {
      too_much = middle
    }
  }

  affordable
}
