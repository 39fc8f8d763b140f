// A plain model of the accounts, which the claims compare them with. None of this is built.
import ./protocol { Role }

pub spec data Tally {
  allowance: Int,

  // What the devices have reported. A budget counts as taken as soon as it's granted.
  from_handle: Int = 0,
  from_arm: Int = 0,
  taken_by_handle: Int = 0,
  taken_by_arm: Int = 0,

  // What the handle's forces cost, topped up whenever it reports having taken more than that.
  charged_to_handle: Int = 0,

  // The part of those top-ups that there were no funds for. Receipts pay it before anything else.
  handle_debt: Int = 0,
}

// This is negative while energy is owed.
pub spec fn Tally.funds(self) -> Int {
  @allowance + @from_handle + @from_arm - @charged_to_handle - @taken_by_arm
}

pub spec fn Tally.spendable(self) -> Int { max(@funds(), 0) }

// What the funds would be if only the devices' own reports were counted.
pub spec fn Tally.reported_funds(self) -> Int {
  @allowance + @from_handle + @from_arm - @taken_by_handle - @taken_by_arm
}

// `taken` is negative if the device gave energy.
pub spec fn Tally.with_report(self, role: Role, taken: Int) -> Tally {
  repaid = Tally { ..self, handle_debt: max(@handle_debt + taken, 0) }
  match role {
    :arm if taken < 0 => Tally { ..repaid, from_arm: @from_arm - taken }
    :arm => Tally { ..self, taken_by_arm: @taken_by_arm + taken }
    :handle if taken < 0 => Tally { ..repaid, from_handle: @from_handle - taken }
    :handle => Tally {
      ..self,
      taken_by_handle: @taken_by_handle + taken,
      charged_to_handle: max(@charged_to_handle, @taken_by_handle + taken),
      handle_debt: @handle_debt
        + max(@taken_by_handle + taken - @charged_to_handle - @spendable(), 0),
    }
  }
}

// A force that resists the motion is free, and earns nothing until the handle reports it.
pub spec fn Tally.with_force(self, work: Int) -> Tally {
  Tally { ..self, charged_to_handle: @charged_to_handle + max(work, 0) }
}

// A budgeting handle's charge leaves the gap between a plain one's charges and reports as it is.
pub spec fn Tally.with_charge(self, amount: Int) -> Tally {
  Tally {
    ..self,
    taken_by_handle: @taken_by_handle + amount,
    charged_to_handle: @charged_to_handle + amount,
    handle_debt: @handle_debt + max(amount - @spendable(), 0),
  }
}
