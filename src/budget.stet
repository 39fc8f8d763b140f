// What a budgeting handle has reported under one ticket, and what it may still take.
//
// A distant handle's motion is too old to price a force by. So the relay pays for some energy in
// advance, and the handle softens its own forces to stay within that.
import ./accounts { Accounts }
import ./protocol { Totals }

pub type Budget {
  pub readonly totals: Totals,  // From the latest sample that was accepted.
  pub readonly unspent: u64 = 0,
}
  claim @totals.taken + @unspent <= u64.max_value()

// The totals that a ticket starts from aren't booked.
pub fn Budget.new(totals: Totals) -> Budget {
  claim result.totals == totals and result.unspent == 0

  Budget { totals }
}

// What the handle's `taken` may rise to.
pub fn Budget.ceiling(self) -> u64 { @totals.taken + @unspent }

// Running totals never go back.
pub fn Budget.can_book(self, totals: Totals) -> Bool {
  totals.given >= @totals.given
    and totals.taken >= @totals.taken
    and totals.softened >= @totals.softened
}

// Enters what the totals have grown by, which covers any samples that were lost.
pub fn Budget.book(edit self, totals: Totals, edit accounts: Accounts) {
  proved require @can_book(totals)
  claim @totals == totals
  claim @unspent == max(old @totals.taken + old @unspent - totals.taken, 0)
  claim accounts.tally()
    == (old accounts).tally()
      .with_charge(max(totals.taken - old @totals.taken - old @unspent, 0))
      .with_report(:handle, old @totals.given - totals.given)

  (given, taken) = (totals.given - @totals.given, totals.taken - @totals.taken)
  covered = min(taken, @unspent)
  self = Budget { totals, unspent: @unspent - covered }
  accounts.charge(taken - covered)
  accounts.book(:handle, -i128(given))
}

// Raises what's unspent to the reserve, as far as the balance and the ceiling's range allow.
pub fn Budget.top_up(edit self, reserve: u64, edit accounts: Accounts) {
  claim @totals == old @totals and @unspent >= old @unspent
  claim @unspent == old @unspent or @unspent <= reserve
  claim @unspent >= reserve or accounts.balance() == 0 or @ceiling() == u64.max_value()

  // It's paid for at once, and never on credit.
  claim accounts.tally() == (old accounts).tally().with_charge(@unspent - old @unspent)
  claim accounts.to_handle == (old accounts).to_handle + @unspent - old @unspent

  if @unspent >= reserve { return }
  wanted = min(reserve - @unspent, u64.max_value() - @ceiling())
  granted = u64(min(i128(wanted), accounts.balance()))
  accounts.charge(granted)
  @unspent += granted
}
