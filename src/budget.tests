import ./vector { Vector, zero }

test "a top-up goes as far as the reserve, the balance or the largest ceiling" {
  most = u64.max_value()
  cases: List<(u64, u64, u64, u64)> = [
    (1000, 600, 5, 600),
    (400, 600, 5, 400),
    (1000, 0, 5, 0),
    (1000, 600, most - 7, 7),
    (most, most, 0, most),
  ]
  for (allowance, reserve, taken, expected) in cases {
    var accounts = Accounts(allowance), budget = Budget(Totals { taken })
    for _ in 0..2 {
      budget.top_up(reserve, edit accounts)
      expect budget.ceiling() == taken + expected and accounts.to_handle == expected
    }
  }
}

test "what's taken comes out of the budget, then the balance, and the rest is debt" {
  var accounts = Accounts(1000), budget = Budget(Totals {})
  budget.top_up(600, edit accounts)
  for (taken, unspent, balance, debt) in [(500, 100, 400, 0), (700, 0, 300, 0), (1200, 0, 0, 200)] {
    budget.book(Totals { taken: u64(taken) }, edit accounts)
    expect budget.unspent == unspent and accounts.balance() == balance
    expect accounts.owed_for_handle == debt
  }
}

test "what's given pays the handle's debt from the same report before it pays the arm's" {
  var accounts = Accounts(0), budget = Budget(Totals {})
  accounts.book(:arm, 100)
  budget.book(Totals { given: 330, taken: 300 }, edit accounts)
  expect accounts.owed_for_handle == 0 and accounts.owed_for_arm == 70
}

test "what was paid for a plain handle's forces doesn't cover a budgeting one's, and stays" {
  var accounts = Accounts(1000), budget = Budget(Totals {})
  _ = accounts.pay_for(Vector { x: 100 }, zero, Vector { x: 10 })
  budget.book(Totals { taken: 300 }, edit accounts)
  expect accounts.owed_for_handle == 300

  accounts.book(:handle, 1000)
  expect accounts.owed_for_handle == 300
}
