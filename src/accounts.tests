import ./vector { zero }

test "a force passes while the allowance lasts, and is then softened to what's left" {
  var accounts = Accounts(2500)
  (force, step) = (Vector { x: 100 }, Vector { x: 10 })
  for expected in [i32(100), 100, 50, 0] {
    expect accounts.pay_for(force, zero, step) == Vector { x: expected }
  }

  expect accounts.to_handle == 2500
}

test "an empty balance passes a force that resists, one across the motion and one at rest" {
  var accounts = Accounts(0)
  force = Vector { x: 100, y: 100 }
  step = each(Vector { x: -5 }, Vector { x: 5, y: -5 }, Vector { z: 9 }, zero)
  expect accounts.pay_for(force, zero, step) == force
}

test "softening keeps a force's direction" {
  var accounts = Accounts(300)
  expect accounts.pay_for(Vector { x: 600, y: -400, z: 200 }, zero, Vector { x: 1 })
    == Vector { x: 300, y: -200, z: 100 }
}

test "rounding away a part that resists doesn't overspend" {
  var accounts = Accounts(500)

  // The whole force costs 1,000. Half of it rounds to (1000, 0), which would cost as much.
  sent = accounts.pay_for(Vector { x: 2000, y: -1 }, zero, Vector { x: 1, y: 1000 })
  expect sent == Vector { x: 500 } and accounts.balance() == 0
}

test "a force that was paid for isn't counted again when the handle reports it" {
  var accounts = Accounts(1000)
  _ = accounts.pay_for(Vector { x: 60 }, zero, Vector { x: 10 })
  accounts.book(:handle, 600)
  expect accounts.to_handle == 600

  accounts.book(:handle, 50)
  expect accounts.to_handle == 650
}

test "what a device took beyond the balance is paid back before any force is" {
  var accounts = Accounts(100)
  accounts.book(each(Role.all), 400)
  expect accounts.delivered() == 100 and accounts.owed() == 300

  accounts.book(:handle, -200)
  expect accounts.pay_for(Vector { x: 1000 }, zero, Vector { x: 1 }) == zero

  accounts.book(:arm, -150)
  expect accounts.delivered() == 400 and accounts.owed() == 0
  expect accounts.pay_for(Vector { x: 1000 }, zero, Vector { x: 1 }) == Vector { x: 50 }
}

test "the largest force over the longest step is counted exactly" {
  (low, high) = (i32.min_value(), i32.max_value())
  force = Vector { x: low, y: low, z: low }
  expect work(force, Vector { x: high, y: high, z: high }, force) == 27_670_116_104_121_876_480
}
