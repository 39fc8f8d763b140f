test "each axis is scaled from itself, and rounds toward zero" {
  expect Vector { x: 101, y: -203, z: 307 }.scaled(250) == Vector { x: 252, y: -507, z: 767 }
  expect Vector { x: 101, y: -203, z: 307 }.dimmed(2500) == Vector { x: 25, y: -50, z: 76 }
}

test "a vector can't be scaled if any one part wouldn't fit" {
  half = each(i32(1_073_741_824), -1_073_741_825)
  value = each(Vector { x: half }, Vector { y: half }, Vector { z: half })
  expect value.scaled(200) is none and value.scaled(199) is not none
}

test "work and distance count all three axes" {
  (from, to) = (Vector { x: 10, y: 20, z: 30 }, Vector { x: 12, y: 17, z: 36 })
  expect work(Vector { x: 1, y: 100, z: 10_000 }, from, to) == 2 - 300 + 60_000
  expect distance(from, to) == 7.0
}

test "a step is rounded away from zero, however long the motion and however many steps" {
  expect start_of_last_step(zero, Vector { x: 10, y: -10, z: 9 }, 3) == Vector { x: 6, y: -6, z: 6 }

  (low, high) = (Vector { x: i32.min_value() }, Vector { x: i32.max_value() })
  expect start_of_last_step(low, high, 1) == low and start_of_last_step(high, low, 1) == high
  expect start_of_last_step(low, high, u64.max_value()) == Vector { x: high.x - 1 }
}
