test "each axis is scaled from itself, and rounds toward zero" {
  expect Vector { x: 101, y: -203, z: 307 }.scaled(250) == Vector { x: 252, y: -507, z: 767 }
  expect Vector { x: 101, y: -203, z: 307 }.dimmed(2500) == Vector { x: 25, y: -50, z: 76 }
}

test "a vector can't be scaled if any one part wouldn't fit" {
  half = each(i32(1_073_741_824), -1_073_741_825)
  value = each(Vector { x: half }, Vector { y: half }, Vector { z: half })
  expect value.scaled(200) is none and value.scaled(199) is not none
}

test "work and distance count all three axes" {
  (from, to) = (Vector { x: 10, y: 20, z: 30 }, Vector { x: 12, y: 17, z: 36 })
  expect work(Vector { x: 1, y: 100, z: 10_000 }, from, to) == 2 - 300 + 60_000
  expect distance(from, to) == 7.0
}
