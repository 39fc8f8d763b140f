test "each axis has the whole limit, and the one with most left says what's held back" {
  far = each(i32(250), -250)
  near = far / 250 * 100
  (goal, target) = each(
    (Vector { x: far, y: -120, z: 30 }, Vector { x: near, y: -100, z: 30 }),
    (Vector { x: 30, y: far, z: -120 }, Vector { x: 30, y: near, z: -100 }),
    (Vector { x: -120, y: 30, z: far }, Vector { x: -100, y: 30, z: near }),
  )
  expect Order { target: vector.zero }.toward(goal, 100) == Order { target, held_back: 150 }
}

test "the largest limit lets the longest step through, and no other does" {
  (low, high) = (i32.min_value(), i32.max_value())
  (start, goal) = (Order { target: Vector { x: low, y: high } }, Vector { x: high, y: low })
  expect start.toward(goal, no_limit) == Order { target: goal }
  expect start.toward(goal, no_limit - 1)
    == Order { target: Vector { x: high - 1, y: low + 1 }, held_back: 1 }
  expect start.toward(goal, 1)
    == Order { target: Vector { x: low + 1, y: high - 1 }, held_back: no_limit - 1 }
}
