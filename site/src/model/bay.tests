import ./plane { rounding, weight_of }

test "the arch springs level from the inner edge of each pier" {
  (left, right) = (seam(:left_springing), seam(:right_springing))
  expect (left.bottom - point(-2.6, 3.6)).length() < rounding
  expect (right.top - point(3.2, 3.6)).length() < rounding
  expect left.left == :left_pier and right.right == :right_pier
}

test "each stone lies between two joints, and crossing a joint leads into its right block" {
  for stone in 0..stone_count {
    (before, after) = (seam(arch_joints[stone]), seam(arch_joints[stone + 1]))
    expect before.right == :stone(stone) and after.left == :stone(stone)
    expect (after.middle() - before.middle()).dot(before.across()) > 0.0
  }
}

test "a stone weighs as much as its part of the ring" {
  // That's 16/360 of the area between circles of 3.9 and 4.5 metres.
  expect weight_of(outline(0)).y.is_near(-0.7037, 0.001)
  expect weight_of(outline(keystone)).moment.is_near(0.0, rounding)
}
