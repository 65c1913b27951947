test "a step is described by what a mason would see, on either side of the arch" {
  expect slide_words(:left_floor, :left_lower) == "the pier lower"
  expect slide_words(:right_floor, :left_lower) == "the floor lower"
  expect slide_words(:left_of_keystone, :right_lower) == "the keystone lower"
  expect slide_words(:right_of_keystone, :left_lower) == "the keystone lower"
  expect slide_words(:left_springing, :left_lower) == "the upper stone slid outward"
  expect slide_words(:right_shoulder, :left_lower) == "the upper stone slid inward"
  expect slide_words(:wall, :right_lower) == "the right side lower"
}

test "a flat bed has edges in place of a top and a bottom" {
  expect crack_words(:left_springing, :wider_at_bottom, :flush) == "a gap wider at the inner edge"
  expect crack_words(:wall, :wider_at_top, :left_lower)
    == "a gap wider at the top, and a step with the left side lower"
}
