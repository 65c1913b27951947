test "a step is described by what a mason would see, on either side of the arch" {
  expect slide_words(:left_floor, :left_lower) == "the pier lower"
  expect slide_words(:right_floor, :left_lower) == "the floor lower"
  expect slide_words(:left_of_keystone, :right_lower) == "the keystone lower"
  expect slide_words(:right_of_keystone, :left_lower) == "the keystone lower"
  expect slide_words(:left_springing, :left_lower) == "the upper stone slid outward"
  expect slide_words(:right_shoulder, :left_lower) == "the upper stone slid inward"
  expect slide_words(:wall, :right_lower) == "the right side lower"
}

test "a flat bed has edges in place of a top and a bottom" {
  expect crack_words(:left_springing, :wider_at_bottom, :flush) == "a gap wider at the inner edge"
  expect crack_words(:wall, :wider_at_top, :left_lower)
    == "a gap wider at the top, and a step with the left side lower"
}

test "two movements are told in one phrase" {
  expect cause_words(:pair(:left_sank, :right_sank)) == "both piers sank"
  expect cause_words(:pair(:right_sank, :right_leaned)) == "the right pier sank and leaned outward"
  expect cause_words(:pair(:left_spread, :right_sank))
    == "the left pier spread outward and the right pier sank"
}

expect listed([]) == "" and listed(["a"]) == "a" and listed(["a", "b", "c"]) == "a, b and c"
expect capitalized("an even gap") == "An even gap" and capitalized("") == ""
