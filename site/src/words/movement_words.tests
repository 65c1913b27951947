test "two movements are told in one phrase" {
  expect cause_words(:pair(:left_sank, :right_sank)) == "both piers sank"
  expect cause_words(:pair(:right_sank, :right_leaned)) == "the right pier sank and leaned outward"
  expect cause_words(:pair(:left_spread, :right_sank))
    == "the left pier spread outward and the right pier sank"
}
