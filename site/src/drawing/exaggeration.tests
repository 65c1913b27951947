import ../model/catalogue

test "every pose is drawn large enough to see, and stays on the sheet" {
  for found in catalogue.build().poses {
    drawn = exaggerated(found, 1.0)
    (left, right) = (drawn.piers.left.at(point(-4.0, 9.8)), drawn.piers.right.at(point(4.0, 9.8)))
    expect 0.15 < max(left.length(), right.length()) < 0.801
    expect bay.arch_joints.all(joint => drawn.parting(joint).slip.abs() < 0.301)
  }
}
