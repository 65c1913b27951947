import ../model/catalogue

test "every pose is drawn large enough to see, and stays on the sheet" {
  for found in catalogue.build().poses {
    drawn = exaggerated(found, 1.0)
    (left, right) = (drawn.piers.left.at(point(-4.0, 9.8)), drawn.piers.right.at(point(4.0, 9.8)))
    expect 0.15 < max(left.length(), right.length()) < 0.801
    expect bay.arch_joints.all(joint => drawn.parting(joint).slip.abs() < 0.301)
  }
}

test "exaggeration enlarges every crack alike, so hinges stay touching" {
  found = pose.poses(pose.piers_after(:left_sank))[0]
  drawn = exaggerated(found, 0.5)
  for joint in bay.arch_joints {
    expect drawn.parting(joint).top.is_near(found.parting(joint).top * 0.4, 1e-6)
    expect drawn.parting(joint).bottom.is_near(found.parting(joint).bottom * 0.4, 1e-6)
  }
}
