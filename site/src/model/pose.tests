fn likeliest(movement: Movement) -> Pose { poses(piers_after(movement))[0] }

fn is_near(parting: Parting, top: F64, bottom: F64, slip: F64) -> Bool {
  parting.top.is_near(top, 0.006)
    and parting.bottom.is_near(bottom, 0.006)
    and parting.slip.is_near(slip, 0.006)
}

test "a pier that sinks steps down at the floor and in the wall, and the arch makes three hinges" {
  pose = likeliest(:left_sank)
  expect is_near(pose.parting(:left_floor), 0.0, 0.0, 1.0)
  expect is_near(pose.parting(:wall), 0.0, 0.0, 1.0)
  expect is_near(pose.parting(:right_floor), 0.0, 0.0, 0.0)

  // These three were worked out by a separate script.
  expect is_near(pose.parting(:left_springing), 0.0, 0.07, 0.0)
  expect is_near(pose.parting(:left_of_keystone), 0.0, 0.08, 0.0)
  expect is_near(pose.parting(:right_upper_haunch), 0.15, 0.0, 0.0)
}

test "a pier that spreads opens the wall evenly, and the crown drops" {
  pose = likeliest(:right_spread)
  expect is_near(pose.parting(:wall), 1.0, 1.0, 0.0)
  expect is_near(pose.parting(:right_floor), 1.0, 1.0, 0.0)
  expect is_near(pose.parting(:left_of_keystone), 0.0, 0.1, 0.0)
  expect is_near(pose.parting(:right_of_keystone), 0.0, 0.1, 0.0)
  expect pose.stones[4].at(bay.apex(0.0)).y < 0.0
}

test "a pier that leans opens the wall wider at the top" {
  // The pier turns by 1/4.3 about a point that's 0.7 below the floor and 2.4 from the middle.
  expect is_near(likeliest(:left_leaned).parting(:wall), 10.5 / 4.3, 8.608 / 4.3, -2.4 / 4.3)
  expect is_near(likeliest(:right_leaned).parting(:wall), 10.5 / 4.3, 8.608 / 4.3, 2.4 / 4.3)
}

test "two piers that sink together take the arch down whole" {
  for pose in poses(piers_after(:left_sank) + piers_after(:right_sank)) {
    expect bay.arch_joints.all(joint => is_near(pose.parting(joint), 0.0, 0.0, 0.0))
  }
}

test "the arch can follow any two movements, and no stone passes through another" (
  first: Movement,
  second: Movement,
  share: u8,
) {
  found = poses(piers_after(first) + piers_after(second) * (F64(share) / 100.0))
  expect not found.is_empty()
  for pose in found {
    for joint in Joint.all {
      expect min(pose.parting(joint).top, pose.parting(joint).bottom) > -1e-6
    }
  }
}
