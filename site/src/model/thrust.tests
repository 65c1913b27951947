fn exact_firm_stances() -> List<Stance> {
  stances.filter(it => it.mortar == :firm and it.overshoot < 1e-6)
}

test "the arch pushes least with hinges at the lower haunches and beside the keystone" {
  // That's the textbook state of a pointed arch whose supports have given a little.
  all = exact_firm_stances()
  least = all.min_by(it => (it.thrust.x * 1e6).to_int_clamped()) else panic("the arch stands")

  // That one line touches in four places, so each three of them are a stance.
  touches = all
    .filter(it => it.thrust.x.is_near(least.thrust.x, 1e-6))
    .flat_map(it => it.releases.map(release => "{release.index} {release.way.name}"))
  expect Set.of(touches)
    == Set.of<Text>(["1 opens_at_top", "4 opens_at_bottom", "5 opens_at_bottom", "8 opens_at_top"])

  // By symmetry, each pier carries half of the weight.
  expect least.thrust.y.is_near(-loads[stone_count].y / 2.0, 1e-6)
}

test "the line of thrust stays in the stone, and passes through each hinge" {
  for found in stances {
    line = thrust_line(found.thrust)
    for i, place in line {
      expect (place - arch_seams[i].middle()).length() <= 0.3 + 0.052
    }

    for release in found.releases {
      joint = arch_seams[release.index]
      if release.way == :opens_at_top {
        expect (line[release.index] - joint.bottom).length() < 1e-6
      }

      if release.way == :opens_at_bottom {
        expect (line[release.index] - joint.top).length() < 1e-6
      }
    }
  }
}

test "a joint slides only where the force leans as far as friction allows" {
  var slides = 0
  for found in stances {
    for release in found.releases.filter(it => it.way is :left_slides | :right_slides) {
      (force, joint) = (found.thrust + loads[release.index], arch_seams[release.index])
      push = plane.point(force.x, force.y)
      lean = push.dot(joint.along()) / push.dot(joint.across())

      // The left stone drags the right one down as it slides, and props it up otherwise.
      friction = found.mortar.friction
      expect lean.is_near(if release.way == :left_slides { -friction } else { friction }, 1e-6)
      slides += 1
    }
  }

  expect slides > 0
}
