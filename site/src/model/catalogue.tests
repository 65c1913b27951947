import ./bay
import ./plane
import ../rules/movement { Movement }

const catalogue = build()

fn patterns_of(cause: Cause) -> List<Prediction> {
  catalogue.predictions.filter(it => it.cause == cause)
}

fn cracks(pattern: Prediction) -> List<Text> {
  Joint.all
    .filter(joint => pattern.sign(joint).is_cracked())
    .map(joint => "{joint.number()} {pattern.sign(joint).gap.name} {pattern.sign(joint).step.name}")
}

test "every cause has a pattern, and each pattern has the pose that makes it" {
  expect all_causes().all(cause => not patterns_of(cause).is_empty())
  expect catalogue.poses.size == catalogue.predictions.size
  for i, pattern in catalogue.predictions {
    expect predict(pattern.cause, catalogue.poses[i]) == pattern
  }
}

test "every pattern has a crack that a mason wouldn't miss" {
  expect catalogue.predictions.all(it => Joint.all.any(joint => it.sign(joint).is_plain()))
}

test "spreading makes the textbook pattern of a pointed arch" {
  expect cracks(patterns_of(:single(:left_spread))[0]) == [
    "1 even flush", "3 wider_at_top flush", "6 wider_at_bottom flush", "7 wider_at_bottom flush",
    "10 wider_at_top flush", "13 even flush",
  ]
}

test "in perished mortar, the keystone can slide" {
  expect patterns_of(:single(:left_sank)).any(it => it.sign(:left_of_keystone).step == :left_lower)
}

test "the wall tells sinking, leaning and spreading apart" {
  for pattern in patterns_of(:single(:right_sank)) {
    expect pattern.sign(:wall) == Sign { step: :right_lower, is_step_plain: true }
  }

  for pattern in patterns_of(:single(:right_leaned)) {
    expect pattern.sign(:wall) == Sign { gap: :wider_at_top, step: :left_lower, is_gap_plain: true }
  }

  for pattern in patterns_of(:single(:right_spread)) {
    expect pattern.sign(:wall) == Sign { gap: :even, is_gap_plain: true }
  }
}

fn mirrored_sign(pattern: Prediction, joint: Joint) -> Sign {
  sign = pattern.sign(if joint == :wall { joint } else { Joint.all[11 - Int(joint)] })
  step: Step = match sign.step {
    :left_lower => :right_lower
    :right_lower => :left_lower
    else => sign.step
  }

  Sign { ..sign, step }
}

test "the right pier's patterns are the left pier's in a mirror" {
  for i in 0..3 {
    (lefts, rights) =
      (patterns_of(:single(Movement.all[i])), patterns_of(:single(Movement.all[i + 3])))
    expect lefts.size == rights.size
    for left in lefts {
      expect rights.any(
        right => Joint.all.all(joint => right.sign(joint) == mirrored_sign(left, joint))
      )
    }
  }
}

// What a pier would do if it leaned or slid toward the arch. The catalogue has none of these.
pub fn inward_patterns() -> List<Prediction> {
  Movement.all
    .filter(it => it.manner != :sank)
    .flat_map(it => poses(piers_after(it) * -1.0).map(found => predict(:single(it), found)))
}

test "the model's piers only sink or move outward, as the plan says" {
  capital = plane.point(bay.half_span, bay.springing_height)
  for found in build().poses {
    (left, right) = (found.piers.left.at(capital.mirrored()), found.piers.right.at(capital))
    expect left.x <= 0.0 and right.x >= 0.0 and left.y <= 0.0 and right.y <= 0.0
  }
}
