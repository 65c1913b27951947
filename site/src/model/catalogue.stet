// Every pattern of cracks that one movement, or two together, could make.
import ../rules/joints { Joint, joint_count }
import ../rules/movement { Cause, all_causes }
import ../rules/prediction { Prediction, Sign }
import ../rules/survey { Gap, Step }
import ./pose { Parting, Piers, Pose, piers_after, poses }

// With 10 mm of movement, these are a hairline of 0.15 mm, and a crack of 0.5 mm that a mason
// wouldn't miss.
const faint_size = 0.015
const plain_size = 0.05

// Where a joint both opens and slides, the lesser of the two is easily overlooked.
const plain_share = 0.4

// A gap looks even until one end is this many times as wide as the other.
const taper_ratio = 1.1

// `poses[i]` is the pose that makes `predictions[i]`.
pub data Catalogue { predictions: List<Prediction> = [], poses: List<Pose> = [] }

pub fn build() -> Catalogue {
  var catalogue = Catalogue {}
  for cause in all_causes() {
    var patterns = List<Prediction>()
    for found in mixes(cause).flat_map(poses) {
      pattern = predict(cause, found)
      if patterns.has(pattern) { continue }
      patterns.push(pattern)
      catalogue.poses.push(found)
    }

    catalogue.predictions.append(patterns)
  }

  catalogue
}

// Two movements are tried at the same size, and with each at a third of the other.
fn mixes(cause: Cause) -> List<Piers> {
  match cause {
    :single(only) => [piers_after(only)]
    :pair(first, second) => {
      (a, b) = (piers_after(first), piers_after(second))
      [a + b, a + b * (1.0 / 3.0), a * (1.0 / 3.0) + b]
    }
  }
}

fn predict(cause: Cause, found: Pose) -> Prediction {
  var signs = [Sign {}; joint_count]
  for i, joint in Joint.all { signs[i] = sign_of(found.parting(joint)) }
  Prediction { cause, signs }
}

fn sign_of(parting: Parting) -> Sign {
  (width, slip) = (parting.width(), parting.slip.abs())
  Sign {
    gap: gap_of(parting),
    step: step_of(parting),
    is_gap_plain: width >= max(plain_size, slip * plain_share),
    is_step_plain: slip >= max(plain_size, width * plain_share),
  }
}

fn gap_of(parting: Parting) -> Gap {
  if parting.width() < faint_size { return :shut }
  if parting.top > parting.bottom * taper_ratio { return :wider_at_top }
  if parting.bottom > parting.top * taper_ratio { return :wider_at_bottom }
  :even
}

fn step_of(parting: Parting) -> Step {
  if parting.slip.abs() < faint_size { return :flush }
  if parting.slip > 0.0 { :left_lower } else { :right_lower }
}
