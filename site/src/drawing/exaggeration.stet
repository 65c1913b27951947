// Enlarges a movement of millimetres until it can be seen.
import ../model/bay
import ../model/plane { point }
import ../model/pose { Pose }

// At full exaggeration, in metres. Any more and a pier would leave the sheet, or a stone the arch.
const longest_travel = 0.8
const longest_slip = 0.3

// `amount` runs from 0, for the bay as it was built, to 1.
pub fn exaggerated(pose: Pose, amount: F64) -> Pose {
  scale = amount / overreach(pose)
  Pose { ..pose, piers: pose.piers * scale, stones: pose.stones.map(motion => motion * scale) }
}

fn overreach(pose: Pose) -> F64 {
  corner = point(bay.half_span + bay.pier_width, bay.wall_top)
  travel = max(pose.piers.left.at(corner.mirrored()).length(), pose.piers.right.at(corner).length())
  var most = travel / longest_travel
  for joint in bay.arch_joints {
    most = max(most, pose.parting(joint).slip.abs() / longest_slip)
  }

  most
}
