// How every block moves when the piers do.
import ../rules/joints { Joint }
import ../rules/movement { Movement }
import ./bay { Block }
import ./plane { Force, Motion, dual_forces, point, rounding, shift, turn_about }
import ./thrust { Mortar, Stance, stances }

pub data Piers { left: Motion = Motion {}, right: Motion = Motion {} }
pub Piers is vector

// The movement at the size that carries the pier's springing one unit down or outward.
pub fn piers_after(movement: Movement) -> Piers {
  // A pier leans when the ground gives under its outer edge, so it turns about its inner one.
  toe = point(-bay.plinth_face, -bay.footing_depth)
  on_the_left = match movement.manner {
    :sank => shift(point(0.0, -1.0))
    :leaned => turn_about(toe, 1.0 / (bay.springing_height - toe.y))
    :spread => shift(point(-1.0, 0.0))
  }

  match movement.side {
    :left => Piers { left: on_the_left }
    :right => Piers { right: on_the_left.mirrored() }
  }
}

pub data Pose { piers: Piers, stones: List<Motion>, thrust: Force, mortar: Mortar }

pub fn at_rest() -> Pose {
  Pose {
    piers: Piers {},
    stones: List.filled(bay.stone_count, Motion {}),
    thrust: Force {},
    mortar: :firm,
  }
}

pub fn Pose.motion(self, block: Block) -> Motion {
  match block {
    :floor => Motion {}
    :left_pier => @piers.left
    :stone(stone) => @stones[stone]
    :right_pier => @piers.right
  }
}

// How far a joint opens at each end, and how far its left block drops past its right.
pub data Parting { top: F64, bottom: F64, slip: F64 }

pub fn Parting.width(self) -> F64 { max(@top, @bottom) }

pub fn Pose.parting(self, joint: Joint) -> Parting {
  seam = bay.seam(joint)
  apart = @motion(seam.right) - @motion(seam.left)
  Parting {
    top: apart.at(seam.top).dot(seam.across()),
    bottom: apart.at(seam.bottom).dot(seam.across()),
    slip: apart.at(seam.middle()).dot(seam.along()),
  }
}

// Every way for the arch to follow the piers, with the likeliest first.
pub fn poses(piers: Piers) -> List<Pose> {
  simple = stances.filter_map(stance => follow(piers, stance))
  var found = List<Pose>()
  for i, pose in simple {
    // Where one line of thrust suits two poses, the arch may do some of each. That's how it cracks
    // on both sides of the keystone.
    for other in simple[i + 1..] {
      if shares_thrust(pose, other) { found.push(halfway(pose, other)) }
    }

    found.push(pose)
  }

  found
}

// Sizes the stance's three cracks so that the arch still meets both piers. It's none if one of
// them would have to go backward, since stone can't be crushed here, nor slide against the thrust.
fn follow(piers: Piers, stance: Stance) -> Pose? {
  cracks = stance.releases.map(release => release.motion())
  duals = try dual_forces(cracks[0], cracks[1], cracks[2])
  sizes = duals.map(dual => dual.work(piers.right - piers.left))
  if sizes.any(size => size < -rounding) { return none }

  var stones = List.filled(bay.stone_count, piers.left)
  for i, release in stance.releases {
    for stone in release.index..bay.stone_count { stones[stone] += cracks[i] * sizes[i] }
  }

  Pose { piers, stones, thrust: stance.thrust, mortar: stance.mortar }
}

fn shares_thrust(a: Pose, b: Pose) -> Bool {
  difference = a.thrust - b.thrust
  a.mortar == b.mortar and difference.x.abs() + difference.y.abs() + difference.moment.abs() < 1e-6
}

fn halfway(a: Pose, b: Pose) -> Pose {
  Pose { ..a, stones: List.filled_by(bay.stone_count, i => (a.stones[i] + b.stones[i]) * 0.5) }
}
