// Where the arch can crack and still carry its own weight.
//
// Masonry takes no tension. An arch follows its piers by giving way in three places, and it can
// only give way where its line of thrust touches an edge, or leans hard enough to beat friction.
// Any three such places fix that line. So this tries every three, and keeps those whose line stays
// inside the stone at all the other joints.
import ./bay { Seam, arch_joints, ring_depth, seam, stone_count }
import ./plane { Force, Motion, Point, dual_forces, rounding, shift, turn_about, weight_of }

// Nobody knows the mortar's state beforehand, so both are tried.
pub table Mortar | friction: F64 {
  firm           | 0.6
  perished       | 0.3
}

// No real arch is cut as truly as this one, and its hinges often turn up a joint away from the
// theory's. So the thrust may stray outside by this share of the ring's depth, which is 5 cm, and
// friction may be higher by as much.
const tolerance = 0.085

pub type Way = opens_at_top | opens_at_bottom | left_slides | right_slides

// One way for one joint to give. `index` is the joint's place in `arch_joints`.
pub data Release { index: Int, way: Way }

// How everything to the right of the joint moves, for a crack that's one unit wide or long.
pub fn Release.motion(self) -> Motion {
  joint = arch_seams[@index]
  match @way {
    :opens_at_top => turn_about(joint.bottom, -1.0 / ring_depth)
    :opens_at_bottom => turn_about(joint.top, 1.0 / ring_depth)
    :left_slides => shift(joint.along())
    :right_slides => shift(joint.along() * -1.0)
  }
}

// The joint holds while the force across it does positive work in this motion, and gives at zero.
fn Release.limit(self, mortar: Mortar) -> Motion {
  if @way is :opens_at_top | :opens_at_bottom { return @motion() }
  @motion() + shift(arch_seams[@index].across() * mortar.friction)
}

const arch_seams: List<Seam> = arch_joints.map(seam)

// For each joint, the weight of all the stones to its left.
const loads: List<Force> = List.filled_by(stone_count + 1, weight_before)

fn weight_before(index: Int) -> Force {
  var total = Force {}
  for stone in 0..index { total += weight_of(bay.outline(stone)) }
  total
}

const releases: List<Release> = List
  .filled_by(stone_count + 1, index => index)
  .flat_map(index => Way.all.map(way => Release { index, way }))

// A way for the cracked arch to stand. `thrust` is the left pier's push on the arch, and
// `overshoot` is how much of the tolerance that needs.
pub data Stance { releases: [Release; 3], thrust: Force, mortar: Mortar, overshoot: F64 }

// Every stance. Firm mortar's come first, and within each, those that are nearest to the theory.
pub const stances: List<Stance> = Mortar.all.flat_map(stances_with)

fn stances_with(mortar: Mortar) -> List<Stance> {
  var found = List<Stance>()
  for i in 0..releases.size {
    for j in i + 1..releases.size {
      for k in j + 1..releases.size {
        if stance([releases[i], releases[j], releases[k]], mortar) is some(it) { found.push(it) }
      }
    }
  }

  // Rounding keeps a stance and its mirror image in the same order on every machine.
  found.sorted_by(it => (it.overshoot * 1e6).round().to_int_clamped())
}

fn stance(chosen: [Release; 3], mortar: Mortar) -> Stance? {
  duals = try dual_forces(chosen[0].limit(mortar), chosen[1].limit(mortar), chosen[2].limit(mortar))
  var thrust = Force {}
  for i, release in chosen {
    thrust -= duals[i] * loads[release.index].work(release.limit(mortar))
  }

  var overshoot = 0.0
  for release in releases {
    overshoot = max(overshoot, -(try margin(thrust, release, mortar)))
    if overshoot > tolerance { return none }
  }

  Stance { releases: chosen, thrust, mortar, overshoot }
}

// How far a joint is from giving, as a share of the pressure on it. It's none if there's no
// pressure, since then the stones would part.
fn margin(thrust: Force, release: Release, mortar: Mortar) -> F64? {
  force = thrust + loads[release.index]
  pressure = force.work(shift(arch_seams[release.index].across()))
  if pressure < rounding { return none }
  force.work(release.limit(mortar)) / pressure
}

// Where the line of thrust crosses each of the arch's joints.
pub fn thrust_line(thrust: Force) -> List<Point> {
  List.filled_by(arch_seams.size, index => {
    share = margin(thrust, Release { index, way: :opens_at_top }, :firm)
      else panic("a stance presses on every joint")
    arch_seams[index].bottom + arch_seams[index].along() * (share * ring_depth)
  })
}
