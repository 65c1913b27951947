// The shape of the bay: a pointed arch of nine stones on two piers, each of which carries half of
// the wall above. The origin is on the floor, under the keystone.
import ../rules/joints { Joint }
import ./plane { Point, point }

pub const half_span = 2.6
pub const pier_width = 1.4
pub const springing_height = 3.6
pub const wall_top = 9.8
pub const footing_depth = 0.7
pub const paving_depth = 0.35

// The plinth and the footing stand out from the pier by this much on each side.
pub const plinth_overhang = 0.2
pub const plinth_face: F64 = half_span - plinth_overhang

pub const ring_depth = 0.6
const ring_radius = 3.9

// Each stone but the keystone takes up this many degrees of its side's curve.
const stone_degrees = 16.0

pub const stone_count = 9
const keystone = 4

// Stones are numbered from the left springing.
pub type Stone = Int where 0 <= it < stone_count
pub type Block = floor | left_pier | stone(Stone) | right_pier

// The arch's joints from left to right, so that stone i lies between joints i and i + 1.
pub const arch_joints: List<Joint> = Joint.all.filter(joint => joint.is_in_arch())

// Where two blocks meet.
pub data Seam { left: Block, right: Block, bottom: Point, top: Point }

// A unit step along the joint, toward its top.
pub fn Seam.along(self) -> Point { (@top - @bottom) * (1.0 / (@top - @bottom).length()) }

// A unit step across the joint, into its right block.
pub fn Seam.across(self) -> Point { point(@along().y, -@along().x) }

pub fn Seam.middle(self) -> Point { (@top + @bottom) * 0.5 }

pub fn seam(joint: Joint) -> Seam {
  match joint {
    :left_floor => upright_seam(:left_pier, :floor, -plinth_face, -paving_depth, 0.0)
    :right_floor => upright_seam(:floor, :right_pier, plinth_face, -paving_depth, 0.0)
    :wall => upright_seam(:left_pier, :right_pier, 0.0, apex(ring_depth).y, wall_top)
    else => arch_seam(arch_joints.find(joint) else panic("the rest are in the arch"))
  }
}

fn upright_seam(left: Block, right: Block, x: F64, low: F64, high: F64) -> Seam {
  Seam { left, right, bottom: point(x, low), top: point(x, high) }
}

fn arch_seam(index: Int) -> Seam {
  Seam {
    left: if index == 0 { :left_pier } else { :stone(index - 1) },
    right: if index == stone_count { :right_pier } else { :stone(index) },
    bottom: on_ring(F64(index), 0.0),
    top: on_ring(F64(index), ring_depth),
  }
}

// The point at `position` along the ring, counted in stones from the left springing, and `depth`
// from the underside. On the keystone, only its two ends are counted this way.
pub fn on_ring(position: F64, depth: F64) -> Point {
  if position > F64(keystone) {
    return on_ring(F64(stone_count) - position, depth).mirrored()
  }

  angle = (position * stone_degrees).to_radians()
  radius = ring_radius + depth
  point(ring_radius - half_span - radius * angle.cos(), springing_height + radius * angle.sin())
}

// Where the two sides' curves meet, at `depth` from the underside.
pub fn apex(depth: F64) -> Point {
  (radius, offset) = (ring_radius + depth, ring_radius - half_span)
  point(0.0, springing_height + (radius * radius - offset * offset).sqrt())
}

// A line through a stone from its left joint to its right, at `depth` from the underside.
pub fn curve(stone: Stone, depth: F64) -> List<Point> {
  start = F64(stone)
  if stone == keystone {
    return [on_ring(start, depth), apex(depth), on_ring(start + 1.0, depth)]
  }

  List.filled_by(5, quarter => on_ring(start + F64(quarter) / 4.0, depth))
}

// A stone's outline, clockwise.
pub fn outline(stone: Stone) -> List<Point> {
  curve(stone, ring_depth) + curve(stone, 0.0).reversed()
}
