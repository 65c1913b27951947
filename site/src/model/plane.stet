// Points, small motions and forces in the plane of the bay. Lengths are in metres, and y points up.

pub data Point { x: F64 = 0.0, y: F64 = 0.0 }
pub Point is vector

pub fn point(x: F64, y: F64) -> Point { Point { x, y } }

pub fn Point.dot(self, other: Point) -> F64 { @x * other.x + @y * other.y }
pub fn Point.length(self) -> F64 { @dot(self).sqrt() }
pub fn Point.mirrored(self) -> Point { point(-@x, @y) }

// A small motion of a rigid block: a shift, and an anticlockwise turn about the origin. Cracks are
// millimetres wide in a bay that's metres high, so motions can simply be added and scaled.
pub data Motion { x: F64 = 0.0, y: F64 = 0.0, turn: F64 = 0.0 }
pub Motion is vector

pub fn shift(by: Point) -> Motion { Motion { x: by.x, y: by.y } }

pub fn turn_about(pivot: Point, turn: F64) -> Motion {
  Motion { x: turn * pivot.y, y: -turn * pivot.x, turn }
}

// How far the block's point at `place` travels.
pub fn Motion.at(self, place: Point) -> Point { point(@x - @turn * place.y, @y + @turn * place.x) }

pub fn Motion.mirrored(self) -> Motion { Motion { x: -@x, y: @y, turn: -@turn } }

// A force, with its anticlockwise moment about the origin.
pub data Force { x: F64 = 0.0, y: F64 = 0.0, moment: F64 = 0.0 }
pub Force is vector

pub fn Force.work(self, motion: Motion) -> F64 {
  @x * motion.x + @y * motion.y + @moment * motion.turn
}

// Anything smaller than this is only rounding.
pub const rounding = 1e-9

// For each of three motions, the force that does a unit of work in it and none in the other two.
// These are the rows of an inverse matrix, so there are none if one motion is a mix of the others.
pub fn dual_forces(a: Motion, b: Motion, c: Motion) -> [Force; 3]? {
  determinant = idle_in(b, c).work(a)
  if determinant.abs() < rounding { return none }

  scale = 1.0 / determinant
  [idle_in(b, c) * scale, idle_in(c, a) * scale, idle_in(a, b) * scale]
}

// A force that does no work in either motion.
fn idle_in(a: Motion, b: Motion) -> Force {
  Force {
    x: a.y * b.turn - a.turn * b.y,
    y: a.turn * b.x - a.x * b.turn,
    moment: a.x * b.y - a.y * b.x,
  }
}

// The weight of a slab with this clockwise outline, where a square metre weighs one.
pub fn weight_of(outline: [Point]) -> Force {
  var weight = Force {}
  for i, a in outline {
    b = outline[(i + 1) % outline.size]
    area = (a.y * b.x - a.x * b.y) / 2.0
    weight += Force { y: -area, moment: -area * (a.x + b.x) / 3.0 }
  }

  weight
}

test "a turn leaves its pivot still, and swings a point above it to the left" {
  motion = turn_about(point(2.0, 1.0), 0.5)
  expect motion.at(point(2.0, 1.0)).length() == 0.0
  expect motion.at(point(2.0, 5.0)) == point(-2.0, 0.0)
}

test "each dual force works in its own motion alone" {
  motions = [
    turn_about(point(1.0, 2.0), 1.0), shift(point(3.0, 1.0)), turn_about(point(4.0, 0.0), 2.0),
  ]
  forces = dual_forces(motions[0], motions[1], motions[2]) else panic("they are independent")
  for i, force in forces {
    for j, motion in motions {
      expect force.work(motion).is_near(if i == j { 1.0 } else { 0.0 }, rounding)
    }
  }

  expect dual_forces(motions[0], motions[1], motions[0] + motions[1]) is none
}

test "a slab's weight acts through its middle" {
  weight = weight_of([point(1.0, 0.0), point(1.0, 3.0), point(3.0, 3.0), point(3.0, 0.0)])
  expect weight.y == -6.0 and weight.moment.is_near(-12.0, rounding)
}
