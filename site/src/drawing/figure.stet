// Turns the model's points and motions into SVG. The drawing uses the model's own coordinates.
import ../model/plane { Motion, Point }

// An open path through the points.
pub fn line(points: [Point]) -> Text {
  "M " + points.map(it => "{it.x.to_fixed(3)} {it.y.to_fixed(3)}").join(" L ")
}

pub fn polygon(points: [Point]) -> Text { line(points) + " Z" }

// This moves each point just as the model does. A true rotation would look the same, but would
// pull the stones of a hinge apart once it's exaggerated.
pub fn transform(motion: Motion) -> Text {
  numbers = [1.0, motion.turn, -motion.turn, 1.0, motion.x, motion.y]
  "matrix({numbers.map(it => it.round_to(3) + 0.0).map(it => it.to_fixed(3)).join(" ")})"
}

// For lettering, which is drawn in centimetres and has to be the right way up.
pub fn upright_at(place: Point) -> Text {
  "translate({place.x.to_fixed(3)} {place.y.to_fixed(3)}) scale(0.01 -0.01)"
}

// A pointed opening with its sill centred on (x, y), and straight sides that are `height` tall.
pub fn lancet(x: F64, y: F64, width: F64, height: F64) -> Text {
  (half, rise) = (width / 2.0, width * 0.866)
  arc = "a {width} {width} 0 0 0 {half}"
  "M {x - half} {y} v {height} {arc} {rise} {arc} {-rise} v {-height} Z"
}

expect line([plane.point(0.0, 1.0), plane.point(2.5, -1.0)]) == "M 0.000 1.000 L 2.500 -1.000"
expect transform(Motion { x: 1.0, turn: 0.25 }) == "matrix(1.000 0.250 -0.250 1.000 1.000 0.000)"
