// What's drawn over the bay to show a movement.
import ../model/bay
import ../model/plane { Point, point }
import ../model/pose { Pose }
import ../model/thrust { thrust_line }
import ../rules/joints { Joint }
import ../rules/movement { Manner, Movement }
import ./figure { line, polygon }

// The space that has opened between a joint's two blocks. `is_explained` says that this crack was
// reported, and isn't only predicted.
pub view Opening(joint: Joint, pose: Pose, is_explained: Bool) {
  <path
    class="opening"
    class.explained={is_explained}
    data-joint={joint.number()}
    d={polygon(between_faces(joint, pose))}
  />
}

fn between_faces(joint: Joint, pose: Pose) -> List<Point> {
  seam = bay.seam(joint)
  (left, right) = (pose.motion(seam.left), pose.motion(seam.right))
  [
    seam.bottom + left.at(seam.bottom),
    seam.top + left.at(seam.top),
    seam.top + right.at(seam.top),
    seam.bottom + right.at(seam.bottom),
  ]
}

// The outline of the bay as it was built.
pub view Ghost() {
  <path class="ghost-line" d={line(half_outline())}/> <path
    class="ghost-line"
    d={line(half_outline().map(it => it.mirrored()))}
  />
}

fn half_outline() -> List<Point> {
  outer_face = -bay.half_span - bay.pier_width
  [
    point(0.0, bay.wall_top),
    point(outer_face, bay.wall_top),
    point(outer_face, 0.0),
    point(-bay.half_span, 0.0),
  ]
    + List.filled_by(17, quarter => bay.on_ring(F64(quarter) / 4.0, 0.0))
    + [bay.apex(0.0)]
}

// Each point of the line goes along with the block on its left.
pub view ThrustLine(pose: Pose) {
  live points = thrust_line(pose.thrust)
  live moved = List.filled_by(
    @points.size,
    i => @points[i] + pose.motion(bay.seam(bay.arch_joints[i]).left).at(@points[i]),
  )

  <path class="thrust" d={line(@moved)}/>
}

// An arrow beside the pier, drawn for the left one and mirrored for the right.
pub view Arrow(movement: Movement) {
  <path
    class="arrow"
    data-movement={movement.name}
    transform={if movement.side == :left { "scale(1 1)" } else { "scale(-1 1)" }}
    d={arrow_path(movement.manner)}
  />
}

table arrow_path(manner: Manner) -> Str {
  :sank   => "M -3.3 2.1 V 0.7 m -0.3 0.35 l 0.3 -0.35 l 0.3 0.35"
  :leaned => "M -3.2 5.9 q -0.9 0.1 -1.7 -0.4 m 0.14 0.44 l -0.14 -0.44 l 0.46 -0.06"
  :spread => "M -3.4 -0.3 H -4.9 m 0.35 0.3 l -0.35 -0.3 l 0.35 -0.3"
}
