// The plan's gauges, drawn where they're to be fitted.
import ../model/bay { half_span, plinth_face, springing_height }
import ../model/plane { Motion, Point, point }
import ../model/pose { Pose }
import ../rules/gauge { Gauge, Spot }
import ../rules/joints { Joint }
import ../rules/movement { Movement }
import ./figure { line, upright_at }
import ./markers { marker_place }

// A gauge is drawn as a line between its two fixings, with its letter nearby.
data Fitting { from: Point, to: Point, label_at: Point }

// `neighbours` counts the gauges that are drawn before it at the same joint.
pub view GaugeMark(gauge: Gauge, tag: Str, neighbours: Int, pose: Pose) {
  if fitting(gauge, neighbours, pose) is some(it) {
    <g class="gauge" data-tag={tag}>
      <path class="edging" d={line([it.from, it.to])}/>
      <path class="wire" d={line([it.from, it.to])}/>
      for i, end in [it.from, it.to] key i { <circle cx={end.x} cy={end.y} r="0.075"/> }
      <g class="tag" transform={upright_at(it.label_at)}>
        <rect x="-24" y="-24" width="48" height="48" rx="8"/>
        <text y="9">{tag}</text>
      </g>
    </g>
  }
}

// It's none for a crack away from the joints, whose place is known only in words.
fn fitting(gauge: Gauge, neighbours: Int, pose: Pose) -> Fitting? {
  match gauge {
    :noted(_, _) => none
    :across(joint, mount) => across_joint(joint, mount.spot, neighbours, pose)
    :pier(movement) => on_pier(movement, pose)
    :span => {
      capital = point(half_span, springing_height - 0.25)
      (from, to) = (
        capital.mirrored() + pose.piers.left.at(capital.mirrored()),
        capital + pose.piers.right.at(capital),
      )
      Fitting { from, to, label_at: from + (to - from) * 0.22 }
    }
  }
}

fn across_joint(joint: Joint, spot: Spot, neighbours: Int, pose: Pose) -> Fitting {
  seam = bay.seam(joint)
  share = match spot {
    :top => 0.8
    :bottom => 0.2
    :middle | :each_end => 0.5
  }

  middle = seam.bottom + (seam.top - seam.bottom) * share
  (left, right) = (middle - seam.across() * 0.24, middle + seam.across() * 0.24)
  Fitting {
    from: left + pose.motion(seam.left).at(left),
    to: right + pose.motion(seam.right).at(right),
    label_at: marker_place(joint, pose) + to_next_label(joint) * F64(neighbours),
  }
}

// The letters at one joint stand in a line, which runs to where there's room.
fn to_next_label(joint: Joint) -> Point {
  match joint.kind {
    :floor => point(0.0, 0.66)
    :bed => point(0.0, -0.66)
    :ring => bay.seam(joint).along() * 0.85
    :wall => point(0.66, 0.0)
  }
}

fn on_pier(movement: Movement, pose: Pose) -> Fitting {
  if movement.side == :left { return on_left_pier(movement, pose.piers.left) }
  Fitting { from, to, label_at } = on_left_pier(movement, pose.piers.right.mirrored())
  Fitting { from: from.mirrored(), to: to.mirrored(), label_at: label_at.mirrored() }
}

fn on_left_pier(movement: Movement, motion: Motion) -> Fitting {
  fixing = match movement.manner {
    :sank => point(-half_span - bay.pier_width, 0.3)
    :leaned => point(-half_span - bay.pier_width - 0.15, springing_height - 0.1)
    :spread => point(-plinth_face - 0.1, 0.12)
  }

  from = fixing + motion.at(fixing)
  match movement.manner {
    :sank => Fitting { from, to: point(-5.05, from.y), label_at: point(-5.0, from.y + 0.42) }
    :leaned => Fitting { from, to: point(from.x, 1.1), label_at: point(from.x - 0.35, 2.2) }
    :spread => Fitting { from, to: point(0.0, 0.12), label_at: point(-1.3, -0.25) }
  }
}
