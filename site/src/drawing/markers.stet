// The numbered discs beside the joints, and the cracks that the mason reported.
import ../model/bay { Seam }
import ../model/plane { Point, point }
import ../model/pose { Pose }
import ../rules/fit { Verdict }
import ../rules/joints { Joint }
import ../rules/survey { Answer, Crack, Gap }
import ./figure { line, polygon, transform }

pub table Tone | label: Str {
  unasked      | "Not asked"
  unseen       | "Not seen"
  closed       | "Closed"
  cracked      | "Cracked"
  explained    | "Explained"
  unexplained  | "Unexplained"
  missing      | "Closed, but expected to crack"
}

pub table tone_of(answer: Answer) -> Tone {
  :unasked    => :unasked
  :unseen     => :unseen
  :closed     => :closed
  :cracked(_) => :cracked
}

pub table judged_tone(verdict: Verdict) -> Tone {
  :explained      => :explained
  :unexplained    => :unexplained
  :missing        => :missing
  :rightly_closed => :closed
  :unchecked      => :unseen
}

// A marker shows a joint as closed only if it was seen closed, whatever was predicted there.
claim every answer: Answer {
  (tone_of(answer) is :closed | :missing) == (answer == :closed)
}

claim every verdict: Verdict {
  (judged_tone(verdict) is :closed | :missing) == (verdict is :rightly_closed | :missing)
}

pub view Marker(joint: Joint, pose: Pose, tone: Tone, label: Str, is_current: Bool, on.pick) {
  <g
    class="marker {tone.name}"
    class.current={is_current}
    transform={figure.upright_at(marker_place(joint, pose))}
    role="button"
    tabindex="0"
    aria-label={label}
    on.click={on.pick()}
    on.keydown.enter={on.pick()}
    on.keydown.space.prevent={on.pick()}
  >
    <circle class="halo" r="44"/>
    <circle class="disc" r="25"/>
    <text y="9">"{joint.number()}"</text>
  </g>
}

// A marker sits just off the top of its joint, and goes along when the joint moves.
pub fn marker_place(joint: Joint, pose: Pose) -> Point {
  seam = bay.seam(joint)
  travel = (pose.motion(seam.left) + pose.motion(seam.right)).at(seam.top) * 0.5
  match joint {
    :left_floor => seam.top + point(0.5, 0.45)
    :right_floor => seam.top + point(-0.5, 0.45)
    else => seam.top + seam.along() * 0.46 + travel
  }
}

pub view Legend(tones: [Tone]) {
  <ul class="legend" aria-label="Key">
    for tone in tones key tone.name { <li class={tone.name}><i></i>{tone.label}</li> }
  </ul>
}

// A symbol for a crack as it was reported, whatever the model makes of it.
pub view ReportedCrack(joint: Joint, crack: Crack, pose: Pose, tone: Tone) {
  live seam = bay.seam(joint)

  <g
    class="reported {tone.name}"
    data-joint={joint.number()}
    transform={transform(pose.motion(@seam.left))}
  >
    <path class="wedge" d={polygon(wedge(@seam, crack.gap))}/>
    if crack.step is :left_lower | :right_lower {
      <path class="slip" d={slip_arrows(@seam, crack.step == :left_lower)}/>
    }
  </g>
}

fn wedge(seam: Seam, gap: Gap) -> List<Point> {
  (top, bottom) = match gap {
    :shut => (0.01, 0.01)
    :wider_at_top => (0.1, 0.0)
    :wider_at_bottom => (0.0, 0.1)
    :even | :unclear => (0.055, 0.055)
  }

  across = seam.across()
  [
    seam.top - across * top,
    seam.top + across * top,
    seam.bottom + across * bottom,
    seam.bottom - across * bottom,
  ]
}

// Half an arrow on each side of the joint, pointing the way that side has gone.
fn slip_arrows(seam: Seam, is_left_lower: Bool) -> Text {
  right_goes = seam.along() * if is_left_lower { 1.0 } else { -1.0 }
  [1.0, -1.0]
    .map(side => {
      (outward, forward) = (seam.across() * side, right_goes * side)
      middle = seam.middle() + outward * 0.18
      line([
        middle - forward * 0.19,
        middle + forward * 0.19,
        middle + forward * 0.04 + outward * 0.11,
      ])
    })
    .join(" ")
}
