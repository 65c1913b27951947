// The bay itself. Its colours are in stonework.css.
import ../model/bay { half_span, pier_width, springing_height, wall_top }
import ../model/plane { Point, point }
import ../model/pose { Pose }
import ./figure { lancet, line, polygon, transform }

const outer_face: F64 = half_span + pier_width

// Draws the bay in a pose, with `children` over it in the model's coordinates. `behind_arch` goes
// over the wall but under the arch, which stands in front of it.
pub view Elevation(pose: Pose, label: Str, children: view(), behind_arch: view() = view() {}) {
  <svg class="elevation" viewBox="-530 -1065 1060 1235" role="group" aria-label={label}>
    <Patterns/>
    <g transform="scale(100 -100)">
      <Aisle/>
      <Ground/>
      for stone in 0..bay.stone_count {
        <path
          class="backing"
          transform={transform(pose.stones[stone])}
          d={line(bay.curve(stone, bay.ring_depth + 0.1))}
        />
      }
      <g class="left-pier" transform={transform(pose.piers.left)}><Pier/></g>
      <g class="right-pier" transform={transform(pose.piers.right)}>
        <g transform="scale(-1 1)"><Pier/></g>
      </g>
      behind_arch()
      for stone in 0..bay.stone_count {
        <g class="voussoir" transform={transform(pose.stones[stone])}><Voussoir stone={stone}/></g>
      }
      children()
    </g>
  </svg>
}

view Patterns() {
  <defs>
    <pattern id="ashlar" width="1.8" height="0.9" patternUnits="userSpaceOnUse">
      <rect class="wall-stone" width="1.8" height="0.9"/>
      <path class="weathered" d="M 0 0 h 0.9 v 0.45 h -0.9 Z"/>
      <path class="course" d="M 0 0.01 h 1.8 M 0 0.45 h 1.8 M 0.01 0 v 0.45 M 0.9 0 v 0.45"/>
      <path class="course" d="M 0.45 0.45 v 0.45 M 1.35 0.45 v 0.45"/>
    </pattern>
    <pattern id="soil" width="0.24" height="0.24" patternUnits="userSpaceOnUse">
      <path class="hatch" d="M 0 0 l 0.24 0.24"/>
    </pattern>
    <pattern id="glass" width="0.36" height="1.04" patternUnits="userSpaceOnUse">
      <rect class="blue" width="0.36" height="1.04"/>
      <path class="gold" d="M 0.18 0 l 0.18 0.26 l -0.18 0.26 l -0.18 -0.26 Z"/>
      <path class="green" d="M 0.18 0.52 l 0.18 0.26 l -0.18 0.26 l -0.18 -0.26 Z"/>
    </pattern>
  </defs>
}

// What's seen through the arch, and a mason to give the scale.
view Aisle() {
  <rect class="aisle" x="-3.8" width="7.6" height="8.6"/>
  <path class="reveal" d={lancet(0.0, 2.2, 2.1, 2.3)}/>
  <g class="glazing">
    <path d={lancet(-0.45, 2.4, 0.72, 2.0)}/>
    <path d={lancet(0.45, 2.4, 0.72, 2.0)}/>
    <circle cy="5.42" r="0.42"/>
  </g>
  <path class="daylight" d="M -0.81 2.4 h 1.62 L 2 0 h -3 Z"/>
  <g class="mason" transform="translate(-0.75 0)">
    <circle cx="0.02" cy="1.61" r="0.115"/>
    <path d="M -0.16 1.4 q 0.16 0.12 0.32 0 L 0.2 0.7 H -0.2 Z"/>
    <path class="limbs" d="M -0.09 0.75 L -0.13 0.05 M 0.09 0.75 L 0.14 0.05"/>
    <path class="limbs" d="M 0.13 1.37 L 0.38 1.46 L 0.56 1.72 M -0.14 1.37 L -0.26 0.88"/>
  </g>
}

view Ground() {
  <rect class="soil" x="-5.3" y="-1.7" width="10.6" height="1.7" rx="0.08"/>
  <rect fill="url(#soil)" x="-5.3" y="-1.7" width="10.6" height="1.7"/>
  <rect
    class="stone"
    x={-bay.plinth_face}
    y={-bay.paving_depth}
    width={2.0 * bay.plinth_face}
    height={bay.paving_depth}
  />
  for slab in -2..=2 {
    <path class="course" d="M {F64(slab) * 0.8} 0 v {-bay.paving_depth}"/>
  }
}

// The left pier, with the half of the wall that it carries.
view Pier() {
  <path class="wall" d={polygon(wall_outline())}/>
  <Carving/>
  <rect class="stone" x={-outer_face} width={pier_width} height={springing_height}/>
  for shaft in 0..3 {
    <rect
      class="shaft"
      x={-outer_face + 0.14 + F64(shaft) * 0.42}
      width="0.28"
      height={springing_height}
    />
  }
  for course in 2..6 {
    <path class="course" d="M {-outer_face} {F64(course) * 0.52} h {pier_width}"/>
  }
  <g transform="translate({-outer_face} {springing_height})">
    <path class="stone" d="M 0 -0.55 q 0 0.3 -0.12 0.4 h 1.64 q -0.12 -0.1 -0.12 -0.4 Z"/>
    <rect class="stone" x="-0.15" y="-0.15" width="1.7" height="0.15"/>
    <rect class="stone" x="-0.05" y="-0.62" width="1.5" height="0.08" rx="0.04"/>
  </g>
  <path class="stone" d={polygon(plinth_outline())}/>
  <path class="course" d="M {-outer_face - bay.plinth_overhang} 0.4 H {-bay.plinth_face}"/>
}

// A blind arcade along the top of the wall, and a quatrefoil below it.
view Carving() {
  for opening in 0..6 {
    <path class="recess" d={lancet(-3.55 + F64(opening) * 0.6, 8.72, 0.42, 0.42)}/>
  }
  <rect class="stone" x={-outer_face - 0.08} y="8.55" width={outer_face + 0.08} height="0.13"/>
  <rect
    class="stone"
    x={-outer_face - 0.14}
    y={wall_top - 0.17}
    width={outer_face + 0.14}
    height="0.17"
  />
  <g transform="translate(-3.2 7.7)">
    <circle class="stone" r="0.48"/>
    <path
      class="recess"
      d="M -0.15 -0.15 a 0.17 0.17 0 1 1 0.3 0 a 0.17 0.17 0 1 1 0 0.3 a 0.17 0.17 0 1 1 -0.3 0 a 0.17 0.17 0 1 1 0 -0.3"
    />
  </g>
}

view Voussoir(stone: bay.Stone) {
  <path class="stone" d={polygon(bay.outline(stone))}/>
  <path class="moulding" d={line(bay.curve(stone, 0.12))}/>
  <path class="course" d={line(bay.curve(stone, 0.47))}/>
}

fn wall_outline() -> List<Point> {
  List.filled_by(17, quarter => bay.on_ring(F64(quarter) / 4.0, bay.ring_depth)) + [
    bay.apex(bay.ring_depth),
    point(0.0, wall_top),
    point(-outer_face, wall_top),
    point(-outer_face, springing_height),
  ]
}

fn plinth_outline() -> List<Point> {
  (outer, inner) = (-outer_face - bay.plinth_overhang, -bay.plinth_face)
  [
    point(outer, -bay.footing_depth), point(outer, 0.4), point(-outer_face, 0.62),
    point(-half_span, 0.62), point(inner, 0.4), point(inner, -bay.footing_depth),
  ]
}
