// A small picture of one joint, as it would look for each answer.
import ../model/bay
import ../rules/joints { Joint }
import ../rules/survey { Gap, Step }

// The two stones are drawn side by side with the joint's top upward, and then turned to its slope.
pub view CloseUp(joint: Joint, gap: Gap = :shut, step: Step = :flush, is_hidden: Bool = false) {
  live along = bay.seam(joint).along()
  live slope = @along.x.atan2(@along.y).to_degrees()

  <svg
    class="close-up"
    class.doubtful={is_hidden or gap == :unclear or step == :unclear}
    viewBox="-40 -40 80 80"
    aria-hidden="true"
  >
    <g transform="rotate({@slope.to_fixed(0)})">
      (top, bottom) = half_widths(gap)
      drop = left_drop(step)
      if gap != :shut {
        <path
          class="void"
          d="M {-top} {drop - 17} L {top} {-drop - 17} L {bottom} {17 - drop} L {-bottom} {17 + drop} Z"
        />
      }
      <path class="stone" d="M {-top} {drop - 17} h -25 L {-bottom - 25} {17 + drop} h 25 Z"/>
      <path class="stone" d="M {top} {-drop - 17} h 25 L {bottom + 25} {17 - drop} h -25 Z"/>
      if gap == :shut and step != :flush { <path class="shear" d="M 0 -23 V 23"/> }
    </g>
    if is_hidden or gap == :unclear or step == :unclear { <text y="12">"?"</text> }
  </svg>
}

// Half of the gap at the top, and half of it at the bottom.
table half_widths(gap: Gap) -> (Int, Int) {
  :shut             => (0, 0)
  :wider_at_top     => (7, 1)
  :wider_at_bottom  => (1, 7)
  :even or :unclear => (4, 4)
}

table left_drop(step: Step) -> Int {
  :flush or :unclear => 0
  :left_lower        => 6
  :right_lower       => -6
}
