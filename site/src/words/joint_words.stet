// Where a joint is and what was seen there, in a mason's words.
import ../rules/diagnosis { Place }
import ../rules/gauge { End }
import ../rules/joints { Joint }
import ../rules/survey { Answer, Gap, Step }

pub fn joint_label(joint: Joint) -> Text { "{joint.number()}. {joint.title}" }

pub fn place_label(place: Place) -> Text {
  match place {
    :joint(joint) => joint_label(joint)
    :elsewhere(note) => note
  }
}

pub table where_to_look(joint: Joint) -> Str {
  :wall                                     => "Look at the upright joint that runs from the point of the arch to the top of the wall."
  :left_floor or :right_floor               => "Look where the paving meets the plinth. Lift any matting first."
  :left_springing or :right_springing       => "Look at the flat bed where the arch sits on its capital."
  :left_lower_haunch or :right_lower_haunch => "Look at the first joint above the capital, about a fifth of the way up the curve."
  :left_upper_haunch or :right_upper_haunch => "Look at the second joint above the capital, a little under halfway up the curve."
  :left_shoulder or :right_shoulder         => "Look at the third joint above the capital, about two thirds of the way up the curve."
  :left_of_keystone or :right_of_keystone   => "Look beside the topmost stone. Binoculars and a raking light will help."
}

pub fn top_of(joint: Joint) -> Str {
  if joint.kind == :bed { "outer edge" } else { "top" }
}

pub fn bottom_of(joint: Joint) -> Str {
  if joint.kind == :bed { "inner edge" } else { "bottom" }
}

pub fn end_of(joint: Joint, end: End) -> Str {
  if end == :top { top_of(joint) } else { bottom_of(joint) }
}

pub fn gap_words(joint: Joint, gap: Gap) -> Text {
  match gap {
    :shut => "no gap"
    :wider_at_top => "a gap wider at the {top_of(joint)}"
    :wider_at_bottom => "a gap wider at the {bottom_of(joint)}"
    :even => "an even gap"
    :unclear => "a gap of unclear shape"
  }
}

pub fn step_words(joint: Joint, step: Step) -> Text {
  match step {
    :flush => "no step"
    :left_lower => "a step with {slide_words(joint, :left_lower)}"
    :right_lower => "a step with {slide_words(joint, :right_lower)}"
    :unclear => "a step of unclear direction"
  }
}

// In the arch, the upper stone is on a joint's right on the way up, and on its left on the way
// down.
pub fn slide_words(joint: Joint, step: Step) -> Str {
  is_left_half = joint.number() <= Joint.left_of_keystone.number()
  is_outer_lower = is_left_half == (step == :left_lower)
  match joint {
    :wall => if step == :left_lower { "the left side lower" } else { "the right side lower" }
    :left_floor | :right_floor => if is_outer_lower { "the pier lower" } else { "the floor lower" }
    :left_of_keystone | :right_of_keystone => if is_outer_lower {
      "the keystone higher"
    } else {
      "the keystone lower"
    }
    else => if is_outer_lower {
      "the upper stone slid outward"
    } else {
      "the upper stone slid inward"
    }
  }
}

pub fn crack_words(joint: Joint, gap: Gap, step: Step) -> Text {
  if step == :flush { return gap_words(joint, gap) }
  if gap == :shut { return step_words(joint, step) }
  "{gap_words(joint, gap)}, and {step_words(joint, step)}"
}

pub fn answer_words(joint: Joint, answer: Answer) -> Text {
  claim if answer is :unasked | :unseen {
    result.starts_with("not ") and not result.contains("closed")
  }

  match answer {
    :unasked => "not asked yet"
    :unseen => "not seen"
    :closed => "closed"
    :cracked(crack) => crack_words(joint, crack.gap, crack.step)
  }
}
