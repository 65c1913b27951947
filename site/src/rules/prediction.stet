// What a movement would leave for a mason to see.
import ./joints { Joint, joint_count }
import ./movement { Cause }
import ./survey { Crack, Gap, Step }

// What one joint would show. A gap or a step that isn't plain is small enough to be overlooked, so
// it can explain what was seen, but isn't missed if it wasn't.
pub data Sign {
  gap: Gap = :shut,
  step: Step = :flush,
  is_gap_plain: Bool = false,
  is_step_plain: Bool = false,
}

pub fn Sign.is_cracked(self) -> Bool { @gap != :shut or @step != :flush }

pub fn Sign.is_plain(self) -> Bool { @is_gap_plain or @is_step_plain }

pub fn Sign.explains(self, crack: Crack) -> Bool {
  // All that was reported has to be predicted, and all that would be plain has to be reported.
  spec is_gap_predicted =
    crack.gap == :shut or @gap != :shut and (crack.gap == :unclear or crack.gap == @gap)
  spec is_step_predicted =
    crack.step == :flush or @step != :flush and (crack.step == :unclear or crack.step == @step)
  spec is_overlooked =
    @is_gap_plain and crack.gap == :shut or @is_step_plain and crack.step == :flush
  claim result == (is_gap_predicted and is_step_predicted and not is_overlooked)

  gap_agrees = match crack.gap {
    :shut => not @is_gap_plain
    :unclear => @gap != :shut
    else => crack.gap == @gap
  }

  step_agrees = match crack.step {
    :flush => not @is_step_plain
    :unclear => @step != :flush
    else => crack.step == @step
  }

  gap_agrees and step_agrees
}

// Only the joints that a pattern cracks are drawn and listed, so none that it explains is left out.
pub proof fn a_still_joint_explains_nothing(sign: Sign, crack: Crack) {
  claim if sign.explains(crack) { sign.is_cracked() }
}

// One pattern of cracks that a cause could make. A cause has several, since its hinges may form at
// different joints, and two movements may be mixed in different amounts.
pub data Prediction { cause: Cause, signs: [Sign; joint_count] }

pub fn Prediction.sign(self, joint: Joint) -> Sign { @signs[Int(joint)] }

test "a crack has to show what's plain, and may leave out what's faint" {
  sign = Sign { gap: :wider_at_top, step: :right_lower, is_gap_plain: true }
  expect sign.explains(Crack { gap: :wider_at_top })
  expect sign.explains(Crack { gap: :unclear, step: :right_lower })
  expect not sign.explains(Crack { step: :right_lower })
  expect not sign.explains(Crack { gap: :even })
  expect not sign.explains(Crack { gap: :wider_at_top, step: :left_lower })
}

test "a crack whose shape is unclear still has to be of the right sort" {
  step = Sign { step: :left_lower, is_step_plain: true }
  expect step.explains(Crack { step: :unclear })
  expect not step.explains(Crack { gap: :unclear })
  expect not step.explains(Crack { gap: :unclear, step: :left_lower })
}
