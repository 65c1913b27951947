// What the engineer is told: how soon to come, why, and which parts of the page say so.
import ./alarm { Alarm, alarms, is_alarming }
import ./joints { Joint }
import ./logbook { Letter }
import ./survey { Survey }
import ./trend { confirmations, is_pier_moving }

// There's no case for a bay that needs no engineer, or no more readings.
pub table Urgency | days_between_readings: Int {
  today           | 1
  this_month      | 14
  next_inspection | 90
}

claim every urgency: Urgency { 1 <= urgency.days_between_readings <= 90 }

// Why the engineer is called. Where several hold, the first is the one that's given.
pub type Reason =
  | slipped_stone
  | four_cracks
  | hidden_fourth_crack(at: List<Joint>)
  | cracks
  | unseen_joints
  | moving_pier
  | all_closed

pub table Reason.urgency(self) -> Urgency {
  :slipped_stone or :four_cracks or :hidden_fourth_crack(_) => :today
  :cracks or :unseen_joints or :moving_pier => :this_month
  :all_closed                               => :next_inspection
}

// An alarm makes `urgency` today, whatever the reason's own is.
pub data Call { urgency: Urgency, reason: Reason, alarms: List<Alarm> }

pub fn call_for(survey: Survey) -> Call {
  spec by_the_survey = survey_reason(survey).urgency()
  spec is_moving = is_pier_moving(confirmations(survey.logbook))
  claim result.alarms == alarms(survey.logbook)
  claim (result.urgency == :today) == (by_the_survey == :today or not result.alarms.is_empty())
  claim if result.alarms.is_empty() { result.urgency == result.reason.urgency() }

  // A moving pier is the reason just when the survey would otherwise wait for the next inspection.
  claim result.reason
    == if is_moving and by_the_survey == :next_inspection {
      Reason.moving_pier
    } else {
      survey_reason(survey)
    }

  // A pier that's shown to be moving never waits, whatever the survey says.
  claim if is_moving {
    result.reason.urgency() != :next_inspection
      and result.urgency is :today | :this_month
      and result.urgency.days_between_readings <= 14
  }

  // No reading can put off the engineer, or the next reading.
  claim Int(result.urgency) <= Int(by_the_survey)
  claim result.urgency.days_between_readings <= by_the_survey.days_between_readings

  reason: Reason = match survey_reason(survey) {
    :all_closed if is_pier_moving(confirmations(survey.logbook)) => :moving_pier
    from_the_survey => from_the_survey
  }

  raised = alarms(survey.logbook)
  Call {
    urgency: if raised.is_empty() { reason.urgency() } else { :today },
    reason,
    alarms: raised,
  }
}

// A referral for today goes wherever warnings do. Any other is on the plan alone, where an alarm
// takes its place.
pub fn Call.shows_referral(self, is_on_plan: Bool) -> Bool {
  // A call for today is never hidden or set beside a later one, and the plan never lacks a call.
  claim if @reason.urgency() == :today { result }
  claim if result and not @alarms.is_empty() { @reason.urgency() == :today }
  claim if is_on_plan { result or not @alarms.is_empty() }

  @reason.urgency() == :today or is_on_plan and @alarms.is_empty()
}

// An arch stands on three hinges, but a fourth can let it fold.
const too_many_hinges = 4

// This goes by the cracks alone, so a movement that explains a crack never makes it less urgent.
fn survey_reason(survey: Survey) -> Reason {
  // A stone of the arch that has slid can't wait. Nor can four cracked joints there, or three while
  // another of its joints is unseen. Nothing else clears people out.
  spec cracked =
    Joint.all.count(joint => joint.is_in_arch() and survey.answer(joint) is :cracked(_))
  spec is_partly_hidden = any joint: Joint {
    joint.is_in_arch() and survey.answer(joint) is :unasked | :unseen
  }

  claim (result.urgency() == :today)
    == (cracked >= 4 or cracked == 3 and is_partly_hidden or has_slipped_stone(survey))

  claim (result.urgency() == :next_inspection)
    == (survey.other_cracks.is_empty() and every joint: Joint { survey.answer(joint) == :closed })

  // A stone that has slid is always the reason given. A hidden crack comes with where it could be.
  claim (result == :slipped_stone) == has_slipped_stone(survey)
  claim if result is :hidden_fourth_crack(at) {
    at == could_hide_fourth_crack(survey) and not at.is_empty()
  }

  if has_slipped_stone(survey) { return :slipped_stone }
  if cracks_in_arch(survey) >= too_many_hinges { return :four_cracks }
  hidden = could_hide_fourth_crack(survey)
  if not hidden.is_empty() { return :hidden_fourth_crack(hidden) }
  if survey.crack_count() > 0 { return :cracks }
  if survey.unchecked().is_empty() { :all_closed } else { :unseen_joints }
}

// From the saved visits to the advice: this holds for any figure of any gauge, whether or not the
// survey still calls for it.
pub proof fn no_jump_or_drift_waits(
  survey: Survey,
  letter: Letter,
  channel: Size,
  from: Int,
  to: Int,
) {
  claim if is_alarming(survey.logbook.visits, letter, channel, from, to) {
    call_for(survey).urgency == :today
  }
}

// An unseen joint never counts as closed. If a look at any one joint could show four cracks in the
// arch, the call for an engineer doesn't wait for that look.
pub proof fn no_hidden_crack_delays_the_call(survey: Survey, hidden: Joint, after_a_look: Survey) {
  require survey.answer(hidden) is :unasked | :unseen
  require every joint: Joint {
    joint == hidden or after_a_look.answer(joint) == survey.answer(joint)
  }

  claim if Joint.all.count(joint => joint.is_in_arch() and after_a_look.is_cracked(joint)) >= 4 {
    survey_reason(survey).urgency() == :today
  }

  count_differs_at(
    Joint.all,
    Int(hidden),
    joint => joint.is_in_arch() and survey.is_cracked(joint),
    joint => joint.is_in_arch() and after_a_look.is_cracked(joint),
  )
}

fn has_slipped_stone(survey: Survey) -> Bool {
  claim result == any joint: Joint {
    joint.is_in_arch() and survey.answer(joint) is :cracked(crack) and crack.step != :flush
  }

  Joint.all.any(
    joint => joint.is_in_arch() and survey.crack(joint) is some(crack) and crack.step != :flush
  )
}

// The joints that nobody has seen, where a crack would be the arch's fourth.
fn could_hide_fourth_crack(survey: Survey) -> List<Joint> {
  spec cracked =
    Joint.all.count(joint => joint.is_in_arch() and survey.answer(joint) is :cracked(_))
  claim every joint: Joint {
    result.has(joint)
      == (cracked == 3 and joint.is_in_arch() and survey.answer(joint) is :unasked | :unseen)
  }

  if cracks_in_arch(survey) != too_many_hinges - 1 { return [] }
  survey.unchecked().filter(joint => joint.is_in_arch())
}

fn cracks_in_arch(survey: Survey) -> Int {
  Joint.all.count(joint => joint.is_in_arch() and survey.is_cracked(joint))
}
