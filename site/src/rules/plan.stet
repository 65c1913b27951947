// Where to put gauges, and how soon to call the engineer.
import ./alarm { alarms, is_alarming }
import ./diagnosis { Diagnosis, Place, diagnose, no_single_fits }
import ./fit { credible, doubt_of, fits }
import ./gauge { Gauge, mount_for }
import ./joints { Joint }
import ./logbook { Letter }
import ./movement { Cause, Movement }
import ./prediction { Prediction }
import ./survey { Survey }
import ./trend { confirmations }

// What a gauge is there to watch. `pier` is that one movement, and `span` is the distance between
// the capitals.
pub type Target = crack(Place) | pier(Movement) | span

pub table target_of(gauge: Gauge) -> Target {
  :across(joint, _) => :crack(:joint(joint))
  :noted(note, _)   => :crack(:elsewhere(note))
  :pier(movement)   => :pier(movement)
  :span             => :span
}

// The gauges that the survey calls for, in the usual order.
pub fn gauges(survey: Survey, found: Diagnosis) -> List<Gauge> {
  // Each target has a gauge of its own.
  spec wanted = targets(found)
  claim result.size == wanted.size
  claim every index, gauge in result { target_of(gauge) == wanted[index] }

  watched = targets(found)
  List.filled_by(watched.size, index => match watched[index] {
    :crack(:joint(joint)) =>
      Gauge.across(joint, mount_for(survey.crack(joint) else panic("only cracks are gauged")))
    :crack(:elsewhere(note)) =>
      Gauge.noted(note, twin: watched[..index].count(it => it == watched[index]))
    :pier(movement) => Gauge.pier(movement)
    :span => Gauge.span
  })
}

// Unexplained cracks come first, as the ones that are least understood.
pub fn targets(found: Diagnosis) -> List<Target> {
  // Every crack is watched, whether or not it's explained.
  claim every place in found.unexplained { result.has(:crack(place)) }
  claim every joint in found.explained { result.has(:crack(:joint(joint))) }

  // Two cracks that were noted in the same words get a gauge each.
  claim result.count(target => target is :crack(_)) == found.unexplained.size + found.explained.size

  // No gauge is put across a joint that isn't listed as cracked.
  claim every joint: Joint {
    if result.has(:crack(:joint(joint))) {
      found.explained.has(joint) or found.unexplained.has(:joint(joint))
    }
  }

  // Every suspected movement is measured directly, so that the readings can settle a tie.
  claim if found.proposal is some(best) {
    is_gauged(best.cause, result) and every rival in found.rivals { is_gauged(rival.cause, result) }
  }

  claim if found.proposal is none { is_gauged(:pair(:left_sank, :right_sank), result) }
  claim every pair in found.fitting_pairs { is_gauged(pair, result) }

  // No survey is so clean that there's nothing to watch.
  claim result.has(:span)

  on_cracks = found.unexplained.map(place => Target.crack(place))
    + found.explained.map(joint => Target.crack(:joint(joint)))
  on_cracks + on_piers(found) + [Target.span]
}

fn on_piers(found: Diagnosis) -> List<Target> {
  claim every target in result { target is :pier(_) }
  claim if found.proposal is some(best) {
    is_gauged(best.cause, result) and every rival in found.rivals { is_gauged(rival.cause, result) }
  }

  claim if found.proposal is none { is_gauged(:pair(:left_sank, :right_sank), result) }
  claim every pair in found.fitting_pairs { is_gauged(pair, result) }

  suspects = found.suspects()
  measured = Movement.all.filter(
    movement => is_worth_measuring(movement, suspects) or is_part_of(movement, found.fitting_pairs)
  )
  measured.map(movement => Target.pier(movement))
}

spec fn is_gauged(cause: Cause, plan: [Target]) -> Bool {
  match cause {
    :single(only) => plan.has(:pier(only))
    :pair(first, second) => plan.has(:pier(first)) and plan.has(:pier(second))
  }
}

// From the survey to the plan: no reported crack goes unwatched, and nor does any movement that's
// as likely as the proposed one.
pub proof fn nothing_goes_unwatched(survey: Survey, predictions: [Prediction]) {
  found = diagnose(survey, predictions)
  plan = targets(found)
  claim every joint: Joint { plan.has(:crack(:joint(joint))) == survey.is_cracked(joint) }
  claim every note in survey.other_cracks { plan.has(:crack(:elsewhere(note))) }
  claim if found.proposal is some(best) {
    every one in predictions {
      if credible(one, survey)
          and doubt_of(one, survey) <= doubt_of(predictions[best.index], survey) {
        is_gauged(one.cause, plan)
      }
    }
  }
}

// Whatever is proposed, two movements that would account for everything are both measured, unless
// one alone would do.
pub proof fn no_pair_that_fits_goes_unwatched(survey: Survey, predictions: [Prediction]) {
  claim if no_single_fits(survey, predictions) {
    every one in predictions {
      if fits(one, survey) { is_gauged(one.cause, targets(diagnose(survey, predictions))) }
    }
  }
}

// With no suspect, both piers are levelled, since the span shows only leaning and spreading.
fn is_worth_measuring(movement: Movement, suspects: [Cause]) -> Bool {
  if suspects.is_empty() { return movement.manner == :sank }
  is_part_of(movement, suspects)
}

pub fn is_part_of(movement: Movement, causes: [Cause]) -> Bool {
  causes.any(cause => cause.movements().has(movement))
}

// There's no case for a bay that needs no engineer, or no more readings.
pub table Urgency | days_between_readings: Int {
  today           | 1
  this_month      | 14
  next_inspection | 90
}

claim every urgency: Urgency { 1 <= urgency.days_between_readings <= 90 }

// An arch stands on three hinges, but a fourth can let it fold.
const too_many_hinges = 4

// This goes by the cracks alone, so a movement that explains a crack never makes it less urgent.
pub fn urgency(survey: Survey) -> Urgency {
  // A stone of the arch that has slid can't wait. Nor can four cracked joints there, or three while
  // another of its joints is unseen. Nothing else clears people out.
  spec cracked =
    Joint.all.count(joint => joint.is_in_arch() and survey.answer(joint) is :cracked(_))
  spec is_partly_hidden = any joint: Joint {
    joint.is_in_arch() and survey.answer(joint) is :unasked | :unseen
  }

  claim (result == :today)
    == (cracked >= 4 or cracked == 3 and is_partly_hidden or has_slipped_stone(survey))

  claim (result == :next_inspection)
    == (survey.other_cracks.is_empty() and every joint: Joint { survey.answer(joint) == :closed })

  if has_slipped_stone(survey) or cracks_in_arch(survey) >= too_many_hinges { return :today }
  if not could_hide_fourth_crack(survey).is_empty() { return :today }
  if survey.crack_count() > 0 or not survey.unchecked().is_empty() {
    :this_month
  } else {
    :next_inspection
  }
}

pub fn urgency_with_readings(survey: Survey) -> Urgency {
  claim (result == :today) == (urgency(survey) == :today or not alarms(survey.logbook).is_empty())
  claim if alarms(survey.logbook).is_empty() and confirmations(survey.logbook).is_empty() {
    result == urgency(survey)
  }

  // A pier that's shown to be moving never waits, whatever the survey says.
  claim if not confirmations(survey.logbook).is_empty() {
    result is :today | :this_month and result.days_between_readings <= 14
  }

  // No reading can put off the engineer, or the next reading.
  claim Int(result) <= Int(urgency(survey))
  claim result.days_between_readings <= urgency(survey).days_between_readings

  if not alarms(survey.logbook).is_empty() { return :today }
  match urgency(survey) {
    :next_inspection if not confirmations(survey.logbook).is_empty() => :this_month
    by_the_cracks => by_the_cracks
  }
}

// From the saved visits to the advice: this holds for any figure of any gauge, whether or not the
// survey still calls for it.
pub proof fn no_jump_or_drift_waits(
  survey: Survey,
  letter: Letter,
  channel: Size,
  from: Int,
  to: Int,
) {
  claim if is_alarming(survey.logbook.visits, letter, channel, from, to) {
    urgency_with_readings(survey) == :today
  }
}

// An unseen joint never counts as closed. If a look at any one joint could show four cracks in the
// arch, the call for an engineer doesn't wait for that look.
pub proof fn no_hidden_crack_delays_the_call(survey: Survey, hidden: Joint, after_a_look: Survey) {
  require survey.answer(hidden) is :unasked | :unseen
  require every joint: Joint {
    joint == hidden or after_a_look.answer(joint) == survey.answer(joint)
  }

  claim if Joint.all.count(joint => joint.is_in_arch() and after_a_look.is_cracked(joint)) >= 4 {
    urgency(survey) == :today
  }

  count_differs_at(
    Joint.all,
    Int(hidden),
    joint => joint.is_in_arch() and survey.is_cracked(joint),
    joint => joint.is_in_arch() and after_a_look.is_cracked(joint),
  )
}

pub fn has_slipped_stone(survey: Survey) -> Bool {
  claim result == any joint: Joint {
    joint.is_in_arch() and survey.answer(joint) is :cracked(crack) and crack.step != :flush
  }

  Joint.all.any(
    joint => joint.is_in_arch() and survey.crack(joint) is some(crack) and crack.step != :flush
  )
}

// The joints that nobody has seen, where a crack would be the arch's fourth.
pub fn could_hide_fourth_crack(survey: Survey) -> List<Joint> {
  spec cracked =
    Joint.all.count(joint => joint.is_in_arch() and survey.answer(joint) is :cracked(_))
  claim every joint: Joint {
    result.has(joint)
      == (cracked == 3 and joint.is_in_arch() and survey.answer(joint) is :unasked | :unseen)
  }

  if cracks_in_arch(survey) != too_many_hinges - 1 { return [] }
  survey.unchecked().filter(joint => joint.is_in_arch())
}

fn cracks_in_arch(survey: Survey) -> Int {
  Joint.all.count(joint => joint.is_in_arch() and survey.is_cracked(joint))
}
