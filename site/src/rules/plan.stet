// Where to put gauges, and how soon to call the engineer.
import ./diagnosis { Diagnosis, Place }
import ./joints { Joint }
import ./movement { Cause, Movement }
import ./survey { Survey }

// `pier` measures that one movement, and `span` is the distance between the capitals.
pub type Gauge = crack(Place) | pier(Movement) | span

// `suspects` are the proposed cause and its rivals. Unexplained cracks come first, as the ones that
// are least understood.
pub fn gauges(found: Diagnosis, suspects: [Cause]) -> List<Gauge> {
  // Every crack is watched, whether or not it's explained.
  claim every place in found.unexplained { result.has(:crack(place)) }
  claim every joint in found.explained { result.has(:crack(:joint(joint))) }

  // Every suspected movement is measured directly, so that the readings can settle a tie.
  claim every cause in suspects {
    every movement in cause.movements() { result.has(:pier(movement)) }
  }

  // No survey is so clean that there's nothing to watch.
  claim result.has(:span)

  on_cracks = found.unexplained.map(place => Gauge.crack(place))
    + found.explained.map(joint => Gauge.crack(:joint(joint)))
  on_piers = Movement.all.filter(movement => is_worth_measuring(movement, suspects))
  on_cracks + on_piers.map(movement => Gauge.pier(movement)) + [Gauge.span]
}

// With no suspect, both piers are levelled, since the span shows only leaning and spreading.
fn is_worth_measuring(movement: Movement, suspects: [Cause]) -> Bool {
  if suspects.is_empty() { return movement.manner == :sank }
  suspects.any(cause => cause.movements().has(movement))
}

// There's no case for a bay that needs no engineer, or no more readings.
pub table Urgency | days_between_readings: Int {
  today           | 1
  this_month      | 14
  next_inspection | 90
}

claim every urgency: Urgency { 1 <= urgency.days_between_readings <= 90 }

// An arch stands on three hinges, but a fourth can let it fold.
const too_many_hinges = 4

// This goes by the survey alone, so a movement that explains a crack never makes it less urgent.
pub fn urgency(survey: Survey) -> Urgency {
  claim every joint: Joint {
    if joint.is_in_arch() and survey.answer(joint) is :cracked(crack) and crack.step != :flush {
      result == :today
    }
  }

  // Four cracked joints in the arch can't wait either, and nothing else clears people out.
  spec cracked =
    Joint.all.count(joint => joint.is_in_arch() and survey.answer(joint) is :cracked(_))
  claim (result == :today) == (cracked >= 4 or has_slipped_stone(survey))

  claim (result == :next_inspection)
    == (survey.other_cracks.is_empty() and every joint: Joint { survey.answer(joint) == :closed })

  if has_slipped_stone(survey) or cracks_in_arch(survey) >= too_many_hinges { return :today }
  if survey.crack_count() > 0 or not survey.unchecked().is_empty() {
    :this_month
  } else {
    :next_inspection
  }
}

pub fn has_slipped_stone(survey: Survey) -> Bool {
  claim result == any joint: Joint {
    joint.is_in_arch() and survey.answer(joint) is :cracked(crack) and crack.step != :flush
  }

  Joint.all.any(
    joint => joint.is_in_arch() and survey.crack(joint) is some(crack) and crack.step != :flush
  )
}

fn cracks_in_arch(survey: Survey) -> Int {
  Joint.all.count(joint => joint.is_in_arch() and survey.is_cracked(joint))
}
