// Where to put gauges.
import ./diagnosis { Diagnosis, Place, diagnose, no_single_fits }
import ./fit { credible, doubt_of, fits }
import ./gauge { Gauge, mount_for }
import ./joints { Joint }
import ./movement { Cause, Movement }
import ./prediction { Prediction }
import ./survey { Survey }

// What a gauge is there to watch. `pier` is that one movement, and `span` is the distance between
// the capitals.
pub type Target = crack(Place) | pier(Movement) | span

pub table target_of(gauge: Gauge) -> Target {
  :across(joint, _) => :crack(:joint(joint))
  :noted(note, _)   => :crack(:elsewhere(note))
  :pier(movement)   => :pier(movement)
  :span             => :span
}

// The gauges that the survey calls for, in the usual order.
pub fn gauges(survey: Survey, found: Diagnosis) -> List<Gauge> {
  // Each target has a gauge of its own.
  spec wanted = targets(found)
  claim result.size == wanted.size
  claim every index, gauge in result { target_of(gauge) == wanted[index] }

  watched = targets(found)
  List.filled_by(watched.size, index => match watched[index] {
    :crack(:joint(joint)) =>
      Gauge.across(joint, mount_for(survey.crack(joint) else panic("only cracks are gauged")))
    :crack(:elsewhere(note)) =>
      Gauge.noted(note, twin: watched[..index].count(it => it == watched[index]))
    :pier(movement) => Gauge.pier(movement)
    :span => Gauge.span
  })
}

// Unexplained cracks come first, as the ones that are least understood.
pub fn targets(found: Diagnosis) -> List<Target> {
  // Every crack is watched, whether or not it's explained.
  claim every place in found.unexplained { result.has(:crack(place)) }
  claim every joint in found.explained { result.has(:crack(:joint(joint))) }

  // Two cracks that were noted in the same words get a gauge each.
  claim result.count(target => target is :crack(_)) == found.unexplained.size + found.explained.size

  // No gauge is put across a joint that isn't listed as cracked.
  claim every joint: Joint {
    if result.has(:crack(:joint(joint))) {
      found.explained.has(joint) or found.unexplained.has(:joint(joint))
    }
  }

  // Every suspected movement is measured directly, so that the readings can settle a tie.
  claim if found.proposal is some(best) {
    is_gauged(best.cause, result) and every rival in found.rivals { is_gauged(rival.cause, result) }
  }

  claim if found.proposal is none { is_gauged(:pair(:left_sank, :right_sank), result) }
  claim every pair in found.fitting_pairs { is_gauged(pair, result) }

  // No survey is so clean that there's nothing to watch.
  claim result.has(:span)

  on_cracks = found.unexplained.map(place => Target.crack(place))
    + found.explained.map(joint => Target.crack(:joint(joint)))
  on_cracks + on_piers(found) + [Target.span]
}

fn on_piers(found: Diagnosis) -> List<Target> {
  claim every target in result { target is :pier(_) }
  claim if found.proposal is some(best) {
    is_gauged(best.cause, result) and every rival in found.rivals { is_gauged(rival.cause, result) }
  }

  claim if found.proposal is none { is_gauged(:pair(:left_sank, :right_sank), result) }
  claim every pair in found.fitting_pairs { is_gauged(pair, result) }

  suspects = found.suspects()
  measured = Movement.all.filter(
    movement => is_worth_measuring(movement, suspects) or is_part_of(movement, found.fitting_pairs)
  )
  measured.map(movement => Target.pier(movement))
}

spec fn is_gauged(cause: Cause, plan: [Target]) -> Bool {
  match cause {
    :single(only) => plan.has(:pier(only))
    :pair(first, second) => plan.has(:pier(first)) and plan.has(:pier(second))
  }
}

// From the survey to the plan: no reported crack goes unwatched, and nor does any movement that's
// as likely as the proposed one.
pub proof fn nothing_goes_unwatched(survey: Survey, predictions: [Prediction]) {
  found = diagnose(survey, predictions)
  plan = targets(found)
  claim every joint: Joint { plan.has(:crack(:joint(joint))) == survey.is_cracked(joint) }
  claim every note in survey.other_cracks { plan.has(:crack(:elsewhere(note))) }
  claim if found.proposal is some(best) {
    every one in predictions {
      if credible(one, survey)
          and doubt_of(one, survey) <= doubt_of(predictions[best.index], survey) {
        is_gauged(one.cause, plan)
      }
    }
  }
}

// Whatever is proposed, two movements that would account for everything are both measured, unless
// one alone would do.
pub proof fn no_pair_that_fits_goes_unwatched(survey: Survey, predictions: [Prediction]) {
  claim if no_single_fits(survey, predictions) {
    every one in predictions {
      if fits(one, survey) { is_gauged(one.cause, targets(diagnose(survey, predictions))) }
    }
  }
}

// With no suspect, both piers are levelled, since the span shows only leaning and spreading.
fn is_worth_measuring(movement: Movement, suspects: [Cause]) -> Bool {
  if suspects.is_empty() { return movement.manner == :sank }
  is_part_of(movement, suspects)
}

pub fn is_part_of(movement: Movement, causes: [Cause]) -> Bool {
  causes.any(cause => cause.movements().has(movement))
}
