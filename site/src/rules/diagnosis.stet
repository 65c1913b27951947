// Chooses the movement to propose, and accounts for every crack.
import ./fit { Fit, credible, doubt_of, fits, joints_with, measure }
import ./joints { Joint }
import ./movement { Cause, Movement }
import ./prediction { Prediction }
import ./survey { Note, Survey }
import ./trend { Confirmation, confirmations, is_pier_moving }

// How many of a cause's movements the gauges have confirmed.
fn support(cause: Cause, confirmed: [Confirmation]) -> Int {
  claim result == match cause {
    :single(only) => one_if_confirmed(only, confirmed)
    :pair(first, second) => one_if_confirmed(first, confirmed) + one_if_confirmed(second, confirmed)
  }

  cause.movements().count(movement => confirmed.any(it => it.movement == movement))
}

spec fn one_if_confirmed(movement: Movement, confirmed: [Confirmation]) -> Int {
  if any it in confirmed { it.movement == movement } { 1 } else { 0 }
}

// The credible prediction with the least doubt. Of those that tie, it's the first with most
// support.
pub fn propose(survey: Survey, predictions: [Prediction]) -> Fit? {
  claim if result is some(best) {
    best.index < predictions.size and best.cause == predictions[best.index].cause
  }

  // Something is proposed just when some pattern is credible, and none that is has less doubt.
  claim match result {
    some(best) => credible(predictions[best.index], survey) and every other in predictions {
      if credible(other, survey) {
        doubt_of(predictions[best.index], survey) <= doubt_of(other, survey)
      }
    }
    none => every one in predictions { not credible(one, survey) }
  }

  // Readings choose only among those that tie, and the usual order decides between equals.
  spec shown = confirmations(survey.logbook)
  claim every index, other in predictions {
    if result is some(best)
        and credible(other, survey)
        and doubt_of(other, survey) == best.doubt() {
      support(other.cause, shown) <= support(best.cause, shown)
        and if index < best.index { support(other.cause, shown) < support(best.cause, shown) }
    }
  }

  // Its counts are that pattern's own.
  claim if result is some(best) { best == measure(survey, predictions[best.index], best.index) }

  // The proposal passes for a full fit just when it is one.
  claim if result is some(best) { best.is_exact() == fits(predictions[best.index], survey) }

  // Two movements are proposed only when no single one fits.
  claim if result is some(best) and best.cause.is_pair() {
    every other in predictions { other.cause.is_pair() or not fits(other, survey) }
  }

  // If a joint is cracked and one movement fits, then a single movement that fits is proposed.
  spec has_crack = any joint: Joint { survey.is_cracked(joint) }
  claim if has_crack and any one in predictions { not one.cause.is_pair() and fits(one, survey) } {
    result is some(best) and not best.cause.is_pair() and fits(predictions[best.index], survey)
  }

  // If a joint is cracked and anything fits, be it one movement or two, something is proposed.
  claim if has_crack and any one in predictions { fits(one, survey) } { result is not none }

  // Nobody is told that a pier has moved on the strength of no crack at all.
  claim if not has_crack { result is none }

  confirmed = confirmations(survey.logbook)
  var best: Fit? = none
  for index, prediction in predictions {
    invariant if best is some(leader) {
      leader.index < index
        and leader.is_credible()
        and leader.cause == predictions[leader.index].cause
        and leader.is_exact() == fits(predictions[leader.index], survey)
        and has_crack
    }

    invariant if best is some(leader) {
      leader == measure(survey, predictions[leader.index], leader.index)
    }

    invariant every earlier in predictions[..index] {
      if credible(earlier, survey) {
        best is some(leader) and leader.doubt() <= doubt_of(earlier, survey)
      }
    }

    invariant every earlier in predictions[..index] {
      if has_crack and not earlier.cause.is_pair() and fits(earlier, survey) {
        best is some(leader) and leader.doubt() == 0
      }
    }

    invariant every earlier in predictions[..index] {
      if has_crack and fits(earlier, survey) { best is not none }
    }

    found = measure(survey, prediction, index)
    if not found.is_credible() { continue }
    if best is some(leader) {
      if leader.doubt() < found.doubt() { continue }
      is_tie = leader.doubt() == found.doubt()
      if is_tie and support(leader.cause, confirmed) >= support(found.cause, confirmed) { continue }
    }

    best = found
  }

  best
}

// A reported crack.
pub type Place = joint(Joint) | elsewhere(Note)

pub data Diagnosis {
  proposal: Fit?,
  // The other causes that are just as likely.
  rivals: List<Fit>,
  // The pairs that fit fully, if no single movement does. A single one may still be the likelier.
  fitting_pairs: List<Cause>,
  explained: List<Joint>,
  unexplained: List<Place>,
  // The joints that the proposed movement should have cracked, which were seen to be closed.
  missing: List<Joint>,
  // The unexplained joints that the proposed movement wouldn't crack that way in any pattern.
  foreign: List<Joint>,
}

pub fn diagnose(survey: Survey, predictions: [Prediction]) -> Diagnosis {
  claim result.proposal == propose(survey, predictions)
  claim match result.proposal {
    some(best) => result.rivals == rivals_of(best, survey, predictions)
    none => result.rivals.is_empty()
  }

  claim result.fitting_pairs == pairs_that_fit(survey, predictions)

  // Whatever is as likely as the proposal is among its rivals.
  claim every other in predictions {
    if result.proposal is some(best) and is_as_likely(other, predictions[best.index], survey) {
      any rival in result.rivals { rival.cause == other.cause }
    }
  }

  // Every reported crack is in just one of the two lists, and no other joint is in either.
  claim every joint: Joint {
    if survey.is_cracked(joint) {
      result.explained.has(joint) != result.unexplained.has(:joint(joint))
    } else {
      not result.explained.has(joint) and not result.unexplained.has(:joint(joint))
    }
  }

  claim every note in survey.other_cracks { result.unexplained.has(:elsewhere(note)) }

  claim every place in result.unexplained {
    if place is :elsewhere(note) { survey.other_cracks.has(note) }
  }

  // Nothing is listed twice or made up, and two cracks that were noted in the same words stay two.
  claim result.explained.size + result.unexplained.size
    == Joint.all.count(joint => survey.is_cracked(joint)) + survey.other_cracks.size

  // A crack is called explained only if the movement that's proposed would make it.
  claim every joint in result.explained {
    result.proposal is some(best)
      and survey.answer(joint) is :cracked(crack)
      and predictions[best.index].sign(joint).explains(crack)
  }

  // Nor is a crack that it would make passed off as unexplained.
  claim every joint: Joint {
    if result.proposal is some(best)
        and survey.answer(joint) is :cracked(crack)
        and predictions[best.index].sign(joint).explains(crack) {
      result.explained.has(joint)
    }
  }

  // Every closed joint that the proposal would plainly crack is listed, and no other.
  claim every joint: Joint {
    result.missing.has(joint)
      == (result.proposal is some(best)
        and survey.answer(joint) == :closed
        and predictions[best.index].sign(joint).is_plain())
  }

  // A crack isn't put down to something else if the proposed movement could have made it.
  claim every joint in result.foreign {
    result.proposal is some(best)
      and survey.answer(joint) is :cracked(crack)
      and every one in predictions {
        one.cause != best.cause or not one.sign(joint).explains(crack)
      }
  }

  proposal = propose(survey, predictions)
  var rivals = List<Fit>(), explained = List<Joint>(), missing = List<Joint>()
  var foreign = List<Joint>()
  var left_over = Joint.all.filter(joint => survey.is_cracked(joint))
  if proposal is some(best) {
    rivals = rivals_of(best, survey, predictions)
    explained = joints_with(:explained, survey, predictions[best.index])
    left_over = joints_with(:unexplained, survey, predictions[best.index])
    missing = joints_with(:missing, survey, predictions[best.index])
    foreign = left_over.filter(joint => not could_make(best.cause, joint, survey, predictions))
  }

  unexplained = left_over.map(joint => Place.joint(joint))
    + survey.other_cracks.map(note => Place.elsewhere(note))
  prove every joint: Joint { unexplained.has(:joint(joint)) == left_over.has(joint) }
  fitting_pairs = pairs_that_fit(survey, predictions)
  Diagnosis { proposal, rivals, fitting_pairs, explained, unexplained, missing, foreign }
}

pub spec fn no_single_fits(survey: Survey, predictions: [Prediction]) -> Bool {
  every one in predictions { one.cause.is_pair() or not fits(one, survey) }
}

fn pairs_that_fit(survey: Survey, predictions: [Prediction]) -> List<Cause> {
  claim if no_single_fits(survey, predictions) {
    every one in predictions {
      if fits(one, survey) { result.has(one.cause) }
    }
  } else {
    result.is_empty()
  }

  claim every cause in result {
    cause.is_pair() and any one in predictions { one.cause == cause and fits(one, survey) }
  }

  // Each is named once, however many of its patterns fit.
  claim every later in 0..result.size {
    every earlier in 0..later { result[earlier] != result[later] }
  }

  var pairs = List<Cause>()
  for index, prediction in predictions {
    if not measure(survey, prediction, index).is_exact() { continue }
    if not prediction.cause.is_pair() { return [] }
    pairs.push_unique(prediction.cause)
  }

  pairs
}

// The proposed cause, and those that are just as likely.
pub fn Diagnosis.suspects(self) -> List<Cause> {
  (@proposal.map(best => [best] + @rivals) else []).map(it => it.cause)
}

fn could_make(cause: Cause, joint: Joint, survey: Survey, predictions: [Prediction]) -> Bool {
  survey.answer(joint) is :cracked(crack)
    and predictions.any(it => it.sign(joint).explains(crack) and it.cause.is_within(cause))
}

// No movement is named that explains none of the cracks.
pub proof fn a_proposal_explains_a_crack(survey: Survey, predictions: [Prediction]) {
  found = diagnose(survey, predictions)
  claim if found.proposal is not none {
    any joint: Joint { found.explained.has(joint) }
  }
}

// What the page may conclude. Proposing nothing isn't the same as ruling everything out.
pub type Outcome = proposed(Fit) | no_crack | too_little_seen | none_fits

pub fn Diagnosis.outcome(self, survey: Survey) -> Outcome {
  claim match result {
    :proposed(best) => @proposal == best
    else => @proposal is none
  }

  // Nobody who has reported a crack is told that there's none.
  claim (result == :no_crack)
    == (@proposal is none
      and survey.other_cracks.is_empty()
      and every joint: Joint { not survey.is_cracked(joint) })

  // A crack away from the joints settles nothing while a joint that wasn't seen may be cracked too.
  claim (result == :too_little_seen)
    == (@proposal is none
      and not survey.other_cracks.is_empty()
      and (every joint: Joint { not survey.is_cracked(joint) })
      and (any joint: Joint { survey.answer(joint) is :unasked | :unseen }))

  if @proposal is some(best) { return :proposed(best) }
  if Joint.all.any(joint => survey.is_cracked(joint)) { return :none_fits }
  if survey.other_cracks.is_empty() { return :no_crack }
  if survey.unchecked().is_empty() { :none_fits } else { :too_little_seen }
}

// Whether growth at this unexplained crack would show some other cause to be at work. It never
// points away from a movement that the readings confirm.
pub fn Diagnosis.points_to_another_cause(
  self,
  crack: Place,
  survey: Survey,
  confirmed: [Confirmation],
) -> Bool {
  match @outcome(survey) {
    :proposed(best) =>
      crack is :joint(joint) and @foreign.has(joint) and support(best.cause, confirmed) == 0
    :none_fits => not is_pier_moving(confirmed)
    :no_crack | :too_little_seen => false
  }
}

// The movements are never ruled out while one still fits. A pattern with no plain crack would fit
// a bay that's closed all over, but the catalogue has none.
pub proof fn nothing_that_fits_is_ruled_out(survey: Survey, predictions: [Prediction]) {
  claim if diagnose(survey, predictions).outcome(survey) == :none_fits {
    every one in predictions {
      if any joint: Joint { one.sign(joint).is_plain() } { not fits(one, survey) }
    }
  }
}

spec fn is_measured(found: Fit, survey: Survey, predictions: [Prediction]) -> Bool {
  found.index < predictions.size and found == measure(survey, predictions[found.index], found.index)
}

// Each cause at its best, with the likeliest first.
pub fn standings(survey: Survey, predictions: [Prediction]) -> List<Fit> {
  // Each has the counts of a real pattern, and no pattern of its cause would rank higher.
  claim every standing in result { is_measured(standing, survey, predictions) }
  claim every index, one in predictions {
    any standing in result {
      standing.cause == one.cause and rank(standing) <= rank(measure(survey, one, index))
    }
  }

  claim every i in 1..result.size { rank(result[i - 1]) <= rank(result[i]) }

  var best = Map<Cause, Fit>()
  for index, prediction in predictions {
    invariant every cause, standing in best {
      standing.cause == cause and is_measured(standing, survey, predictions)
    }

    invariant every at in 0..index {
      best.get(predictions[at].cause) is some(standing)
        and rank(standing) <= rank(measure(survey, predictions[at], at))
    }

    found = measure(survey, prediction, index)
    edit leader = best.get_or_insert(found.cause, found)
    if rank(found) < rank(leader) { leader = found }
  }

  best.values().sorted_by(rank)
}

// This orders fits as `propose` does by the cracks, and puts those that it would never choose last.
fn rank(found: Fit) -> (Bool, Int) { (not found.is_credible(), found.doubt()) }

// Whether `other` is a credible pattern of another cause, with no more doubt than the proposed one.
pub spec fn is_as_likely(other: Prediction, proposed: Prediction, survey: Survey) -> Bool {
  other.cause != proposed.cause
    and credible(other, survey)
    and doubt_of(other, survey) <= doubt_of(proposed, survey)
}

// The other causes that agree with the survey just as well as the proposal.
fn rivals_of(proposal: Fit, survey: Survey, predictions: [Prediction]) -> List<Fit> {
  proved require propose(survey, predictions) == proposal

  // Every explanation that's just as likely is named, and no other.
  claim every other in predictions {
    if is_as_likely(other, predictions[proposal.index], survey) {
      any rival in result { rival.cause == other.cause }
    }
  }

  claim every rival in result {
    is_measured(rival, survey, predictions)
      and is_as_likely(predictions[rival.index], predictions[proposal.index], survey)
  }

  // So a pair is never offered beside a single movement.
  claim every rival in result { rival.cause.is_pair() == proposal.cause.is_pair() }

  // Nor is a poor fit offered beside a full one, so the proposal's label holds for them all.
  claim every rival in result { rival.is_exact() == proposal.is_exact() }

  standings(survey, predictions).filter(
    it => it.cause != proposal.cause and it.is_credible() and it.doubt() == proposal.doubt()
  )
}

// The places in the catalogue of the patterns that explain this joint's crack, and are as likely as
// the proposal. They may be of its own cause or of any other.
pub fn likeliest_explanations(
  joint: Joint,
  proposal: Fit,
  survey: Survey,
  predictions: [Prediction],
) -> List<Size> {
  claim every index in result { index < predictions.size }
  claim every index, one in predictions {
    result.has(index)
      == (credible(one, survey)
        and doubt_of(one, survey) == proposal.doubt()
        and survey.answer(joint) is :cracked(crack)
        and one.sign(joint).explains(crack))
  }

  crack = survey.crack(joint) else return []
  var places = List<Size>()
  for index, prediction in predictions {
    if not prediction.sign(joint).explains(crack) { continue }
    found = measure(survey, prediction, index)
    if found.is_credible() and found.doubt() == proposal.doubt() { places.push(index) }
  }

  places
}
