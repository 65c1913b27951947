// How well one prediction agrees with a survey.
import ./joints { Joint, joint_count }
import ./movement { Cause }
import ./prediction { Prediction, Sign }
import ./survey { Answer, Survey }

// `missing` is a joint that should have cracked plainly, and was seen to be closed.
pub type Verdict = explained | unexplained | missing | rightly_closed | unchecked

pub fn verdict(answer: Answer, sign: Sign) -> Verdict {
  // A joint counts as closed if someone saw it closed, and in no other case.
  claim (result is :missing | :rightly_closed) == (answer == :closed)
  claim (result is :explained | :unexplained) == (answer is :cracked(_))

  // A plain gap is missed, and so is a plain step, but a faint one may just have been overlooked.
  claim (result == :missing) == (answer == :closed and (sign.is_gap_plain or sign.is_step_plain))

  match answer {
    :unasked | :unseen => :unchecked
    :closed => if sign.is_plain() { :missing } else { :rightly_closed }
    :cracked(crack) => if sign.explains(crack) { :explained } else { :unexplained }
  }
}

pub fn joints_with(wanted: Verdict, survey: Survey, prediction: Prediction) -> List<Joint> {
  claim every joint: Joint {
    result.has(joint) == (verdict(survey.answer(joint), prediction.sign(joint)) == wanted)
  }

  claim result.size == tally(wanted, Joint.all, survey, prediction)

  Joint.all.filter(joint => verdict(survey.answer(joint), prediction.sign(joint)) == wanted)
}

spec fn tally(wanted: Verdict, joints: [Joint], survey: Survey, prediction: Prediction) -> Int {
  joints.count(joint => verdict(survey.answer(joint), prediction.sign(joint)) == wanted)
}

// This is about any list of joints, so that the prover goes by induction and not case by case.
proof fn each_crack_has_one_verdict(joints: [Joint], survey: Survey, prediction: Prediction) {
  claim tally(:explained, joints, survey, prediction)
      + tally(:unexplained, joints, survey, prediction)
    == joints.count(joint => survey.is_cracked(joint))
}

pub type Count = Int where 0 <= it <= joint_count

// The number of joints with each verdict. `index` is the prediction's place in the catalogue.
pub data Fit { index: Size, cause: Cause, explained: Count, unexplained: Count, missing: Count }

// What it means for a movement to fit: it explains the crack at every joint that has one, and no
// joint that it would plainly crack was seen to be closed.
pub spec fn fits(prediction: Prediction, survey: Survey) -> Bool {
  every joint: Joint {
    match survey.answer(joint) {
      :cracked(crack) => prediction.sign(joint).explains(crack)
      :closed => not prediction.sign(joint).is_plain()
      else => true
    }
  }
}

// The measure that README.md gives, written out from the answers. The claims judge the code by it.
pub spec fn cracks_explained(prediction: Prediction, survey: Survey) -> Int {
  Joint.all.count(
    joint => survey.answer(joint) is :cracked(crack) and prediction.sign(joint).explains(crack)
  )
}

pub spec fn cracks_unexplained(prediction: Prediction, survey: Survey) -> Int {
  Joint.all.count(
    joint => survey.answer(joint) is :cracked(crack) and not prediction.sign(joint).explains(crack)
  )
}

pub spec fn cracks_missing(prediction: Prediction, survey: Survey) -> Int {
  Joint.all.count(joint => survey.answer(joint) == :closed and prediction.sign(joint).is_plain())
}

pub spec fn credible(prediction: Prediction, survey: Survey) -> Bool {
  cracks_missing(prediction, survey) < 2 * cracks_explained(prediction, survey)
}

pub spec fn doubt_of(prediction: Prediction, survey: Survey) -> Int {
  for_a_pair = if prediction.cause is :pair(_, _) { 3 } else { 0 }
  4 * cracks_unexplained(prediction, survey) + 2 * cracks_missing(prediction, survey) + for_a_pair
}

pub fn measure(survey: Survey, prediction: Prediction, index: Size) -> Fit {
  claim result.index == index and result.cause == prediction.cause
  claim result.is_exact() == fits(prediction, survey)
  claim result.explained + result.unexplained == Joint.all.count(joint => survey.is_cracked(joint))
  claim result.explained == cracks_explained(prediction, survey)
  claim result.unexplained == cracks_unexplained(prediction, survey)
  claim result.missing == cracks_missing(prediction, survey)
  claim result.is_credible() == credible(prediction, survey)
  claim result.doubt() == doubt_of(prediction, survey)

  proof each_crack_has_one_verdict(Joint.all, survey, prediction)
  proof verdicts_follow_the_measure(Joint.all, survey, prediction)
  Fit {
    index,
    cause: prediction.cause,
    explained: count(:explained, survey, prediction),
    unexplained: count(:unexplained, survey, prediction),
    missing: count(:missing, survey, prediction),
  }
}

proof fn verdicts_follow_the_measure(joints: [Joint], survey: Survey, prediction: Prediction) {
  claim tally(:explained, joints, survey, prediction) == joints.count(
    joint => survey.answer(joint) is :cracked(crack) and prediction.sign(joint).explains(crack)
  )
  claim tally(:unexplained, joints, survey, prediction) == joints.count(
    joint => survey.answer(joint) is :cracked(crack) and not prediction.sign(joint).explains(crack)
  )
  claim tally(:missing, joints, survey, prediction)
    == joints.count(joint => survey.answer(joint) == :closed and prediction.sign(joint).is_plain())
}

fn count(wanted: Verdict, survey: Survey, prediction: Prediction) -> Count {
  claim result == tally(wanted, Joint.all, survey, prediction)
  claim (result == 0) == every joint: Joint {
    verdict(survey.answer(joint), prediction.sign(joint)) != wanted
  }

  Joint.all.count(joint => verdict(survey.answer(joint), prediction.sign(joint)) == wanted)
}

pub fn Fit.is_exact(self) -> Bool { @unexplained == 0 and @missing == 0 }

// Lower is likelier. A missing crack weighs half as much as an unexplained one, since it may have
// been pointed up. A second movement has to earn its place, by explaining another crack or two
// closed joints. Its cost is odd, so a pair never ties with a single movement.
pub fn Fit.doubt(self) -> Int {
  4 * @unexplained + 2 * @missing + if @cause.is_pair() { 3 } else { 0 }
}

// Whether its explained cracks outweigh its missing ones. If not, it's better to propose nothing.
// Unexplained cracks don't count against it here, since they may have another cause.
pub fn Fit.is_credible(self) -> Bool { 2 * @explained > @missing }

// Whatever two predictions say about the joints that nobody saw, it can't favour either of them.
pub proof fn hidden_joints_carry_no_weight(survey: Survey, a: Prediction, b: Prediction) {
  require a.cause == b.cause
  require every joint: Joint {
    survey.answer(joint) is :unasked | :unseen or a.sign(joint) == b.sign(joint)
  }

  claim measure(survey, a, 0) == measure(survey, b, 0)

  prove every wanted: Verdict { count(wanted, survey, a) == count(wanted, survey, b) } by {
    count_same(
      Joint.all,
      joint => verdict(survey.answer(joint), a.sign(joint)) == wanted,
      joint => verdict(survey.answer(joint), b.sign(joint)) == wanted,
    )
  }
}

// A score goes by the joints that were seen, and by nothing else: not by whether a joint is hidden
// or not yet asked about, nor by a crack away from the joints.
pub proof fn only_seen_joints_count(a: Survey, b: Survey, prediction: Prediction) {
  require every joint: Joint {
    a.answer(joint) == b.answer(joint)
      or (a.answer(joint) is :unasked | :unseen) and (b.answer(joint) is :unasked | :unseen)
  }

  claim measure(a, prediction, 0) == measure(b, prediction, 0)

  prove every wanted: Verdict { count(wanted, a, prediction) == count(wanted, b, prediction) } by {
    count_same(
      Joint.all,
      joint => verdict(a.answer(joint), prediction.sign(joint)) == wanted,
      joint => verdict(b.answer(joint), prediction.sign(joint)) == wanted,
    )
  }
}
