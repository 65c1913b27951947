// Chooses which joint to ask about next.
import ./diagnosis { standings }
import ./joints { Joint }
import ./prediction { Prediction, Sign }
import ./survey { Gap, Step, Survey }

// Of the joints that haven't been asked about, the one where the likely causes disagree most.
pub fn next_joint(survey: Survey, predictions: [Prediction]) -> Joint? {
  // The interview never repeats itself, and never ends with a joint left out.
  claim match result {
    some(joint) => survey.answer(joint) == :unasked
    none => every joint: Joint { survey.answer(joint) != :unasked }
  }

  field = contenders(survey, predictions)
  waiting = Joint.all.filter(joint => survey.answer(joint) == :unasked)
  waiting.min_by(joint => agreement(field, joint))
}

data Contender { prediction: Prediction, weight: Int }

// Each cause's best prediction. Its weight halves with each point of doubt beyond the leader's.
fn contenders(survey: Survey, predictions: [Prediction]) -> List<Contender> {
  ranked = standings(survey, predictions)
  least_doubt = ranked.map(it => it.doubt()).min() else 0
  ranked.map(it => Contender {
    prediction: predictions[it.index],
    weight: 2.pow(max(0, 12 - (it.doubt() - least_doubt))),
  })
}

// This goes with the chance that two contenders, picked by weight, would look the same here.
fn agreement(field: [Contender], joint: Joint) -> Int {
  var camps = Map<(Gap, Step), Int>()
  for contender in field {
    camps.get_or_insert(plain_look(contender.prediction.sign(joint)), 0) += contender.weight
  }

  camps.values().sum(weight => weight * weight)
}

fn plain_look(sign: Sign) -> (Gap, Step) {
  (
    if sign.is_gap_plain { sign.gap } else { :shut },
    if sign.is_step_plain { sign.step } else { :flush },
  )
}
