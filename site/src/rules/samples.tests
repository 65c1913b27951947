// Surveys and predictions for the other tests to share.
import ../model/catalogue
import ./joints { Joint }
import ./prediction { Prediction }
import ./survey { Answer, Crack, Gap, Step, Survey }

pub const predictions: List<Prediction> = catalogue.build().predictions

pub fn gap(shape: Gap) -> Answer { :cracked(Crack { gap: shape }) }
pub fn step(way: Step) -> Answer { :cracked(Crack { step: way }) }

// A survey with these answers, and `rest` for every other joint.
pub fn survey_of(answers: [(Joint, Answer)], rest: Answer) -> Survey {
  var survey = Survey {}
  for joint in Joint.all { survey.record(joint, rest) }
  for (joint, answer) in answers { survey.record(joint, answer) }
  survey
}

// What a mason would report of a bay that had cracked just as predicted, missing what's faint.
pub fn seen_in(prediction: Prediction) -> Survey {
  var survey = Survey {}
  for joint in Joint.all {
    sign = prediction.sign(joint)
    survey.record(
      joint,
      if not sign.is_plain() {
        :closed
      } else {
        :cracked(Crack {
          gap: if sign.is_gap_plain { sign.gap } else { :shut },
          step: if sign.is_step_plain { sign.step } else { :flush },
        })
      },
    )
  }

  survey
}

// The cracks of a left pier that has sunk.
pub fn sunk() -> Survey {
  survey_of(
    [
      (:left_floor, step(:left_lower)),
      (:left_springing, gap(:wider_at_bottom)),
      (:left_of_keystone, gap(:wider_at_bottom)),
      (:right_upper_haunch, gap(:wider_at_top)),
      (:wall, step(:left_lower)),
    ],
    :closed,
  )
}
