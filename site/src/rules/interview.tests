import ./diagnosis { diagnose }
import ./samples { gap, predictions, seen_in }

test "the interview opens with the wall, where the movements differ most" {
  expect next_joint(Survey {}, predictions) == Joint.wall
}

test "an even gap in the wall leads to the floor, which shows the pier that spread" {
  var survey = Survey {}
  survey.record(:wall, gap(:even))
  expect next_joint(survey, predictions) is some(:left_floor | :right_floor)
}

test "three questions are enough to single out any one movement" {
  for prediction in predictions.filter(it => not it.cause.is_pair()) {
    truth = seen_in(prediction)
    var survey = Survey {}
    for _ in 0..3 {
      joint = next_joint(survey, predictions) else panic("there are joints left")
      survey.record(joint, truth.answer(joint))
    }

    found = diagnose(survey, predictions)
    expect found.proposal?.cause == prediction.cause
    expect found.rivals.is_empty()
  }
}
