import ./samples { gap, step, sunk, survey_of }

fn urgency(survey: Survey) -> Urgency { call_for(survey).urgency }

test "a fourth crack in the arch is urgent, but steps in the wall and the floor aren't" {
  var survey = sunk()
  expect urgency(survey) == :this_month
  survey.record(:right_springing, gap(:unclear))
  expect urgency(survey) == :today
}

test "one slipped stone is urgent, even if nobody can tell which way it went" {
  expect urgency(survey_of([(Joint.right_shoulder, step(:unclear))], :closed)) == :today
}

test "only a bay that was seen closed all over can wait for its next inspection" {
  expect urgency(survey_of([], :closed)) == :next_inspection
  expect urgency(survey_of([(Joint.wall, :unseen)], :closed)) == :this_month
}
