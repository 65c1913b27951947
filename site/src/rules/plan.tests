import ./diagnosis { diagnose }
import ./samples { gap, predictions, step, sunk, survey_of }

test "unexplained cracks are gauged first, then the rest, then the pier and the span" {
  var survey = survey_of([(Joint.wall, gap(:even))], :unseen)
  survey.other_cracks.push("In the capital")
  expect gauges(diagnose(survey, predictions)) == [
    Gauge.crack(:elsewhere("In the capital")),
    Gauge.crack(:joint(:wall)),
    Gauge.pier(:left_spread),
    Gauge.pier(:right_spread),
    Gauge.span,
  ]
}

test "a bay with no cracks still gets a baseline" {
  expect gauges(diagnose(survey_of([], :closed), predictions))
    == [Gauge.pier(:left_sank), Gauge.pier(:right_sank), Gauge.span]
}

test "a fourth crack in the arch is urgent, but steps in the wall and the floor aren't" {
  var survey = sunk()
  expect urgency(survey) == :this_month
  survey.record(:right_springing, gap(:unclear))
  expect urgency(survey) == :today
}

test "one slipped stone is urgent, even if nobody can tell which way it went" {
  expect urgency(survey_of([(Joint.right_shoulder, step(:unclear))], :closed)) == :today
}

test "only a bay that was seen closed all over can wait for its next inspection" {
  expect urgency(survey_of([], :closed)) == :next_inspection
  expect urgency(survey_of([(Joint.wall, :unseen)], :closed)) == :this_month
}
