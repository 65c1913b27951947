import ./diagnosis { diagnose }
import ./gauge { Mount }
import ./joints { Joint }
import ./samples { gap, predictions, survey_of }

test "unexplained cracks are gauged first, then the rest, then the pier and the span" {
  var survey = survey_of([(Joint.wall, gap(:even))], :unseen)
  survey.other_cracks.push("In the capital")
  expect targets(diagnose(survey, predictions)) == [
    Target.crack(:elsewhere("In the capital")),
    Target.crack(:joint(:wall)),
    Target.pier(:left_spread),
    Target.pier(:right_spread),
    Target.span,
  ]
}

test "a bay with no cracks still gets a baseline" {
  expect targets(diagnose(survey_of([], :closed), predictions))
    == [Target.pier(:left_sank), Target.pier(:right_sank), Target.span]
}

test "a gauge is known by its instrument and spot, and twin cracks have one each" {
  var survey = survey_of([(Joint.wall, gap(:even))], :unseen)
  survey.other_cracks = ["In the capital", "In the plinth", "In the capital"]
  expect gauges(survey, diagnose(survey, predictions))[..4] == [
    Gauge.noted("In the capital", twin: 0),
    Gauge.noted("In the plinth", twin: 0),
    Gauge.noted("In the capital", twin: 1),
    Gauge.across(:wall, Mount { spot: :middle, reads_slide: false }),
  ]
}
