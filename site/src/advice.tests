import ./model/catalogue
import ./model/pose { at_rest }
import ./panels/helpers { reassures }
import ./rules/diagnosis { diagnose }

const patterns = catalogue.build()

test "any survey is referred to an engineer, and nothing in its plan reassures" (survey: Survey) {
  found = diagnose(survey, patterns.predictions)
  pose = found.proposal.map(best => patterns.poses[best.index]) else at_rest()

  var sentences = routine(survey)
    + [referral(survey), summary.headline(survey, found), summary.grounds(survey, found)]
  for gauge in plan.gauges(found) {
    sentences.push(instrument(gauge, survey))
    sentences.push(purpose(gauge, survey, found, pose))
  }

  expect referral(survey).contains("structural engineer")
  expect not sentences.any(sentence => reassures(sentence))
}

test "a leaning pier's wall should both open and slide" {
  // The pier turns by 1/4.3 for a unit at its capital, 10.5 below the wall's top and 2.4 to its
  // side.
  pose = patterns.poses[
    patterns.predictions.find_where(it => it.cause == :single(:left_leaned))
      else panic("it's catalogued")
  ]
  expect forecast(:wall, pose)
    == "Should open about 24 mm and slide about 6 mm for each 10 mm that the capital moves."
}
