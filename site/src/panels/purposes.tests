// What the plan expects each gauge to show.
import test_tabs { BrowserTab, css }
import ../rules/joints { Joint }
import ../rules/samples { gap, partly_sunk, step, sunk, survey_of, tied_bay }
import ../sentences
import ./helpers { plan_for }

with test_tabs

fn row_of(tab: BrowserTab, place: Str) -> List<Text> {
  at = tab.texts(css(".site b")).find(place) else panic("it's gauged")
  [tab.texts(css(".site span"))[at], tab.texts(css(".purpose"))[at]]
}

test "studs aren't expected to read a slide" {
  tab = plan_for(survey_of([(Joint.wall, gap(:wider_at_top))], :unseen))
  expect row_of(tab, "13. Wall above the crown")
    == ["Demec studs at the top", "Should open about 24 mm for each 10 mm that the capital moves."]
}

test "a gauge across the middle of a hinge is expected to read half of its opening" {
  // This joint opens by 0.87 mm at the bottom, and not at all at the top.
  var survey = sunk()
  survey.record(:left_springing, :closed)
  survey.record(:left_of_keystone, step(:left_lower))
  expect row_of(plan_for(survey), "6. Left of the keystone") == [
    "Two-way tell-tale across the middle",
    "Should open about 0.4 mm and slide about 7 mm for each 10 mm that the capital moves.",
  ]
}

test "with a gauge at each end, the forecast says which end it's for" {
  var survey = sunk()
  survey.record(:left_springing, gap(:unclear))
  expect row_of(plan_for(survey), "2. Left springing") == [
    "Demec studs at each end, to find its shape",
    "Should open about 0.7 mm at the inner edge for each 10 mm that the capital moves.",
  ]
}

test "a forecast covers every pattern of the movement that fits as well" {
  expect plan_for(partly_sunk(:unseen)).texts(css(".purpose"))[..3] == [
    "Should slide about 10 mm for each 10 mm that the capital moves.",
    "Should open about 0.3 to 2.2 mm for each 10 mm that the capital moves.",
    "Should slide about 10 mm for each 10 mm that the capital moves.",
  ]
}

test "a forecast covers each of four movements that tie" {
  tab = plan_for(tied_bay())
  expect tab.texts(css(".purpose"))[..3] == [
    "Should open about 2.0 to 4.5 mm for each 10 mm that the capital moves.",
    "Should open about 3.0 to 4.5 mm for each 10 mm that the capital moves.",
    "Should open about 1.0 to 3.0 mm for each 10 mm that the capital moves.",
  ]
  tab.click("Interview")
  expect tab.is_visible("3 other explanations are just as likely.")
}

test "a hinge that the proposed movement could have made isn't put down to another cause" {
  // A sinking left pier hinges the arch at joint 9 or at joint 10, and both patterns fit as well.
  var survey = sunk()
  survey.record(:right_lower_haunch, gap(:wider_at_top))
  tab = plan_for(survey)
  expect tab.texts(css(".conclusion h2")) == ["The left pier sank"]
  expect row_of(tab, "10. Right lower haunch")[1] == sentences.growth_is_open
}

test "a noted crack isn't put down to another cause than the proposed movement" {
  var survey = sunk()
  survey.other_cracks.push("Diagonal crack over the left haunch")
  expect row_of(plan_for(survey), "Diagonal crack over the left haunch")[1]
    == sentences.growth_is_open
}

test "a crack that the proposed movement never makes points to another cause" {
  var survey = sunk()
  survey.record(:right_floor, gap(:wider_at_bottom))
  expect row_of(plan_for(survey), "12. Foot of the right pier")[1] == sentences.another_cause
}

test "a pair gets no figures, and its own gauges settle no tie" {
  tab = plan_for(
    survey_of(
      [(Joint.left_floor, step(:left_lower)), (Joint.right_floor, step(:right_lower))],
      :closed,
    )
  )
  expect tab.texts(css(".conclusion h2")) == ["Both piers sank"]
  expect tab.texts(css(".site i")) == ["A", "B", "C", "D", "E"]
  expect tab.texts(css(".purpose")) == [
    "Should grow in step with the piers' gauges.",
    "Should grow in step with the piers' gauges.",
    "Shows whether the pier is sinking.",
    "Shows whether the pier is sinking.",
    "Any widening flattens the arch.",
  ]
}
