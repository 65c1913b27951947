import test_tabs { BrowserTab, css, wait }
import ../rules/samples { gap, step, sunk, survey_of }
import ../rules/survey { Survey }
import ./helpers { open_with }

with test_tabs

fn rows(tab: BrowserTab) -> List<Text> {
  tab.texts(css("tbody td")).chunks(4).list().map(cells => cells.join(" | "))
}

test "the six movements are ranked, with the counts for each" {
  var survey = survey_of([(Joint.wall, gap(:even)), (Joint.left_floor, :closed)], :unseen)
  survey.other_cracks.push("Through the capital")
  expect rows(open_with(survey, "Compare")) == [
    "The right pier spread outward | 1 | 1 | 0",
    "The left pier spread outward | 1 | 1 | 1",
    "The right pier sank | 0 | 2 | 0",
    "The right pier leaned outward | 0 | 2 | 0",
    "The left pier sank | 0 | 2 | 1",
    "The left pier leaned outward | 0 | 2 | 1",
  ]
}

test "a pair is listed only when it has been proposed" {
  survey = survey_of(
    [(Joint.left_floor, step(:left_lower)), (Joint.right_floor, step(:right_lower))],
    :closed,
  )
  listed = rows(open_with(survey, "Compare"))
  expect listed.size == 7 and listed[0] == "Both piers sank | 2 | 0 | 0"
  expect rows(open_with(sunk(), "Compare")).size == 6
}

test "a pair that's just as likely as the proposed one is listed too" {
  survey =
    survey_of([(Joint.left_floor, step(:left_lower)), (Joint.wall, gap(:wider_at_top))], :unseen)
  listed = rows(open_with(survey, "Compare"))
  expect listed.size == 8
  expect listed[..2] == [
    "The left pier sank and leaned outward | 2 | 0 | 0",
    "The left pier sank and the right pier leaned outward | 2 | 0 | 0",
  ]
}

test "any movement can be drawn and read before a single answer" {
  tab = open_with(Survey {}, "Compare")
  tab.click("The right pier spread outward")
  wait(2s)
  expect tab.attribute(css(".right-pier"), "transform")
    == "matrix(1.000 0.000 0.000 1.000 0.800 0.000)"
  expect tab.texts(css("#predicted h3")) == ["If the right pier spread outward"]
  expect tab.texts(css("#predicted li")) == [
    "3. Left lower haunch a gap wider at the top",
    "6. Left of the keystone a gap wider at the bottom",
    "7. Right of the keystone a gap wider at the bottom",
    "10. Right lower haunch a gap wider at the top",
    "12. Foot of the right pier an even gap",
    "13. Wall above the crown an even gap",
  ]
}

test "picking a movement that doesn't fit shows why, and leaves the findings alone" {
  tab = open_with(sunk(), "Compare")
  tab.click("The right pier sank")
  expect tab.texts(css("#predicted span")).last_items(2) == [
    "a step with the pier lower (you saw it closed)",
    "a step with the right side lower (you saw a different crack)",
  ]
  tab.click("Findings")
  expect tab.texts(css("h2")) == ["The left pier sank"]
  expect tab.attribute(css(".arrow"), "data-movement") == "left_sank"
}
