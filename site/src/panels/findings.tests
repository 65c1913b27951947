import test_tabs { BrowserTab, css }
import ../rules/samples { gap, step, sunk, survey_of }
import ../rules/survey { Survey }
import ../sentences
import ./helpers { open_with }

with test_tabs

fn conclusion(tab: BrowserTab) -> List<Text> { tab.texts(css(".conclusion > *")) }

test "a sunken pier is named, with each crack that it explains" {
  tab = open_with(sunk(), "Findings")
  expect conclusion(tab)
    == ["Likeliest movement", "The left pier sank", "This explains all 5 cracks that you reported."]
  expect tab.texts(css("#explained li")) == [
    "1. Foot of the left pier a step with the pier lower",
    "2. Left springing a gap wider at the inner edge",
    "6. Left of the keystone a gap wider at the bottom",
    "9. Right upper haunch a gap wider at the top",
    "13. Wall above the crown a step with the left side lower",
  ]
  expect tab.count(css("#unexplained, #missing, #unchecked")) == 0
}

test "stray cracks, closed joints and hidden joints each have a list" {
  var survey = sunk()
  survey.record(:left_upper_haunch, step(:left_lower))
  survey.record(:left_of_keystone, :closed)
  survey.record(:left_floor, :unseen)
  survey.record(:right_shoulder, :unseen)
  survey.record(:right_springing, :unasked)
  survey.other_cracks.push("Through the capital")
  tab = open_with(survey, "Findings")

  expect conclusion(tab) == [
    sentences.not_a_full_fit,
    "The left pier sank",
    "This explains 3 of the 5 cracks that you reported. It should also have cracked 1 joint that you saw closed.",
  ]
  expect tab.texts(css("#unexplained li")) == [
    "4. Left upper haunch a step with the upper stone slid outward",
    "Through the capital not at a joint that the model has",
  ]
  expect tab.texts(css("#missing li"))
    == ["6. Left of the keystone expected a gap wider at the bottom"]
  expect tab.texts(css("#unchecked li")) == [
    "1. Foot of the left pier expected a step with the pier lower",
    "Joints 8 and 11 could be cracked or closed",
  ]
}

test "a movement that explains one crack of eleven is named, and owned up to" {
  survey = survey_of([(Joint.left_floor, :closed), (Joint.right_floor, :closed)], gap(:even))
  tab = open_with(survey, "Findings")
  expect conclusion(tab) == [
    sentences.not_a_full_fit,
    "The left pier spread outward",
    "This explains 1 of the 11 cracks that you reported. It should also have cracked 1 joint that you saw closed.",
    "It's just as likely, from what was seen, that the right pier spread outward.",
  ]
  expect tab.count(css("#unexplained li")) == 10
}

test "two movements come with the reason for proposing two" {
  tab = open_with(
    survey_of(
      [(Joint.left_floor, step(:left_lower)), (Joint.right_floor, step(:right_lower))],
      :closed,
    ),
    "Findings",
  )
  expect conclusion(tab)[1..] == [
    "Both piers sank",
    "No single movement fits. Together, these two explain both cracks that you reported.",
  ]
}

test "two movements that miss a crack are spoken of as two" {
  var survey = survey_of([], :closed)
  for joint in Joint.all.filter(it => it.number() is 1..=4 | 12 | 13) {
    survey.record(joint, gap(:even))
  }

  expect open_with(survey, "Findings").texts(css("#grounds")) == [
    "No single movement fits. Together, these two explain 3 of the 6 cracks that you reported. They should also have cracked 2 joints that you saw closed.",
  ]
}

test "a tie is owned up to" {
  tab = open_with(survey_of([(Joint.wall, gap(:even))], :unseen), "Findings")
  expect tab.texts(css("#rivals"))
    == ["It's just as likely, from what was seen, that the right pier spread outward."]
  tab.click("Interview")
  expect tab.is_visible("1 other explanation is just as likely.")
}

test "a tie of five names all five" {
  tab = open_with(survey_of([(Joint.left_lower_haunch, gap(:wider_at_top))], :unseen), "Findings")
  expect tab.texts(css("h2")) == ["The left pier leaned outward"]
  expect tab.texts(css("#rivals")) == [
    "It's just as likely, from what was seen, that the left pier spread outward, or that the right pier sank, or that the right pier leaned outward, or that the right pier spread outward.",
  ]
  tab.click("Interview")
  expect tab.is_visible("4 other explanations are just as likely.")
}

test "a bay with every joint closed isn't cleared" {
  tab = open_with(survey_of([], :closed), "Findings")
  expect conclusion(tab) == ["No crack has been reported", sentences.nothing_proposed]
  expect tab.has_text(css(".caution"), "Nothing here says that the bay is safe.")
}

test "a crack away from the joints is added, listed as unexplained, and removed" {
  tab = open_with(Survey {}, "Interview")
  tab.type("A crack somewhere else?", "   ")
  tab.click("Add crack")
  expect tab.is_visible("Say where the crack is.")
  tab.type("A crack somewhere else?", "x".repeat(401))
  tab.click("Add crack")
  expect tab.is_visible("That's too long. Say it in a sentence or two.")
  tab.type("A crack somewhere else?", " Across the plinth ")
  tab.click("Add crack")
  expect tab.value("A crack somewhere else?") == "" and tab.count(css("[role=alert].danger")) == 0

  tab.click("See the findings")
  expect conclusion(tab)[0] == "No movement can be named"
  expect tab.texts(css("#unexplained b")) == ["Across the plinth"]

  tab.click("Interview")
  tab.click("Remove Across the plinth")
  expect tab.count(css(".other-cracks li")) == 0
  tab.click("Undo")
  expect tab.texts(css(".other-cracks li")) == ["Across the plinth"]
}
