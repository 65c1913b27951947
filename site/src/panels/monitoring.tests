// Which gauges the plan lists.
import test_tabs { BrowserTab, css }
import ../rules/joints { Joint }
import ../rules/samples { gap, hiding, nearly_sunk, sunk, survey_of }
import ../rules/survey { Survey }
import ../sentences
import ./helpers { plan_for }

with test_tabs

test "a sunken pier's plan has a gauge on each crack, with what it should read" {
  var survey = sunk()
  survey.other_cracks.push("In the capital")
  tab = plan_for(survey)

  expect tab.texts(css(".site")) == [
    "A In the capital Two-way tell-tale across its widest part",
    "B 1. Foot of the left pier Two-way tell-tale across the middle",
    "C 2. Left springing Demec studs at the inner edge",
    "D 6. Left of the keystone Demec studs at the bottom",
    "E 9. Right upper haunch Demec studs at the top",
    "F 13. Wall above the crown Two-way tell-tale across the middle",
    "G Left pier Levelling pin in the plinth, read from a benchmark outside the bay",
    "H Between the capitals Tape or laser across the span",
  ]
  expect tab.texts(css(".purpose")) == [
    sentences.growth_is_open,
    "Should slide about 10 mm for each 10 mm that the capital moves.",
    "Should open about 0.7 mm for each 10 mm that the capital moves.",
    "Should open about 0.8 mm for each 10 mm that the capital moves.",
    "Should open about 1.5 mm for each 10 mm that the capital moves.",
    "Should slide about 10 mm for each 10 mm that the capital moves.",
    "Shows whether the pier is sinking.",
    "Any widening flattens the arch.",
  ]
  expect tab.texts(css("#unexplained b")) == ["In the capital"]
    and tab.count(css("#explained li")) == 5
  expect tab.has_text(css("#referral"), "this month")
    and tab.has_text(css("#routine"), "every 14 days")
}

test "a tie gets a gauge on each pier, and the hidden joints are left to inspect" {
  tab = plan_for(survey_of([(Joint.wall, gap(:even))], :unseen))
  expect tab.texts(css(".site b"))
    == ["13. Wall above the crown", "Left pier", "Right pier", "Between the capitals"]
  expect tab.texts(css(".purpose"))[2]
    == "Shows whether the pier is moving outward. This helps to settle the tie."
  expect tab.texts(css("#unchecked b")).last() == "Joints 2, 4, 5, 8, 9, 11 and 12"
}

test "each of five movements that tie gets a gauge of its own" {
  tab = plan_for(survey_of([(Joint.left_lower_haunch, gap(:wider_at_top))], :unseen))
  expect tab.texts(css(".site"))[1..] == [
    "B Left pier Plumb line from the capital",
    "C Left pier Tape from the plinth to a pin in the middle of the floor",
    "D Right pier Levelling pin in the plinth, read from a benchmark outside the bay",
    "E Right pier Plumb line from the capital",
    "F Right pier Tape from the plinth to a pin in the middle of the floor",
    "G Between the capitals Tape or laser across the span",
  ]
}

const left_pin = "Left pier Levelling pin in the plinth, read from a benchmark outside the bay"
const left_tape = "Left pier Tape from the plinth to a pin in the middle of the floor"

// The gauges on the piers, without their letters.
fn pier_gauges(tab: BrowserTab) -> List<Text> {
  tab.texts(css(".site"))
    .map(row => Text(row[2..]))
    .filter(row => row.starts_with("Left pier") or row.starts_with("Right pier"))
}

test "a pair that fits is named and gauged beside a single movement that nearly does" {
  tab = plan_for(nearly_sunk())
  expect pier_gauges(tab) == [left_pin, left_tape]
  for part in ["Monitoring plan", "Findings"] {
    tab.click(part)
    expect tab.texts(css(".conclusion > *")) == [
      sentences.not_a_full_fit,
      "The left pier sank",
      "This explains all 4 cracks that you reported. It should also have cracked 1 joint that you saw closed.",
      "Two movements together would fit fully: the left pier sank and spread outward.",
    ]
    expect tab.texts(css("#missing b")) == ["2. Left springing"]
  }

  tab.click("Compare")
  expect tab.count(css(".comparison button.link")) == 6

  for label in ["2. Left springing: closed", "I can't see it", "Findings"] { tab.click(label) }
  expect tab.count(css("#pairs")) == 0
  tab.click("Monitoring plan")
  expect tab.count(css("#pairs")) == 0 and pier_gauges(tab) == [left_pin]
}

test "each pair that fits is named once, and a gauge for a pair alone isn't said to settle a tie" {
  survey = survey_of(
    [
      (:left_springing, :closed),
      (:left_lower_haunch, gap(:wider_at_top)),
      (:left_upper_haunch, :closed),
      (:left_of_keystone, gap(:wider_at_bottom)),
      (:right_shoulder, :closed),
      (:right_upper_haunch, :closed),
      (:right_lower_haunch, :closed),
    ],
    :unseen,
  )
  tab = plan_for(survey)
  expect tab.texts(css("#pairs")) == [
    "Two movements together would fit fully: the left pier leaned outward and the right pier sank, or the left pier spread outward and the right pier sank, or the right pier sank and spread outward.",
  ]
  expect tab.texts(css(".purpose"))[2..7] == [
    "Shows whether the pier is leaning further. This helps to settle the tie.",
    "Shows whether the pier is moving outward. This helps to settle the tie.",
    "Shows whether the pier is sinking.",
    "Shows whether the pier is leaning further. This helps to settle the tie.",
    "Shows whether the pier is moving outward. This helps to settle the tie.",
  ]
}

test "a pair whose cracks could all be hidden is gauged, but isn't named" {
  // Any single movement would crack one of the closed joints. A left pier that sank, and also
  // leaned or spread, wouldn't.
  tab = plan_for(
    hiding([:left_floor, :left_lower_haunch, :right_shoulder, :wall], survey_of([], :closed))
  )
  expect pier_gauges(tab) == [
    left_pin,
    "Left pier Plumb line from the capital",
    left_tape,
    "Right pier Levelling pin in the plinth, read from a benchmark outside the bay",
  ]
  expect tab.texts(css(".conclusion h2")) == ["No crack has been reported"]
  expect tab.count(css("#pairs")) == 0
}

test "every gauge is listed, however many cracks there are" {
  tab = plan_for(Survey { other_cracks: List.filled_by(60, i => "Crack {i}") })
  expect tab.count(css(".site")) == 63
}
