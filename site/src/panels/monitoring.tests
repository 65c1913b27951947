import test_tabs { BrowserTab, css }
import ../rules/joints { Joint }
import ../rules/samples {
  gap, hiding, nearly_sunk, partly_sunk, step, sunk, survey_of, three_hinges, tied_bay, visited,
}
import ../rules/survey { Survey, longest_note }
import ../sentences
import ./helpers { open_with }

with test_tabs

fn plan_for(survey: Survey) -> BrowserTab { open_with(survey, "Monitoring plan") }

test "a sunken pier's plan has a gauge on each crack, with what it should read" {
  var survey = sunk()
  survey.other_cracks.push("In the capital")
  tab = plan_for(survey)

  expect tab.texts(css(".site")) == [
    "A In the capital Two-way tell-tale across its widest part",
    "B 1. Foot of the left pier Two-way tell-tale across the middle",
    "C 2. Left springing Demec studs at the inner edge",
    "D 6. Left of the keystone Demec studs at the bottom",
    "E 9. Right upper haunch Demec studs at the top",
    "F 13. Wall above the crown Two-way tell-tale across the middle",
    "G Left pier Levelling pin in the plinth, read from a benchmark outside the bay",
    "H Between the capitals Tape or laser across the span",
  ]
  expect tab.texts(css(".purpose")) == [
    sentences.growth_is_open,
    "Should slide about 10 mm for each 10 mm that the capital moves.",
    "Should open about 0.7 mm for each 10 mm that the capital moves.",
    "Should open about 0.8 mm for each 10 mm that the capital moves.",
    "Should open about 1.5 mm for each 10 mm that the capital moves.",
    "Should slide about 10 mm for each 10 mm that the capital moves.",
    "Shows whether the pier is sinking.",
    "Any widening flattens the arch.",
  ]
  expect tab.texts(css("#unexplained b")) == ["In the capital"]
    and tab.count(css("#explained li")) == 5
  expect tab.has_text(css("#referral"), "this month")
    and tab.has_text(css("#routine"), "every 14 days")
}

test "a tie gets a gauge on each pier, and the hidden joints are left to inspect" {
  tab = plan_for(survey_of([(Joint.wall, gap(:even))], :unseen))
  expect tab.texts(css(".site b"))
    == ["13. Wall above the crown", "Left pier", "Right pier", "Between the capitals"]
  expect tab.texts(css(".purpose"))[2]
    == "Shows whether the pier is moving outward. This helps to settle the tie."
  expect tab.texts(css("#unchecked b")).last() == "Joints 2, 4, 5, 8, 9, 11 and 12"
}

test "each of five movements that tie gets a gauge of its own" {
  tab = plan_for(survey_of([(Joint.left_lower_haunch, gap(:wider_at_top))], :unseen))
  expect tab.texts(css(".site"))[1..] == [
    "B Left pier Plumb line from the capital",
    "C Left pier Tape from the plinth to a pin in the middle of the floor",
    "D Right pier Levelling pin in the plinth, read from a benchmark outside the bay",
    "E Right pier Plumb line from the capital",
    "F Right pier Tape from the plinth to a pin in the middle of the floor",
    "G Between the capitals Tape or laser across the span",
  ]
}

const left_pin = "Left pier Levelling pin in the plinth, read from a benchmark outside the bay"
const left_tape = "Left pier Tape from the plinth to a pin in the middle of the floor"

// The gauges on the piers, without their letters.
fn pier_gauges(tab: BrowserTab) -> List<Text> {
  tab.texts(css(".site"))
    .map(row => Text(row[2..]))
    .filter(row => row.starts_with("Left pier") or row.starts_with("Right pier"))
}

test "a pair that fits is named and gauged beside a single movement that nearly does" {
  tab = plan_for(nearly_sunk())
  expect pier_gauges(tab) == [left_pin, left_tape]
  for part in ["Monitoring plan", "Findings"] {
    tab.click(part)
    expect tab.texts(css(".conclusion > *")) == [
      sentences.not_a_full_fit,
      "The left pier sank",
      "This explains all 4 cracks that you reported. It should also have cracked 1 joint that you saw closed.",
      "Two movements together would fit fully: the left pier sank and spread outward.",
    ]
    expect tab.texts(css("#missing b")) == ["2. Left springing"]
  }

  tab.click("Compare")
  expect tab.count(css(".comparison button.link")) == 6

  for label in ["2. Left springing: closed", "I can't see it", "Findings"] { tab.click(label) }
  expect tab.count(css("#pairs")) == 0
  tab.click("Monitoring plan")
  expect tab.count(css("#pairs")) == 0 and pier_gauges(tab) == [left_pin]
}

test "each pair that fits is named once, and a gauge for a pair alone isn't said to settle a tie" {
  survey = survey_of(
    [
      (:left_springing, :closed),
      (:left_lower_haunch, gap(:wider_at_top)),
      (:left_upper_haunch, :closed),
      (:left_of_keystone, gap(:wider_at_bottom)),
      (:right_shoulder, :closed),
      (:right_upper_haunch, :closed),
      (:right_lower_haunch, :closed),
    ],
    :unseen,
  )
  tab = plan_for(survey)
  expect tab.texts(css("#pairs")) == [
    "Two movements together would fit fully: the left pier leaned outward and the right pier sank, or the left pier spread outward and the right pier sank, or the right pier sank and spread outward.",
  ]
  expect tab.texts(css(".purpose"))[2..7] == [
    "Shows whether the pier is leaning further. This helps to settle the tie.",
    "Shows whether the pier is moving outward. This helps to settle the tie.",
    "Shows whether the pier is sinking.",
    "Shows whether the pier is leaning further. This helps to settle the tie.",
    "Shows whether the pier is moving outward. This helps to settle the tie.",
  ]
}

test "a pair whose cracks could all be hidden is gauged, but isn't named" {
  // Any single movement would crack one of the closed joints. A left pier that sank, and also
  // leaned or spread, wouldn't.
  tab = plan_for(
    hiding([:left_floor, :left_lower_haunch, :right_shoulder, :wall], survey_of([], :closed))
  )
  expect pier_gauges(tab) == [
    left_pin,
    "Left pier Plumb line from the capital",
    left_tape,
    "Right pier Levelling pin in the plinth, read from a benchmark outside the bay",
  ]
  expect tab.texts(css(".conclusion h2")) == ["No crack has been reported"]
  expect tab.count(css("#pairs")) == 0
}

test "a slipped stone calls for the engineer today" {
  tab = plan_for(survey_of([(Joint.left_of_keystone, step(:right_lower))], :closed))
  expect tab.texts(css("#referral.danger")) == [sentences.stone_has_slid]
  expect tab.has_text(css("#routine"), "every day until the engineer has been")
}

test "a fourth cracked joint in the arch calls for the engineer today, on three parts" {
  var survey = sunk()
  survey.record(:right_springing, gap(:unclear))
  warning = "The arch has cracked at four joints or more. Keep people out from under it, and call a structural engineer today."
  tab = plan_for(survey)
  expect tab.texts(css("#referral.danger")) == [warning]
  for part in ["Findings", "Interview"] {
    tab.click(part)
    expect tab.texts(css("#urgent")) == [warning]
  }

  tab.click("11. Right springing: a gap of unclear shape")
  tab.click("It's closed")
  expect tab.count(css("#urgent")) == 0
}

test "three cracks in the arch call for today while a fourth could be hidden, on three parts" {
  for (survey, joints) in [
    (hiding([:left_shoulder], three_hinges(:closed)), "5"),
    (three_hinges(:unasked), "2, 3, 5, 7, 8, 10 or 11"),
  ] {
    warning = sentences.fourth_crack_hidden_at(joints)
    tab = plan_for(survey)
    expect tab.texts(css("#referral.danger")) == [warning]
    expect tab.has_text(css("#routine"), "every day until the engineer has been")
    for part in ["Findings", "Interview"] {
      tab.click(part)
      expect tab.texts(css("#urgent")) == [warning]
    }

    tab.close()
  }
}

test "a hidden joint that couldn't be the arch's fourth crack leaves it at this month" {
  for survey in [tied_bay(), hiding([:right_upper_haunch], tied_bay())] {
    tab = plan_for(survey)
    expect tab.texts(css("#referral:not(.danger)")) == [sentences.this_month]
    tab.close()
  }
}

test "a bay with no cracks is still measured and referred" {
  tab = plan_for(survey_of([], :closed))
  expect tab.texts(css(".site b")) == ["Left pier", "Right pier", "Between the capitals"]
  expect tab.has_text(css("#referral"), "structural engineer")
    and tab.has_text(css("#routine"), "every 90 days")
}

test "every gauge is listed, however many cracks there are" {
  tab = plan_for(Survey { other_cracks: List.filled_by(60, i => "Crack {i}") })
  expect tab.count(css(".site")) == 63
}

test "a plan too long to draw all at once is printed in full" {
  tab = plan_for(Survey { other_cracks: List.filled_by(150, i => "Crack {i}") })
  tab.set_printing(true)
  expect tab.count(css(".site")) == 153 and tab.count(css("#unexplained li")) == 150
}

test "the bay's name is kept, and goes when its survey is cleared" {
  tab = plan_for(sunk())
  tab.type("Building and bay", "St Oswin, bay 3")
  tab.press("enter")
  tab.reload()
  tab.click("Monitoring plan")
  expect tab.value("Building and bay") == "St Oswin, bay 3"
  tab.click("Interview")
  tab.click("Start over")
  tab.click("Clear them")
  tab.click("Monitoring plan")
  expect tab.value("Building and bay") == ""
}

test "Undo takes back an answer, and leaves the bay's name" {
  tab = open_with(Survey {}, "Interview")
  tab.click("It's closed")
  tab.click("Monitoring plan")
  tab.type("Building and bay", "St Oswin, bay 3")
  tab.click("Interview")
  tab.click("Undo")
  expect tab.is_visible("0 of 13 joints")
  tab.click("Monitoring plan")
  expect tab.value("Building and bay") == "St Oswin, bay 3"
}

fn row_of(tab: BrowserTab, place: Str) -> List<Text> {
  at = tab.texts(css(".site b")).find(place) else panic("it's gauged")
  [tab.texts(css(".site span"))[at], tab.texts(css(".purpose"))[at]]
}

test "studs aren't expected to read a slide" {
  tab = plan_for(survey_of([(Joint.wall, gap(:wider_at_top))], :unseen))
  expect row_of(tab, "13. Wall above the crown")
    == ["Demec studs at the top", "Should open about 24 mm for each 10 mm that the capital moves."]
}

test "a gauge across the middle of a hinge is expected to read half of its opening" {
  // This joint opens by 0.87 mm at the bottom, and not at all at the top.
  var survey = sunk()
  survey.record(:left_springing, :closed)
  survey.record(:left_of_keystone, step(:left_lower))
  expect row_of(plan_for(survey), "6. Left of the keystone") == [
    "Two-way tell-tale across the middle",
    "Should open about 0.4 mm and slide about 7 mm for each 10 mm that the capital moves.",
  ]
}

test "with a gauge at each end, the forecast says which end it's for" {
  var survey = sunk()
  survey.record(:left_springing, gap(:unclear))
  expect row_of(plan_for(survey), "2. Left springing") == [
    "Demec studs at each end, to find its shape",
    "Should open about 0.7 mm at the inner edge for each 10 mm that the capital moves.",
  ]
}

test "a forecast covers every pattern of the movement that fits as well" {
  expect plan_for(partly_sunk(:unseen)).texts(css(".purpose"))[..3] == [
    "Should slide about 10 mm for each 10 mm that the capital moves.",
    "Should open about 0.3 to 2.2 mm for each 10 mm that the capital moves.",
    "Should slide about 10 mm for each 10 mm that the capital moves.",
  ]
}

test "a forecast covers each of four movements that tie" {
  tab = plan_for(tied_bay())
  expect tab.texts(css(".purpose"))[..3] == [
    "Should open about 2.0 to 4.5 mm for each 10 mm that the capital moves.",
    "Should open about 3.0 to 4.5 mm for each 10 mm that the capital moves.",
    "Should open about 1.0 to 3.0 mm for each 10 mm that the capital moves.",
  ]
  tab.click("Interview")
  expect tab.is_visible("3 other explanations are just as likely.")
}

test "a hinge that the proposed movement could have made isn't put down to another cause" {
  // A sinking left pier hinges the arch at joint 9 or at joint 10, and both patterns fit as well.
  var survey = sunk()
  survey.record(:right_lower_haunch, gap(:wider_at_top))
  tab = plan_for(survey)
  expect tab.texts(css(".conclusion h2")) == ["The left pier sank"]
  expect row_of(tab, "10. Right lower haunch")[1] == sentences.growth_is_open
}

test "a noted crack isn't put down to another cause than the proposed movement" {
  var survey = sunk()
  survey.other_cracks.push("Diagonal crack over the left haunch")
  expect row_of(plan_for(survey), "Diagonal crack over the left haunch")[1]
    == sentences.growth_is_open
}

test "a crack that the proposed movement never makes points to another cause" {
  var survey = sunk()
  survey.record(:right_floor, gap(:wider_at_bottom))
  expect row_of(plan_for(survey), "12. Foot of the right pier")[1] == sentences.another_cause
}

const long_name =
  "Cathedral Church of St Peter and St Wilfrid, north nave arcade, third bay from the crossing"

// An A4 sheet is about this wide inside its margins.
fn on_paper(survey: Survey) -> BrowserTab {
  tab = plan_for(survey)
  tab.resize(720, 1000)
  tab.set_printing(true)
  tab
}

test "a long name is printed to its end" {
  tab = on_paper(Survey { ..sunk(), name: long_name })
  expect not tab.overflows_horizontally(css(".heading > *"))
  expect tab.is_visible(long_name)
}

test "on paper, nothing that the mason wrote is cut off or left in a field" {
  for words in ["x".repeat(longest_note), "A crack. ".repeat(44).trim()] {
    tab = on_paper(Survey { ..sunk(), name: words.upper_ascii(), other_cracks: [words] })
    expect not tab.overflows_horizontally(css("html, .panel :is(div, p, li, td, b, input)"))
    expect not tab.is_visible(css("input, textarea"))
    expect tab.is_visible(words.upper_ascii()) and tab.is_visible(words)
    tab.set_printing(false)
    tab.close()
  }
}

fn lettered_places(tab: BrowserTab) -> List<Text> {
  places = tab.texts(css(".site b"))
  tags = tab.texts(css(".site i"))
  List.filled_by(tags.size, i => "{tags[i]} {places[i]}")
}

fn on_interview(tab: BrowserTab, clicks: [Str]) {
  tab.click("Interview")
  for label in clicks { tab.click(label) }
  tab.click("Monitoring plan")
}

test "a fitted gauge keeps its letter, place and instrument, however the survey changes" {
  tab = plan_for(visited(tied_bay(), ["10-01 A=2.00 C=1.00 G=2400.30"]))
  (sites, forecast) = (tab.texts(css(".site")), tab.texts(css(".purpose"))[0])
  wire = tab.attribute(css(".gauge[data-tag=A] .wire"), "d")

  tab.click("Interview")
  tab.type("A crack somewhere else?", "through the left capital")
  on_interview(tab, ["Add crack"])
  expect tab.texts(css(".site")) == [
    sites[0],
    "B through the left capital Two-way tell-tale across its widest part",
    sites[2],
    "D 6. Left of the keystone Demec studs at the bottom",
    "E Left pier Plumb line from the capital",
    "F {left_tape}",
    sites[6],
    "H Right pier Plumb line from the capital",
    "I Between the capitals Tape or laser across the span",
  ]
  expect tab.texts(css(".gauge text")) == ["A", "C", "D", "E", "F", "G", "H", "I"]
  expect tab.attribute(css(".gauge[data-tag=A] .wire"), "d") == wire

  on_interview(tab, ["4. Left upper haunch: a gap wider at the top", "A gap", "About even"])
  expect tab.texts(css(".site"))[..2] == [
    "A 4. Left upper haunch Demec studs at the top",
    "B 4. Left upper haunch Demec studs across the middle",
  ]
  expect tab.texts(css(".purpose"))[0] == sentences.dropped
  (a, b) = (
    tab.bounding_box(css(".gauge[data-tag=A] rect")),
    tab.bounding_box(css(".gauge[data-tag=B] rect")),
  )
  expect (a.x - b.x).abs() >= a.width or (a.y - b.y).abs() >= a.height

  on_interview(tab, ["Undo"])
  expect tab.texts(css(".purpose"))[0] == forecast

  on_interview(tab, ["9. Right upper haunch: a gap wider at the top", "It's closed"])
  expect tab.texts(css(".site"))[2] == sites[2]
    and tab.texts(css(".purpose"))[2] == sentences.dropped
  expect tab.texts(css(".gauge text")).has("C")
}

test "a fitted gauge outlasts its noted crack, and leaves a gap in the letters" {
  var survey = visited(Survey { other_cracks: ["Twin", "Twin", "Other"] }, ["10-01 B=0/0 F=5200"])
  survey.other_cracks = []
  tab = plan_for(survey)
  expect lettered_places(tab) == ["A Left pier", "B Twin", "C Right pier", "F Between the capitals"]
  expect tab.texts(css(".purpose"))[1] == sentences.dropped
  expect tab.has_text(css("figcaption"), "Those on cracks away from the joints aren't drawn.")
}

test "two cracks in the same words keep a gauge each, whichever is fitted" {
  tab = plan_for(visited(Survey { other_cracks: ["Twin", "Twin"] }, ["10-01 B=0/0"]))
  expect lettered_places(tab)[..3] == ["A Twin", "B Twin", "C Left pier"]
  expect not tab.texts(css(".purpose")).has(sentences.dropped)
}

test "a survey that was saved before there were visits opens with none, and the same letters" {
  tab = test_tabs.open_tab("/")
  tab.store(
    :local,
    "survey",
    `{"answers":[["wall",{"cracked":{"gap":"even","step":"flush"}}]],"other_cracks":["In the capital"],"name":"Bay 3"}`,
  )
  tab.click("Monitoring plan")
  expect lettered_places(tab) == [
    "A In the capital",
    "B 13. Wall above the crown",
    "C Left pier",
    "D Right pier",
    "E Between the capitals",
  ]
  tab.click("Readings")
  expect tab.is_visible("There are no visits yet.")
}
