// A fitted gauge keeps its letter and its place on the plan.
import test_tabs { BrowserTab, css }
import ../rules/samples { survey_of, tied_bay, visited }
import ../rules/survey { Survey }
import ../sentences
import ./helpers { add_visit, plan_for, saved_survey }

with test_tabs

fn lettered_places(tab: BrowserTab) -> List<Text> {
  places = tab.texts(css(".site b"))
  tags = tab.texts(css(".site i"))
  List.filled_by(tags.size, i => "{tags[i]} {places[i]}")
}

fn on_interview(tab: BrowserTab, clicks: [Str]) {
  tab.click("Interview")
  for label in clicks { tab.click(label) }
  tab.click("Monitoring plan")
}

test "a fitted gauge keeps its letter, place and instrument, however the survey changes" {
  tab = plan_for(visited(tied_bay(), ["10-01 A=2.00 C=1.00 G=2400.30"]))
  (sites, forecast) = (tab.texts(css(".site")), tab.texts(css(".purpose"))[0])
  wire = tab.attribute(css(".gauge[data-tag=A] .wire"), "d")

  tab.click("Interview")
  tab.type("A crack somewhere else?", "through the left capital")
  on_interview(tab, ["Add crack"])
  expect tab.texts(css(".site")) == [
    sites[0],
    "B through the left capital Two-way tell-tale across its widest part",
    sites[2],
    "D 6. Left of the keystone Demec studs at the bottom",
    "E Left pier Plumb line from the capital",
    "F Left pier Tape from the plinth to a pin in the middle of the floor",
    sites[6],
    "H Right pier Plumb line from the capital",
    "I Between the capitals Tape or laser across the span",
  ]
  expect tab.texts(css(".gauge text")) == ["A", "C", "D", "E", "F", "G", "H", "I"]
  expect tab.attribute(css(".gauge[data-tag=A] .wire"), "d") == wire

  on_interview(tab, ["4. Left upper haunch: a gap wider at the top", "A gap", "About even"])
  expect tab.texts(css(".site"))[..2] == [
    "A 4. Left upper haunch Demec studs at the top",
    "B 4. Left upper haunch Demec studs across the middle",
  ]
  expect tab.texts(css(".purpose"))[0] == sentences.dropped
  (a, b) = (
    tab.bounding_box(css(".gauge[data-tag=A] rect")),
    tab.bounding_box(css(".gauge[data-tag=B] rect")),
  )
  expect (a.x - b.x).abs() >= a.width or (a.y - b.y).abs() >= a.height

  on_interview(tab, ["Undo"])
  expect tab.texts(css(".purpose"))[0] == forecast

  on_interview(tab, ["9. Right upper haunch: a gap wider at the top", "It's closed"])
  expect tab.texts(css(".site"))[2] == sites[2]
    and tab.texts(css(".purpose"))[2] == sentences.dropped
  expect tab.texts(css(".gauge text")).has("C")
}

test "a fitted gauge outlasts its noted crack, and leaves a gap in the letters" {
  var survey = visited(Survey { other_cracks: ["Twin", "Twin", "Other"] }, ["10-01 B=0/0 F=5200"])
  survey.other_cracks = []
  tab = plan_for(survey)
  expect lettered_places(tab) == ["A Left pier", "B Twin", "C Right pier", "F Between the capitals"]
  expect tab.texts(css(".purpose"))[1] == sentences.dropped
  expect tab.has_text(css("figcaption"), "Those on cracks away from the joints aren't drawn.")
}

test "two cracks in the same words keep a gauge each, whichever is fitted" {
  tab = plan_for(visited(Survey { other_cracks: ["Twin", "Twin"] }, ["10-01 B=0/0"]))
  expect lettered_places(tab)[..3] == ["A Twin", "B Twin", "C Left pier"]
  expect not tab.texts(css(".purpose")).has(sentences.dropped)
}

test "a survey that was saved before there were visits opens with none, and the same letters" {
  tab = test_tabs.open_tab("/")
  tab.store(
    :local,
    "survey",
    `{"answers":[["wall",{"cracked":{"gap":"even","step":"flush"}}]],"other_cracks":["In the capital"],"name":"Bay 3"}`,
  )
  tab.click("Monitoring plan")
  expect lettered_places(tab) == [
    "A In the capital",
    "B 13. Wall above the crown",
    "C Left pier",
    "D Right pier",
    "E Between the capitals",
  ]
  tab.click("Readings")
  expect tab.is_visible("There are no visits yet.")
}

test "the letters go on from Z to A2, on the plan, in the record and in the warning" {
  survey = Survey {
    ..survey_of([], :closed),
    other_cracks: List.filled_by(26, i => "Crack {i + 1}"),
  }

  tab = plan_for(survey)
  expect lettered_places(tab)[25..]
    == ["Z Crack 26", "A2 Left pier", "B2 Right pier", "C2 Between the capitals"]

  tab.click("Readings")
  visits = ["10-01 C2=5200", "10-15 C2=5201"]
  for visit in visits { add_visit(tab, visit) }
  expect saved_survey(tab) == visited(survey, visits)
  expect tab.texts(css("#alarm")) == [
    "Gauge C2 moved 1.00 mm between Oct 1, 2026 and Oct 15, 2026. Call a structural engineer today.",
  ]
  expect tab.texts(css("#unread")).join("").ends_with(" Y, Z, A2 and B2.")
}
