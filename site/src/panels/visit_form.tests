import test_tabs { BrowserTab, css, wait }
import ../rules/samples { gap, nearly_sunk, tied_bay, visited }
import ../rules/survey { Crack }
import ./helpers {
  add_visit, figure_field, noon_on, open_with, saved_survey, temperature_field, type_visit,
}

with test_tabs
with Clock = noon_on("10-20")

test "a visit is saved with the survey, and the form is ready for today" {
  tab = open_with(nearly_sunk(), "Readings")
  expect tab.value("Date") == "2026-10-20"
  tab.type(temperature_field, "-2.5")
  add_visit(tab, "10-01 A=0.4/-1.20 F=2400")
  expect tab.is_visible("Entered the visit of Oct 1, 2026.")
  expect tab.value("Date") == "2026-10-20"
  expect tab.value(temperature_field) == "" and tab.value(figure_field("A")) == "0.40"

  [visit] = saved_survey(tab).logbook.visits else panic("there's one visit")
  expect visit.temperature == -2.5
  expect visit.readings
    == visited(nearly_sunk(), ["10-01 A=0.40/-1.20 F=2400"]).logbook.visits[0].readings
}

test "each field says what it takes" {
  var survey = nearly_sunk()
  survey.record(:left_springing, gap(:unclear))
  survey.record(:wall, :cracked(Crack { gap: :unclear, step: :left_lower }))
  expect open_with(survey, "Readings").texts(css(".gauge-fields label")) == [
    "Gauge A: Opening",
    "Gauge A: Slide",
    "Gauge B: Opening at the outer edge",
    "Gauge B: Opening at the inner edge",
    "Gauge C: Opening",
    "Gauge D: Opening",
    "Gauge E: Opening at the top",
    "Gauge E: Slide at the top",
    "Gauge E: Opening at the bottom",
    "Gauge E: Slide at the bottom",
    "Gauge F: Figure that grows as the pier sinks",
    "Gauge G: Figure that grows as the pier goes outward",
    "Gauge H: Span",
  ]
}

const visited_once = visited(nearly_sunk(), ["10-01 B=1"])

fn expect_refusal(tab: BrowserTab, reason: Str) {
  tab.click("Add visit")
  expect tab.texts(css("#problem")) == [reason]
  expect saved_survey(tab) == visited_once
}

test "a bad visit is refused with its reason, and what was typed stays" {
  tab = open_with(visited_once, "Readings")
  for (typed, fault) in [
    ("1.234", "with more than two decimals"),
    ("abc", "that isn't a number, such as 2.35 or -0.4"),
    ("100000", "that isn't under 100,000 mm either way"),
  ] {
    tab.type(figure_field("E"), typed)
    expect_refusal(tab, "Gauge E has a figure {fault}.")
    expect tab.value(figure_field("E")) == typed
  }

  tab.type(figure_field("E"), "")
  tab.type(temperature_field, "12")
  expect_refusal(
    tab,
    "Give a figure for at least one gauge. A grey one counts once you edit it or press “Reads the same”.",
  )
  tab.type(figure_field("B"), "")
  expect_refusal(tab, "Give a figure for at least one gauge.")
  type_visit(tab, "10-15 A=0.4")
  expect_refusal(
    tab,
    "Gauge A is only partly filled in. Give all of its figures, or leave it blank.",
  )
  type_visit(tab, "10-21 A=0.4/0")
  expect_refusal(tab, "That date is in the future.")
  type_visit(tab, "10-01")
  expect_refusal(tab, "There's already a visit on that date. Correct that one, or change the date.")
  tab.type(temperature_field, "61")
  expect_refusal(tab, "The temperature has to be a number from −40 to 60 °C.")

  tab.click("Findings")
  for _ in 0..2 {
    tab.click("Readings")
    expect ["Date", temperature_field, figure_field("A")].map(it => tab.value(it))
      == ["2026-10-01", "61", "0.4"]
    tab.reload()
  }
}

test "a typed figure follows its gauge to a new letter, and is never given to another" {
  tab = open_with(tied_bay(), "Readings")
  type_visit(tab, "10-01 A=2.00 H=5200")
  tab.click("Interview")
  for label in ["4. Left upper haunch: a gap wider at the top", "A gap", "About even"] {
    tab.click(label)
  }

  tab.type("A crack somewhere else?", "In the capital")
  for label in ["Add crack", "Readings", "Add visit"] { tab.click(label) }
  expect ["A", "H", "I", "?"].map(tag => tab.value(figure_field(tag))) == ["", "", "5200", "2.00"]
  expect tab.texts(css("#problem")) == [
    "A gauge with figures has left the plan: 4. Left upper haunch. Rub them out, or change the survey back.",
  ]

  tab.type(figure_field("?"), "")
  tab.click("Add visit")
  expect saved_survey(tab).logbook.fitted.into_list() == [(8, Gauge.span)]
}

test "today is the mason's own, and moves on overnight unless a visit has been begun" {
  tab = test_tabs.open_blank_tab()
  tab.set_time_zone("Pacific/Auckland")
  tab.visit("/")
  tab.click("Readings")
  expect tab.value("Date") == "2026-10-21"
  wait(24h)
  expect tab.value("Date") == "2026-10-22"
  tab.type(figure_field("C"), "5200")
  wait(24h)
  expect tab.value("Date") == "2026-10-22"
}

test "Undo takes back an answer, and leaves the visit that came after it" {
  tab = test_tabs.open_tab("/")
  for label in ["It's closed", "Readings"] { tab.click(label) }
  add_visit(tab, "10-01 C=5200")
  for label in ["Interview", "Undo"] { tab.click(label) }
  expect saved_survey(tab).answered_count() == 0 and saved_survey(tab).logbook.visits.size == 1
  expect tab.is_disabled("Undo")
}
