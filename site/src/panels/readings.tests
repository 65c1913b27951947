import test_tabs { BoundingBox, css }
import ../phrases { unapproved_words }
import ../rules/logbook { Figure, Letter, Visit }
import ../rules/samples { day, plan_of, step, tied_bay, visited }
import ../rules/survey { Survey }
import ../sentences { reassures }
import ../state/parts { Part }
import ../words/finding_words
import ../words/gauge_words
import ./helpers { add_visit, figure_field, open_with, saved_survey }

with test_tabs

// Every gauge reads the same each day, from January 1, 2026 to February 4, 2027.
fn still_for_400_days() -> Survey {
  var survey = Survey { ..tied_bay(), name: "St Oswin, bay 3" }
  survey.record(:left_shoulder, step(:unclear))
  rows = plan_of(survey)
  letters = Map.of(rows, row => (row.letter, row.gauge))
  readings: Map<Letter, List<Figure>> =
    Map.of(rows, row => (row.letter, List<Figure>.filled(row.gauge.channels().size, 2)))
  for number in 0..400 {
    date = day("01-01").plus_days(number) else panic("it's near")
    survey.logbook.save(Visit { date, temperature: 10.0, readings }, letters)
  }

  survey
}

test "400 still visits reassure nobody, and a jump after them is still caught" {
  set_time_limit(120s)
  tab = open_with(still_for_400_days(), "Interview")
  for part in Part.all {
    tab.click(part.title)
    expect tab.texts(css(".alert"))
      == if part == :comparison { [] } else { [sentences.stone_has_slid] }
    expect not reassures(tab.screen().replace(finding_words.caution, ""))
    expect unapproved_words(tab.screen()).all(word => word is "oswin" | "st" | "jan" | "feb")
  }

  tab.type(figure_field("C"), "3")
  tab.click("Add visit")
  expect tab.texts(css(".alert")) == [
    sentences.stone_has_slid,
    "Gauge C moved 1.00 mm between Feb 4, 2027 and Mar 1, 2027. Call a structural engineer today.",
  ]
  expect saved_survey(tab).logbook.visits.size == 401
}

test "all 400 visits are printed under the bay's name, without the form" {
  set_time_limit(120s)
  tab = open_with(still_for_400_days(), "Readings")
  tab.resize(720, 1000)
  tab.set_printing(true)
  dates = tab.texts(css(".when b"))
  expect dates.size == 400 and dates[0] == "Jan 1, 2026" and dates[399] == "Feb 4, 2027"
  expect tab.is_visible("St Oswin, bay 3") and tab.is_visible(finding_words.caution)
  name = tab.bounding_box(css(".printed-name"))
  expect name.y + name.height <= tab.bounding_box(css("#urgent")).y
  expect not tab.is_visible(css("input, .panel button"))
}

test "the last of 400 visits can be scrolled to and corrected" {
  set_time_limit(120s)
  tab = open_with(still_for_400_days(), "Readings")
  for _ in 0..3 { tab.scroll_by(css(".caution"), 0.0, 100_000.0) }
  tab.click("Correct the visit of Feb 4, 2027")
  expect tab.is_focused(css("#visit")) and tab.value(figure_field("C")) == "2.00"
  tab.type(figure_field("C"), "1")
  tab.click("Save correction")
  expect tab.has_text(css("#alarm"), "Gauge C moved 1.00 mm between Feb 3, 2027 and Feb 4, 2027.")
}

test "a visit of 26 gauges fits the paper" {
  survey = Survey { other_cracks: List.filled_by(26, i => "Crack {i}") }
  readings = List.filled_by(26, letter => "{gauge_words.tag(letter)}=-99999.99/-99999.99")
  tab = open_with(visited(survey, ["10-01 {readings.join(" ")}"]), "Readings")
  tab.resize(720, 1000)
  tab.set_printing(true)
  expect not tab.overflows_horizontally(css("html, .panel :is(div, p, td)"))
}

fn is_on_phone(box: BoundingBox) -> Bool {
  box.x >= 0.0 and box.x + box.width <= 360.0 and box.y >= 0.0 and box.y + box.height <= 740.0
}

test "on a phone, all five parts are in sight, and so is the warning that a visit brings" {
  tab = open_with(visited(tied_bay(), ["10-01 A=0 H=-99999.99"]), "Interview")
  tab.resize(360, 740)
  expect Part.all.all(part => is_on_phone(tab.bounding_box(part.title)))
  tab.click("Readings")
  add_visit(tab, "10-15 H=99999.99")
  expect is_on_phone(tab.bounding_box(css("#alarm")))
  expect not tab.overflows_horizontally(css("html, .parts, .panel :is(div, form, td)"))
}

test "a date can be changed a key at a time" {
  tab = open_with(visited(tied_bay(), ["10-01 A=0"]), "Readings")
  tab.resize(1200, 800)
  tab.focus("Date")
  for key in ["0", "9", "0", "5", "2", "0", "2", "6"] { tab.press(key) }
  expect tab.value("Date") == "2026-09-05"

  // Rubbing out the year leaves the month and the day.
  for key in ["backspace", "2", "0", "2", "5"] { tab.press(key) }
  expect tab.value("Date") == "2025-09-05"
}
