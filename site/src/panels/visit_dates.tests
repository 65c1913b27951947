// A year that's typed short would put the newest visit first, and so hide a jump.
import json
import test_tabs { BrowserTab, css, open_tab }
import ../rules/samples { tied_bay, visited }
import ./helpers { add_visit, delete_visit, figure_field, noon_on, open_with, saved_survey }

with test_tabs
with Clock = noon_on("10-29")

const closing_crack = visited(tied_bay(), ["10-01 A=2.00", "10-15 A=1.60"])
const too_early = "Give the year in full. It can't be before 1900."

const jump =
  "Gauge A moved 1.10 mm between Oct 15, 2026 and Oct 29, 2026. Call a structural engineer today."

test "a year that's typed as 26 is refused, and in full it raises the alarm" {
  tab = open_with(closing_crack, "Readings")
  tab.resize(1200, 800)
  tab.type(figure_field("A"), "2.70")
  tab.focus("Date")
  for key in ["1", "0", "2", "9", "2", "6"] { tab.press(key) }
  tab.click("Add visit")
  expect tab.texts(css("#problem")) == [too_early]
  expect saved_survey(tab) == closing_crack and tab.value(figure_field("A")) == "2.70"

  add_visit(tab, "10-29")
  expect tab.texts(css("#alarm")) == [jump]
}

test "a correction can go back to the first day of 1900, and no further" {
  tab = open_with(closing_crack, "Readings")
  tab.click("Correct the visit of Oct 1, 2026")
  tab.type("Date", "1899-12-31")
  tab.click("Save correction")
  expect tab.texts(css("#problem")) == [too_early]
  expect saved_survey(tab) == closing_crack

  tab.type("Date", "1900-01-01")
  tab.click("Save correction")
  expect tab.texts(css(".when b")) == ["Jan 1, 1900", "Oct 15, 2026"]
}

// The page used to accept any year.
fn open_with_year_26() -> BrowserTab {
  saved = json.encode(visited(closing_crack, ["09-01 A=2.70"])).replace("2026-09-01", "0026-10-29")
  tab = open_tab("/")
  tab.store(:local, "survey", saved)
  tab.reload()
  tab.click("Readings")
  expect tab.texts(css(".when b")) == ["Oct 29, 26", "Oct 1, 2026", "Oct 15, 2026"]
  tab
}

test "a survey that has a visit in the year 26 opens, takes another, and can be corrected" {
  tab = open_with_year_26()
  add_visit(tab, "10-20 B=0.15")
  expect tab.count(css(".when")) == 4 and tab.count(css("#alarm")) == 0

  for label in ["Correct the visit of Oct 29, 26", "Save correction"] { tab.click(label) }
  expect tab.texts(css("#problem")) == [too_early]
  tab.type("Date", "2026-10-29")
  tab.click("Save correction")
  expect tab.texts(css("#alarm")) == [jump]
}

test "a visit in the year 26 can be deleted" {
  tab = open_with_year_26()
  delete_visit(tab, "Oct 29, 26")
  expect saved_survey(tab) == closing_crack
}
