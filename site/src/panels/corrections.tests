// What a correction takes out of the visit that's waiting, so that no reading is saved twice.
import clock { FakeClock }
import test_tabs { BrowserTab, css, wait }
import ../rules/samples { tied_bay, visited }
import ./helpers { add_visit, figure_field, open_with, saved_survey, type_visit }

with test_tabs

// Noon on October 1, 2026.
with Clock = FakeClock { ms: 1_790_856_000_000 }

// What's been typed in a field, which a grey figure hasn't.
fn typed_in(tab: BrowserTab, field: Str) -> Text {
  if tab.attribute(field, "class") == "starting" { "" } else { tab.value(field) }
}

fn typed_figures(tab: BrowserTab) -> List<Text> {
  ["A", "B", "C"].map(tag => typed_in(tab, figure_field(tag)))
}

// Today's visit has A alone, so a second one is refused.
fn open_with_refused(visit: Str) -> BrowserTab {
  tab = open_with(tied_bay(), "Readings")
  add_visit(tab, "10-01 A=2.00")
  add_visit(tab, visit)
  expect tab.has_text(css("#problem"), "There's already a visit on that date.")
  tab
}

fn correct_october_1(tab: BrowserTab, visit: Str) {
  tab.click("Correct the visit of Oct 1, 2026")
  type_visit(tab, visit)
  tab.click("Save correction")
}

test "a refused figure that goes in by a correction isn't saved again a fortnight later" {
  tab = open_with_refused("10-01 B=1.40")
  correct_october_1(tab, "10-01 B=1.4")
  expect typed_figures(tab) == ["", "", ""]
  tab.reload()
  tab.click("Readings")
  expect typed_figures(tab) == ["", "", ""]

  wait(24h * 14)
  expect tab.value("Date") == "2026-10-15"
  expect tab.value(css("[data-tag=B] .starting")) == "1.40"
  tab.type(figure_field("A"), "2.10")
  tab.click("Add visit")
  expect tab.texts(css(".figures")) == ["A 2.00 B 1.40", "A 2.10 B not read"]
  expect saved_survey(tab) == visited(tied_bay(), ["10-01 A=2.00 B=1.40", "10-15 A=2.10"])
}

test "a figure that the correction gave another value stays, and so does the date" {
  tab = open_with_refused("10-01 B=1.40 C=0.70")
  correct_october_1(tab, "10-01 B=1.40 C=0.75")
  wait(24h)
  expect typed_figures(tab) == ["", "", "0.70"] and tab.value("Date") == "2026-10-01"
}

test "a visit that's waiting under another date keeps all of its figures" {
  tab = open_with_refused("10-01 B=1.40 C=0.70")
  type_visit(tab, "09-20")
  correct_october_1(tab, "10-01 B=1.40 C=0.75")
  expect typed_figures(tab) == ["", "1.40", "0.70"] and tab.value("Date") == "2026-09-20"
}
