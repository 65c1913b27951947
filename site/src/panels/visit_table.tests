import test_tabs { BrowserTab, css }
import ../rules/samples { nearly_sunk, short_of_a_jump, tied_bay }
import ./helpers {
  add_visit, delete_visit, figure_field, open_with, saved_survey, temperature_field, type_visit,
}

with test_tabs

fn table_rows(tab: BrowserTab) -> List<Text> {
  tab.texts(css("#visits :is(.when, .figures)")).chunks(2).list().map(cells => cells.join(" | "))
}

test "every visit is listed in date order, and a gauge that wasn't read says so" {
  tab = open_with(nearly_sunk(), "Readings")
  expect tab.is_visible("There are no visits yet.")
  add_visit(tab, "10-15 A=0.4/-1.2")
  tab.type(temperature_field, "12")
  add_visit(tab, "10-01 A=0/0 F=0")
  expect table_rows(tab) == [
    "Oct 1, 2026 12 °C | A opening 0.00, slide 0.00 F 0.00",
    "Oct 15, 2026 | A opening 0.40, slide -1.20 F not read",
  ]
}

test "a correction outlasts a reload, and leaves a half-typed new visit waiting" {
  tab = open_with(short_of_a_jump(), "Readings")
  type_visit(tab, "10-20 C=7")
  tab.click("Correct the visit of Oct 1, 2026")
  expect ["A", "B", "C"].map(tag => tab.value(figure_field(tag))) == ["2.00", "0.15", ""]
  expect tab.is_disabled("Correct the visit of Oct 15, 2026")
  type_visit(tab, "10-15 B=0.25")
  tab.click("Save correction")
  expect tab.has_text(css("#problem"), "There's already a visit on that date.")

  tab.reload()
  tab.click("Readings")
  type_visit(tab, "10-16")
  tab.click("Save correction")
  expect table_rows(tab) == ["Oct 15, 2026 | A 2.99 B not read", "Oct 16, 2026 | A 2.00 B 0.25"]
  expect tab.value("Date") == "2026-10-20" and tab.value(figure_field("C")) == "7"
}

test "a correction can be given up, and goes if its visit is deleted" {
  tab = open_with(short_of_a_jump(), "Readings")
  tab.click("Correct the visit of Oct 1, 2026")
  type_visit(tab, "10-02 A=9")
  tab.click("Leave it as it was")
  expect saved_survey(tab) == short_of_a_jump() and tab.value(figure_field("A")) == "2.99"

  tab.click("Correct the visit of Oct 1, 2026")
  delete_visit(tab, "Oct 1, 2026")
  expect tab.texts(css("#visit")) == ["Add a visit"]
}

test "a visit is deleted only after confirming" {
  tab = open_with(short_of_a_jump(), "Readings")
  for label in ["Delete the visit of Oct 1, 2026", "Cancel"] { tab.click(label) }
  expect saved_survey(tab) == short_of_a_jump()
  delete_visit(tab, "Oct 1, 2026")
  expect table_rows(tab) == ["Oct 15, 2026 | A 2.99"]
  expect tab.is_visible("Deleted the visit of Oct 1, 2026.")
  delete_visit(tab, "Oct 15, 2026")
  expect saved_survey(tab) == tied_bay() and tab.is_visible("There are no visits yet.")
}
