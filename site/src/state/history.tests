// What "Start over" and Undo do to the visits.
import test_tabs { css, open_tab }
import ../panels/helpers { add_visit, figure_field, open_with, saved_survey, start_another_bay }
import ../rules/samples { tied_bay, visited }

with test_tabs

test "Start over warns that it clears the visits, and Undo brings them back with their letters" {
  bay = visited(tied_bay(), ["10-01 C=1 H=5200"])
  tab = open_with(bay, "Readings")
  tab.type(figure_field("H"), "5200.5")
  for label in ["Interview", "Start over"] { tab.click(label) }
  expect tab.is_visible("This also clears every visit, with its readings.")
  for label in ["Clear them", "Readings"] { tab.click(label) }
  expect saved_survey(tab) == Survey {} and tab.value(figure_field("C")) == ""

  for label in ["Interview", "Undo", "Readings"] { tab.click(label) }
  expect saved_survey(tab) == bay and tab.value(figure_field("H")) == "5200.5"
}

test "a bay with visits and no answers can be started over" {
  tab = open_with(visited(Survey {}, ["10-01 C=5200"]), "Interview")
  start_another_bay(tab)
  expect saved_survey(tab) == Survey {}
}

test "Undo asks before it gives up a new bay's visits for the last bay's" {
  bay = visited(tied_bay(), ["10-01 C=1"])
  tab = open_with(bay, "Interview")
  start_another_bay(tab)
  tab.click("Readings")
  add_visit(tab, "10-02 C=5200")
  for label in ["Interview", "Undo", "Cancel"] { tab.click(label) }
  expect saved_survey(tab) == visited(Survey {}, ["10-02 C=5200"])
  for label in ["Undo", "Go back"] { tab.click(label) }
  expect saved_survey(tab) == bay
}

test "Undo asks only at the step that would clear a visit, even one that's only been begun" {
  tab = open_with(tied_bay(), "Interview")
  start_another_bay(tab)
  for label in ["It's closed", "Readings"] { tab.click(label) }
  tab.type(figure_field("C"), "5200")
  for label in ["Interview", "Undo"] { tab.click(label) }
  expect saved_survey(tab) == Survey {} and not tab.is_visible("Go back")
  for label in ["Undo", "Go back"] { tab.click(label) }
  expect saved_survey(tab) == tied_bay() and tab.is_disabled("Undo")
}

test "two tabs add visits in turn, and Undo in one can't erase the other's" {
  first = open_with(tied_bay(), "Interview")
  start_another_bay(first)
  second = open_tab("/")
  second.click("Readings")
  add_visit(second, "10-02 C=5200")
  expect first.is_disabled("Undo")

  first.click("Readings")
  add_visit(first, "10-01 A=0")
  add_visit(second, "10-01 B=0")
  expect second.has_text(css("#problem"), "There's already a visit on that date.")
  expect saved_survey(first) == visited(Survey {}, ["10-02 C=5200", "10-01 A=0"])
}
