// A new visit starts from each gauge's last figures.
import test_tabs { css, open_tab, wait }
import ../rules/samples { nearly_sunk, tied_bay, twice_visited, visited }
import ./helpers {
  add_visit, delete_visit, fields_shown, figure_field, noon_on, open_with, saved_survey,
  temperature_field, type_visit,
}

with test_tabs
with Clock = noon_on("10-15")

test "each visit starts from the one before, and the temperature starts blank" {
  tab = open_with(tied_bay(), "Readings")
  tab.type(temperature_field, "12")
  add_visit(tab, "10-01 A=2 G=2400.3")
  expect fields_shown(tab, "A G")
    == ["2.00 Last read on Oct 1, 2026.", "2400.30 Last read on Oct 1, 2026."]
  expect fields_shown(tab, "B C D E F H").all(it => it == "") and tab.value(temperature_field) == ""

  tab.type(figure_field("A"), "2.10")
  tab.type(figure_field("G"), "2400.45")
  tab.click("Add visit")
  expect tab.texts(css(".change")) == ["Changed by 0.10 mm", "Changed by 0.15 mm"]

  tab.close()
  wait(24h * 14)
  later = open_tab("/")
  later.click("Readings")
  expect later.value("Date") == "2026-10-29"
  expect fields_shown(later, "A G")
    == ["2.10 Last read on Oct 15, 2026.", "2400.45 Last read on Oct 15, 2026."]
}

test "the starting figures follow the form's date" with Clock = noon_on("10-29") {
  tab = open_with(twice_visited(), "Readings")
  latest: List<Text> = ["2.40 Last read on Oct 15, 2026.", "0.15 Last read on Oct 1, 2026."]
  expect fields_shown(tab, "A B") == latest
  for date in ["10-10", "10-15"] {
    type_visit(tab, date)
    expect fields_shown(tab, "A B")
      == ["2.00 Last read on Oct 1, 2026.", "0.15 Last read on Oct 1, 2026."]
  }

  type_visit(tab, "09-20")
  expect fields_shown(tab, "A B C D E F G H").all(it => it == "")
  tab.type("Date", "")
  expect fields_shown(tab, "A B") == latest
}

test "an incomplete date goes by today, and so passes over today's visit" {
  tab = open_with(twice_visited(), "Readings")
  tab.type("Date", "")
  expect fields_shown(tab, "A") == ["2.00 Last read on Oct 1, 2026."]
}

test "an edited field keeps what was typed, even if that's nothing or the figure that it had"
    with Clock = noon_on("10-29") {
  typed = each("2.55", "", "2.40")
  tab = open_with(twice_visited(), "Readings")
  tab.type(figure_field("A"), typed)
  type_visit(tab, "10-10")
  for label in ["Findings", "Readings"] { tab.click(label) }
  tab.reload()
  tab.click("Readings")
  expect tab.value(figure_field("A")) == typed
}

test "a figure that's rubbed out stays out, but doesn't begin a visit" {
  tab = open_with(twice_visited(), "Readings")
  tab.type(figure_field("A"), "")
  tab.reload()
  tab.click("Readings")
  wait(24h)
  expect tab.value("Date") == "2026-10-16" and tab.value(figure_field("A")) == ""

  tab.type(figure_field("B"), "0.20")
  expect tab.value(figure_field("A")) == ""
  tab.click("Add visit")
  wait(24h)
  expect fields_shown(tab, "A B")
    == ["2.40 Last read on Oct 15, 2026.", "0.20 Last read on Oct 16, 2026."]
}

test "a correction shows only its own figures, and the starting ones follow it and a deletion"
    with Clock = noon_on("10-29") {
  tab = open_with(twice_visited(), "Readings")
  tab.click("Correct the visit of Oct 15, 2026")
  expect fields_shown(tab, "A B") == ["2.40", ""]
  tab.type(figure_field("A"), "2.45")
  tab.click("Save correction")
  expect fields_shown(tab, "A") == ["2.45 Last read on Oct 15, 2026."]
  delete_visit(tab, "Oct 15, 2026")
  expect fields_shown(tab, "A") == ["2.00 Last read on Oct 1, 2026."]
}

test "a tell-tale starts from both of its figures" {
  tab = open_with(visited(nearly_sunk(), ["10-01 A=0.4/-1.2"]), "Readings")
  expect [0, 1].map(i => tab.value(figure_field("A", channel: i))) == ["0.40", "-1.20"]
  add_visit(tab, "10-15 A=0.45/-2.20")
  expect tab.texts(css("#alarm")) == [
    "Gauge A moved 1.00 mm between Oct 1, 2026 and Oct 15, 2026. Call a structural engineer today.",
  ]
}

test "a gauge that's no longer called for has its figure, and the new one at its crack has none" {
  tab = open_with(visited(tied_bay(), ["10-01 A=2.00"]), "Interview")
  for label in ["4. Left upper haunch: a gap wider at the top", "A gap", "About even", "Readings"] {
    tab.click(label)
  }

  expect tab.has_text(css("article[data-tag=A]"), "No longer called for.")
  expect tab.has_text(css(".gauge-fields[data-tag=B]"), "4. Left upper haunch")
  expect fields_shown(tab, "A B") == ["2.00 Last read on Oct 1, 2026.", ""]
}

test "an example starts from its own figures, which can be read and edited on a phone" {
  tab = open_with(visited(tied_bay(), ["10-01 E=7"]), "Interview")
  tab.resize(360, 740)
  for label in ["Behind the pews", "Readings"] { tab.click(label) }
  expect fields_shown(tab, "E") == ["2402.75 Last read on Sep 22, 2026."]
  expect not tab.overflows_horizontally(css("html, .visit, .visit :is(div, input)"))
  tab.focus(figure_field("E"))
  for key in ["end", "backspace", "9"] { tab.press(key) }
  expect tab.value(figure_field("E")) == "2402.79"

  for label in ["Back to my bay", "Readings"] { tab.click(label) }
  expect fields_shown(tab, "E") == ["7.00 Last read on Oct 1, 2026."]
}

test "a starting figure that's left alone isn't a reading, so its gauge never counts as still"
    with Clock = noon_on("10-29") {
  tab = open_with(twice_visited(), "Readings")
  tab.click("Add visit")
  expect saved_survey(tab) == twice_visited()

  tab.type(figure_field("A"), "2.55")
  expect tab.count(css(".starting")) == 1 and tab.is_visible(css("[data-tag=B] .starting"))
  tab.click("Add visit")
  expect saved_survey(tab) == visited(twice_visited(), ["10-29 A=2.55"])
  expect tab.is_visible("Entered the visit of Oct 29, 2026. Left grey, and so not read: B.")
  expect tab.texts(css("article[data-tag=B] .due")) == ["Due on Oct 15, 2026 Overdue"]
}

test "a gauge that reads the same takes one press, and then keeps its figure like a typed one"
    with Clock = noon_on("10-29") {
  tab = open_with(twice_visited(), "Readings")
  tab.click("Gauge A reads the same")
  expect tab.is_disabled("Gauge A reads the same") and not tab.is_disabled("Gauge B reads the same")
  type_visit(tab, "10-10")
  tab.reload()
  tab.click("Readings")
  tab.click("Add visit")
  expect saved_survey(tab) == visited(twice_visited(), ["10-10 A=2.40"])
}

test "editing one of a gauge's figures doesn't vouch for the other" {
  bay = visited(nearly_sunk(), ["10-01 A=0.4/-1.2"])
  tab = open_with(bay, "Readings")
  add_visit(tab, "10-15 A=0.45")
  expect saved_survey(tab) == bay
  expect tab.texts(css("#problem")) == [
    "Gauge A still has a grey figure from an earlier visit. Edit it, or press “Reads the same” if you read that too.",
  ]

  for label in ["Gauge A reads the same", "Add visit"] { tab.click(label) }
  expect saved_survey(tab) == visited(bay, ["10-15 A=0.45/-1.20"])
  expect tab.is_visible("Entered the visit of Oct 15, 2026.")
}

test "another tab's changes move the starting figures, and leave what was typed"
    with Clock = noon_on("10-29") {
  first = open_with(twice_visited(), "Readings")
  second = open_tab("/")
  second.click("Readings")
  first.type(figure_field("A"), "2.55")
  second.click("Correct the visit of Oct 15, 2026")
  type_visit(second, "10-16 A=2.45 B=0.25")
  second.click("Save correction")
  expect fields_shown(first, "A B")
    == ["2.55 Last read on Oct 16, 2026.", "0.25 Last read on Oct 16, 2026."]
}

test "a visit that was half typed before fields had starting figures still opens" {
  tab = open_with(visited(tied_bay(), ["10-01 A=2 H=5200"]), "Readings")
  tab.store(
    :local,
    "entries",
    `{"new_visit":{"date":"2026-10-10","temperature":"","figures":[["span",[[0,"5200.1"]]]]}}`,
  )
  tab.reload()
  tab.click("Readings")
  expect tab.value("Date") == "2026-10-10"
  expect fields_shown(tab, "A H")
    == ["2.00 Last read on Oct 1, 2026.", "5200.1 Last read on Oct 1, 2026."]
}

test "Start over clears the starting figures, and Undo brings them back with what was rubbed out" {
  tab = open_with(twice_visited(), "Readings")
  tab.type(figure_field("B"), "")
  for label in ["Interview", "Start over", "Clear them", "Readings"] { tab.click(label) }
  expect fields_shown(tab, "A B") == ["", ""]

  // A figure that's typed and rubbed out again leaves no visit for Undo to ask about.
  for typed in ["1", ""] { tab.type(figure_field("A"), typed) }
  for label in ["Interview", "Undo", "Readings"] { tab.click(label) }
  expect fields_shown(tab, "A B")
    == ["2.00 Last read on Oct 1, 2026.", " Last read on Oct 1, 2026."]
}
