// Keys stay with the row that the mason is in, whatever comes or goes around it.
import json { Json }
import random
import test_tabs { BrowserTab, css, open_tab }
import ../rules/entry { Entry }
import ../rules/gauge { Gauge }
import ../rules/samples { drawn_survey, plan_of, tied_bay }
import ../rules/survey { Note, Survey }
import ./helpers { figure_field, open_with, saved_survey, store_survey, type_visit }

with test_tabs

fn first_field(row: Int) -> Text {
  css(":nth-child({row + 1} of .gauge-fields) label:first-of-type input")
}

fn field_at(tab: BrowserTab, words: Str) -> Text {
  first_field(
    tab.texts(css(".gauge-fields .site")).find_where(it => it.contains(words))
      else panic("the form has that row")
  )
}

fn change_gap(tab: BrowserTab, marker: Str, shape: Str) {
  for label in ["Interview", marker, "A gap", shape, "Readings"] { tab.click(label) }
}

test "one Backspace too many doesn't eat the next gauge's figure" {
  tab = open_with(tied_bay(), "Readings")
  tab.resize(1200, 800)
  type_visit(tab, "10-01 A=2.10 B=0.45")
  change_gap(tab, "4. Left upper haunch: a gap wider at the top", "About even")
  change_gap(tab, "6. Left of the keystone: a gap wider at the bottom", "About even")
  tab.focus(field_at(tab, "? 4."))
  tab.press("end")
  for _ in 0..8 { tab.press("backspace") }
  tab.press("2")
  expect tab.value(field_at(tab, "? 6.")) == "0.45"

  change_gap(tab, "6. Left of the keystone: an even gap", "Wider at the bottom")
  tab.click("Add visit")
  expect tab.texts(css("#record .site b")) == ["6. Left of the keystone"]
  expect saved_survey(tab).logbook.visits.map(it => it.readings.values()) == [[[0.45]]]
}

test "a figure goes on into its own gauge when another tab changes the letters" {
  first = open_with(tied_bay(), "Readings")
  first.resize(1200, 800)
  type_visit(first, "10-01 A=2.10 B=0.4")
  second = open_tab("/")
  second.type("A crack somewhere else?", "In the capital")
  second.click("Add crack")
  first.press("5")
  expect ["A", "B", "C"].map(tag => first.value(figure_field(tag))) == ["", "2.10", "0.45"]
}

test "Enter once too often on Remove doesn't remove the next crack" {
  var survey = tied_bay()
  next: Note = each("Across the sill", "In the capital")
  survey.other_cracks = ["In the capital", next]
  tab = open_with(survey, "Interview")
  tab.resize(1200, 800)
  tab.focus(css(".other-cracks li:first-child button"))
  for _ in 0..2 { tab.press("enter") }
  expect saved_survey(tab).other_cracks == [next]
}

data Stored { new_visit: Entry }
Stored is Json

fn waiting(tab: BrowserTab) -> Entry {
  json.decode<Stored>(tab.stored(:local, "entries") else "").new_visit
}

fn gauges_in_form(survey: Survey, typed: Entry) -> List<Gauge> {
  rows = plan_of(survey)
  rows.map(row => row.gauge) + typed.strays(rows)
}

test "whatever appears in the form or leaves it, keys change only the gauge that was picked" {
  set_time_limit(120s)
  var rng = random.new(0), survey = tied_bay(), vanished = 0, moved = 0
  tab = open_with(survey, "Readings")
  tab.resize(1200, 800)
  type_visit(tab, "10-01 A=1 B=2 C=3 D=4 E=5 F=6 G=7 H=8")
  for _ in 0..30 {
    before = waiting(tab)
    shown = gauges_in_form(survey, before)
    row = rng.below(shown.size)
    tab.click(first_field(row))
    for key in ["end", "1"] { tab.press(key) }

    if rng.chance(0.6) {
      survey = drawn_survey(edit rng)
      store_survey(tab, survey)
    }

    for _ in 0..rng.below(2) * 4 { tab.press("backspace") }
    tab.press("2")

    after = waiting(tab)
    expect after.figures.filter((gauge, _) => gauge != shown[row])
      == before.figures.filter((gauge, _) => gauge != shown[row])
    match gauges_in_form(survey, after).find(shown[row]) {
      none => vanished += 1
      some(now) => {
        expect tab.value(first_field(now)).ends_with("2") and tab.is_focused(first_field(now))
        if now != row { moved += 1 }
      }
    }
  }

  expect vanished >= 3 and moved >= 3
}

test "Ctrl+Z once too often doesn't rub out the gauge before, until the mason goes back there" {
  tab = open_with(tied_bay(), "Readings")
  tab.resize(1200, 800)
  tab.click(figure_field("A"))
  for key in ["2", ".", "1", "tab", "4", "ctrl+z", "ctrl+z"] { tab.press(key) }
  expect ["A", "B"].map(tag => tab.value(figure_field(tag))) == ["2.1", ""]
  expect tab.is_focused(figure_field("B"))

  for key in ["shift+tab", "ctrl+z"] { tab.press(key) }
  expect tab.value(figure_field("A")) == ""
}
