// What a correction takes out of the visit that's waiting, so that no reading is saved twice.
import random { Rng }
import test_tabs { BrowserTab, css, wait }
import ../rules/samples { nearly_sunk, tied_bay, visited }
import ./helpers {
  add_visit, figure_field, noon_on, open_with, saved_survey, temperature_field, type_visit,
}

with test_tabs
with Clock = noon_on("10-01")

// What's been typed in a field, which a grey figure hasn't.
fn typed_in(tab: BrowserTab, field: Str) -> Text {
  if tab.attribute(field, "class") == "starting" { "" } else { tab.value(field) }
}

fn typed_figures(tab: BrowserTab) -> List<Text> {
  ["A", "B", "C"].map(tag => typed_in(tab, figure_field(tag)))
}

// Today's visit has A alone, so a second one is refused.
fn open_with_refused(visit: Str) -> BrowserTab {
  tab = open_with(tied_bay(), "Readings")
  add_visit(tab, "10-01 A=2.00")
  add_visit(tab, visit)
  expect tab.has_text(css("#problem"), "There's already a visit on that date.")
  tab
}

fn correct_october_1(tab: BrowserTab, visit: Str) {
  tab.click("Correct the visit of Oct 1, 2026")
  type_visit(tab, visit)
  tab.click("Save correction")
}

test "a refused figure that goes in by a correction isn't saved again a fortnight later" {
  tab = open_with_refused("10-01 B=1.40")
  correct_october_1(tab, "10-01 B=1.4")
  expect typed_figures(tab) == ["", "", ""]
  tab.reload()
  tab.click("Readings")
  expect typed_figures(tab) == ["", "", ""]

  wait(24h * 14)
  expect tab.value("Date") == "2026-10-15"
  expect tab.value(css("[data-tag=B] .starting")) == "1.40"
  tab.type(figure_field("A"), "2.10")
  tab.click("Add visit")
  expect tab.texts(css(".figures")) == ["A 2.00 B 1.40", "A 2.10 B not read"]
  expect saved_survey(tab) == visited(tied_bay(), ["10-01 A=2.00 B=1.40", "10-15 A=2.10"])
}

test "a figure that the correction gave another value stays, and so does the date" {
  tab = open_with_refused("10-01 B=1.40 C=0.70")
  correct_october_1(tab, "10-01 B=1.40 C=0.75")
  wait(24h)
  expect typed_figures(tab) == ["", "", "0.70"] and tab.value("Date") == "2026-10-01"
}

test "a visit that's waiting under another date keeps all of its figures" {
  tab = open_with_refused("10-01 B=1.40 C=0.70")
  type_visit(tab, "09-20")
  correct_october_1(tab, "10-01 B=1.40 C=0.75")
  expect typed_figures(tab) == ["", "1.40", "0.70"] and tab.value("Date") == "2026-09-20"
}

// A tell-tale's two fields, the one for some studs, and the temperature's.
fn fields_of(item: Int) -> List<Text> {
  match item {
    0 => [figure_field("A"), figure_field("A", channel: 1)]
    1 => [figure_field("B")]
    else => [temperature_field]
  }
}

// What each of those may be given: nothing, two readings, and something that isn't one.
const as_saved = [["/", "0.40/-1.20", "0.40/0.00"], ["", "1.40", "0.00"], ["", "12", "0"]]

const as_waiting = [
  ["/", ".4/−1.2", "0.4/-0", "0.40/"],
  ["", " 1.4", "0", "1.400"],
  ["", "12.0", "-0", "warm"],
]

fn fill_in(tab: BrowserTab, date: Str, items: [Str]) {
  tab.type("Date", date)
  for item, written in items {
    for i, typed in written.split('/').list() {
      field = fields_of(item)[i]
      if typed_in(tab, field) != typed { tab.type(field, typed) }
    }
  }
}

fn drawn_date(edit rng: Rng) -> Text {
  if rng.chance(0.8) { "2026-09-20" } else { "2026-09-21" }
}

test "whatever a correction takes from the waiting visit is in just one of them afterward" {
  set_time_limit(120s)
  var rng = random.new(0), taken = Set<Int>(), emptied = 0
  var before: List<Int> = [0, 0, 0]
  tab = open_with(visited(nearly_sunk(), ["09-20 C=1"]), "Readings")
  for _ in 0..30 {
    after = List.filled_by(3, _ => rng.below(3))
    waiting = after.map(choice => if rng.chance(0.7) { choice } else { rng.below(4) })
    (waiting_date, saved_date) = (drawn_date(edit rng), drawn_date(edit rng))
    fill_in(tab, waiting_date, [0, 1, 2].map(item => as_waiting[item][waiting[item]]))
    tab.click(css("[aria-label^='Correct the visit']"))
    fill_in(tab, saved_date, [0, 1, 2].map(item => as_saved[item][after[item]]))
    tab.click("Save correction")

    gone = [0, 1, 2].filter(
      item => waiting_date == saved_date
        and after[item] != 0
        and after[item] != before[item]
        and after[item] == waiting[item]
    )
    for item in 0..3 {
      expect fields_of(item).map(field => typed_in(tab, field)).join("/")
        == as_waiting[item][if gone.has(item) { 0 } else { waiting[item] }]
    }

    is_emptied = not gone.is_empty() and [0, 1, 2].all(item => gone.has(item) or waiting[item] == 0)
    expect tab.value("Date") == if is_emptied { "2026-10-01" } else { waiting_date }
    for item in gone { taken.add(item) }
    if is_emptied { emptied += 1 }
    before = after
  }

  expect taken.size == 3 and emptied >= 3
}

test "a field that was rubbed out stays out of a visit that a correction has emptied" {
  tab = open_with(visited(tied_bay(), ["09-20 C=1", "10-01 A=2.00"]), "Readings")
  tab.type(figure_field("C"), "")
  type_visit(tab, "10-01 B=1.40")
  correct_october_1(tab, "10-01 B=1.40")
  wait(24h)
  expect tab.value("Date") == "2026-10-02"
  expect ["A", "B", "C"].map(tag => tab.value(figure_field(tag))) == ["2.00", "1.40", ""]
}

test "a correction in one tab takes its figure from the visit that was typed in another" {
  first = open_with_refused("10-01 B=1.40 C=0.70")
  second = test_tabs.open_tab("/")
  second.click("Readings")
  correct_october_1(second, "10-01 B=1.40")
  expect typed_figures(first) == ["", "", "0.70"]
}
