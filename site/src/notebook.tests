// Nothing that the mason has put in is lost.
import random
import test_tabs { BrowserTab, css, open_tab }
import ./panels/helpers { add_visit, figure_field, open_with, saved_survey, temperature_field }
import ./rules/joints { joint_count }
import ./rules/samples { sunk, tied_bay, visited }
import ./sentences

with test_tabs

test "a crack that's been typed but not added is still there after a look at the findings" {
  tab = open_with(sunk(), "Interview")
  tab.type("A crack somewhere else?", "Through the capital")
  tab.click("See the findings")
  tab.click("Interview")
  tab.click("Add crack")
  expect tab.texts(css(".other-cracks li")) == ["Through the capital"]
}

test "the bay's name is kept without leaving its field" {
  tab = open_with(sunk(), "Monitoring plan")
  tab.type("Building and bay", "St Oswin, bay 3")
  tab.reload()
  tab.click("Monitoring plan")
  expect tab.value("Building and bay") == "St Oswin, bay 3"
}

const text_field = "input:not([type=range], [type=checkbox], [type=date]), textarea"

// The count is checked, so a part that gains another field fails here too.
fn text_fields(tab: BrowserTab, part: Part) -> List<Text> {
  targets: List<Text> = match part {
    :interview => ["A crack somewhere else?"]
    :findings | :comparison => []
    :plan => ["Building and bay"]
    :readings => ["Building and bay", temperature_field]
      + tab.texts(css(".gauge-fields i")).map(tag => figure_field(tag))
  }

  expect tab.count(css(text_field)) == targets.size
  targets
}

type Detour = reload | close | other_part | example | other_tab

fn take_detour(tab: BrowserTab, detour: Detour) -> BrowserTab {
  match detour {
    :reload => tab.reload()
    :close => {
      tab.close()
      return open_tab("/")
    }
    :other_part => tab.click("Compare")
    :example => {
      tab.click("Interview")
      tab.click("The lost buttress")
      for part in Part.all {
        tab.click(part.title)
        for field in text_fields(tab, part) {
          expect not tab.value(field).starts_with("Mine")
          tab.type(field, "Example")
        }
      }

      tab.click("Back to my bay")
    }
    :other_tab => {
      other = open_tab("/")
      other.click("It's closed")
      other.close()
    }
  }

  tab
}

test "whatever is typed in any field is still there after any detour" {
  set_time_limit(120s)
  var tab = open_tab("/"), fields = 0
  for part in Part.all {
    tab.click(part.title)
    targets = text_fields(tab, part)
    if targets.is_empty() { continue }
    fields += targets.size
    for detour in Detour.all {
      for i, field in targets { tab.type(field, "Mine {i} {detour.name}") }
      tab = take_detour(tab, detour)
      tab.click(part.title)
      for i, field in targets { expect tab.value(field) == "Mine {i} {detour.name}" }
    }
  }

  expect fields == 7
}

test "a crack can be typed and added while nothing can be saved" {
  tab = open_tab("/")
  tab.set_storage_full(true)
  tab.type("A crack somewhere else?", "Through the capital")
  tab.click("Add crack")
  expect tab.texts(css(".other-cracks li")) == ["Through the capital"]
  expect tab.value("A crack somewhere else?") == ""
}

fn name_the_bay(tab: BrowserTab, name: Str) {
  tab.click("Monitoring plan")
  tab.type("Building and bay", name)
  tab.click("Interview")
}

fn start_another_bay(tab: BrowserTab) {
  tab.click("Start over")
  tab.click("Clear them")
}

test "a bay that Undo brings back has its own name, and not the next bay's" {
  third = Survey { ..sunk(), name: "Bay 3" }
  tab = open_with(third, "Interview")
  start_another_bay(tab)
  name_the_bay(tab, "Bay 4")
  tab.click("Undo")
  expect saved_survey(tab) == third
}

test "Undo doesn't bring back a name that was rubbed out" {
  tab = open_with(Survey { name: "The wrong bay" }, "Interview")
  tab.click("It's closed")
  name_the_bay(tab, "")
  tab.click("Undo")
  expect saved_survey(tab) == Survey {}
}

// The bays that have been surveyed in turn, each with the name that it was last given.
data Bay { name: Text = "", answers: Int = 0 }

test "through any run of answers, names, fresh starts and Undos, each bay keeps its own name" {
  set_time_limit(120s)
  var rng = random.new(0), bays: List<Bay> = [Bay {}], returns = 0
  tab = open_tab("/")
  for step in 0..80 {
    last = bays.size - 1
    match rng.below(5) {
      0 if bays[last].answers < joint_count => {
        tab.click("It's closed")
        bays[last].answers += 1
      }
      1 => {
        bays[last].name = if rng.chance(0.3) { "" } else { "Bay {step}" }
        name_the_bay(tab, bays[last].name)
      }
      2 if bays[last].answers > 0 => {
        start_another_bay(tab)
        bays.push(Bay {})
      }
      3 if bays[last].answers > 0 => {
        tab.click("Undo")
        bays[last].answers -= 1
      }
      3 if last > 0 => {
        tab.click("Undo")
        bays.truncate(last)
        returns += 1
      }
      else => continue
    }

    kept = saved_survey(tab)
    expect bays.last() == Bay { name: kept.name, answers: kept.answered_count() }
  }

  expect returns >= 3
}

test "Start over warns that it clears the visits, and Undo brings them back with their letters" {
  bay = visited(tied_bay(), ["10-01 C=1 H=5200"])
  tab = open_with(bay, "Readings")
  tab.type(figure_field("H"), "5200.5")
  for label in ["Interview", "Start over"] { tab.click(label) }
  expect tab.is_visible("This also clears every visit, with its readings.")
  for label in ["Clear them", "Readings"] { tab.click(label) }
  expect saved_survey(tab) == Survey {} and tab.value(figure_field("C")) == ""

  for label in ["Interview", "Undo", "Readings"] { tab.click(label) }
  expect saved_survey(tab) == bay and tab.value(figure_field("H")) == "5200.5"
}

test "a bay with visits and no answers can be started over" {
  tab = open_with(visited(Survey {}, ["10-01 C=5200"]), "Interview")
  start_another_bay(tab)
  expect saved_survey(tab) == Survey {}
}

test "Undo asks before it gives up a new bay's visits for the last bay's" {
  bay = visited(tied_bay(), ["10-01 C=1"])
  tab = open_with(bay, "Interview")
  start_another_bay(tab)
  tab.click("Readings")
  add_visit(tab, "10-02 C=5200")
  for label in ["Interview", "Undo", "Cancel"] { tab.click(label) }
  expect saved_survey(tab) == visited(Survey {}, ["10-02 C=5200"])
  for label in ["Undo", "Go back"] { tab.click(label) }
  expect saved_survey(tab) == bay
}

test "two tabs add visits in turn, and Undo in one can't erase the other's" {
  first = open_with(tied_bay(), "Interview")
  start_another_bay(first)
  second = open_tab("/")
  second.click("Readings")
  add_visit(second, "10-02 C=5200")
  expect first.is_disabled("Undo")

  first.click("Readings")
  add_visit(first, "10-01 A=0")
  add_visit(second, "10-01 B=0")
  expect second.has_text(css("#problem"), "There's already a visit on that date.")
  expect saved_survey(first) == visited(Survey {}, ["10-02 C=5200", "10-01 A=0"])
}

test "a visit that can't be saved still counts, and the mason is told" {
  tab = open_with(tied_bay(), "Readings")
  tab.set_storage_full(true)
  add_visit(tab, "10-01 A=2")
  expect tab.is_visible(sentences.could_not_save)
  add_visit(tab, "10-01 B=2")
  expect tab.has_text(css("#problem"), "There's already a visit on that date.")
}
