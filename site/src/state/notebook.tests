// Nothing that the mason has put in is lost.
import test_tabs { BrowserTab, css, open_tab }
import ../panels/helpers { add_visit, figure_field, open_with, temperature_field }
import ../rules/samples { sunk, tied_bay }
import ../sentences
import ./parts { Part }

with test_tabs

test "a crack that's been typed but not added is still there after a look at the findings" {
  tab = open_with(sunk(), "Interview")
  tab.type("A crack somewhere else?", "Through the capital")
  tab.click("See the findings")
  tab.click("Interview")
  tab.click("Add crack")
  expect tab.texts(css(".other-cracks li")) == ["Through the capital"]
}

const text_field = "input:not([type=range], [type=checkbox], [type=date]), textarea"

// The count is checked, so a part that gains another field fails here too.
fn text_fields(tab: BrowserTab, part: Part) -> List<Text> {
  targets: List<Text> = match part {
    :interview => ["A crack somewhere else?"]
    :findings | :comparison => []
    :plan => ["Building and bay"]
    :readings => ["Building and bay", temperature_field]
      + tab.texts(css(".gauge-fields i")).map(tag => figure_field(tag))
  }

  expect tab.count(css(text_field)) == targets.size
  targets
}

type Detour = reload | close | other_part | example | other_tab

fn take_detour(tab: BrowserTab, detour: Detour) -> BrowserTab {
  match detour {
    :reload => tab.reload()
    :close => {
      tab.close()
      return open_tab("/")
    }
    :other_part => tab.click("Compare")
    :example => {
      tab.click("Interview")
      tab.click("The lost buttress")
      for part in Part.all {
        tab.click(part.title)
        for field in text_fields(tab, part) {
          expect not tab.value(field).starts_with("Mine")
          tab.type(field, "Example")
        }
      }

      tab.click("Back to my bay")
    }
    :other_tab => {
      other = open_tab("/")
      other.click("It's closed")
      other.close()
    }
  }

  tab
}

test "whatever is typed in any field is still there after any detour" {
  set_time_limit(120s)
  var tab = open_tab("/"), fields = 0
  for part in Part.all {
    tab.click(part.title)
    targets = text_fields(tab, part)
    if targets.is_empty() { continue }
    fields += targets.size
    for detour in Detour.all {
      for i, field in targets { tab.type(field, "Mine {i} {detour.name}") }
      tab = take_detour(tab, detour)
      tab.click(part.title)
      for i, field in targets { expect tab.value(field) == "Mine {i} {detour.name}" }
    }
  }

  expect fields == 7
}

test "a crack can be typed and added while nothing can be saved" {
  tab = open_tab("/")
  tab.set_storage_full(true)
  tab.type("A crack somewhere else?", "Through the capital")
  tab.click("Add crack")
  expect tab.texts(css(".other-cracks li")) == ["Through the capital"]
  expect tab.value("A crack somewhere else?") == ""
}

test "a visit that can't be saved still counts, and the mason is told" {
  tab = open_with(tied_bay(), "Readings")
  tab.set_storage_full(true)
  add_visit(tab, "10-01 A=2")
  expect tab.is_visible(sentences.could_not_save)
  add_visit(tab, "10-01 B=2")
  expect tab.has_text(css("#problem"), "There's already a visit on that date.")
}
