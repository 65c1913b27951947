import json
import test_tabs { BrowserTab, css }
import ../rules/survey { Survey }

// Opens the page with this survey already saved, and turns to one of its parts.
pub fn open_with(survey: Survey, part: Str) -> BrowserTab {
  tab = test_tabs.open_tab("/")
  tab.store(:local, "survey", json.encode(survey))
  tab.click(part)
  tab
}

pub fn reassures(words: Str) -> Bool {
  [
    "safe", "stable", "sound", "secure", "harmless", "no risk", "no danger", "no need", "all clear",
    "worry", "concern", "stopped", "settled", "dormant", "cosmetic", "is fine", "not moving",
    "no longer", "no further", "no action",
  ].any(phrase => words.lower_ascii().contains(phrase))
}

expect reassures("The bay is Safe.")
expect reassures("Nothing to worry about") and reassures("The movement has stopped.")

pub fn saved_survey(tab: BrowserTab) -> Survey {
  json.decode<Survey>(tab.stored(:local, "survey") else "\{}")
}

pub fn figure_field(tag: Str, channel: Int = 0) -> Text {
  css(".gauge-fields[data-tag='{tag}'] label:nth-of-type({channel + 1}) input")
}

// Types a visit of 2026 that's written as "10-01 A=2.00 B=0.40/-1.20".
pub fn type_visit(tab: BrowserTab, written: Str) {
  words = written.words().list()
  tab.type("Date", "2026-{words[0]}")
  for word in words[1..] {
    for i, figure in word[2..].split('/').list() {
      tab.type(figure_field(word[..1], channel: i), figure)
    }
  }
}

pub fn add_visit(tab: BrowserTab, written: Str) {
  type_visit(tab, written)
  tab.click("Add visit")
}

pub fn delete_visit(tab: BrowserTab, date: Str) {
  tab.click("Delete the visit of {date}")
  tab.click("Delete it")
}
