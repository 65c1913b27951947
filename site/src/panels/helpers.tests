import clock { FakeClock }
import json
import test_tabs { BrowserTab, css }
import time
import ../rules/samples { day, parse_visit }
import ../rules/survey { Survey }

// A clock that starts on a day of 2026, written as "10-15".
pub fn noon_on(month_and_day: Str) -> FakeClock {
  noon = time.parse("{day(month_and_day)}T12:00:00Z") else panic("it's a time")
  FakeClock { ms: noon.ms() }
}

expect noon_on("10-20").ms == 1_792_497_600_000

// Opens the page with this survey already saved, and turns to one of its parts.
pub fn open_with(survey: Survey, part: Str) -> BrowserTab {
  tab = test_tabs.open_tab("/")
  store_survey(tab, survey)
  tab.click(part)
  tab
}

pub fn plan_for(survey: Survey) -> BrowserTab { open_with(survey, "Monitoring plan") }

// The page takes this for another tab's change.
pub fn store_survey(tab: BrowserTab, survey: Survey) {
  tab.store(:local, "survey", json.encode(survey))
}

pub fn saved_survey(tab: BrowserTab) -> Survey {
  json.decode<Survey>(tab.stored(:local, "survey") else "\{}")
}

pub fn figure_field(tag: Str, channel: Int = 0) -> Text {
  css(".gauge-fields[data-tag='{tag}'] label:nth-of-type({channel + 1}) input")
}

pub const temperature_field = "Temperature in °C, if taken"

// Types a visit that's written as "10-01 A=2.00 B=0.40/-1.20".
pub fn type_visit(tab: BrowserTab, written: Str) {
  visit = parse_visit(written)
  tab.type("Date", "{visit.date}")
  for tag, figures in visit.figures {
    for i, figure in figures { tab.type(figure_field(tag, channel: i), figure) }
  }
}

pub fn add_visit(tab: BrowserTab, written: Str) {
  type_visit(tab, written)
  tab.click("Add visit")
}

pub fn delete_visit(tab: BrowserTab, date: Str) {
  tab.click("Delete the visit of {date}")
  tab.click("Delete it")
}

pub fn start_another_bay(tab: BrowserTab) {
  tab.click("Start over")
  tab.click("Clear them")
}

// What each of these gauges has in its first field, and when it says that it was last read.
pub fn fields_shown(tab: BrowserTab, tags: Str) -> List<Text> {
  tags.words().list().map(tag => {
    last_read = tab.texts(css(".gauge-fields[data-tag='{tag}'] .last-read p"))
    ([tab.value(figure_field(tag))] + last_read).join(" ")
  })
}
