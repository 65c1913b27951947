// The form on Readings, and adding, correcting and deleting visits. None of that is a step for
// Undo, which is on another part of the page.
import time { Date }
import ../rules/entries { Correction, Entries }
import ../rules/entry { Entry, entry_for }
import ../rules/last_reading { LastReadings, last_readings }
import ./calendar
import ./notebook
import ./results

pub live entry = notebook.entries.shown(calendar.today)
pub live correcting = notebook.entries.correction?.date

live entry_date = Date.parse(@entry.date) else calendar.today

// What the fields start from. A correction shows only its own visit's figures.
pub live starts = if @correcting is none {
  last_readings(notebook.survey.logbook, @entry_date)
} else {
  LastReadings()
}

// The letters of the gauges that still show a starting figure.
pub live still_grey = results.gauges
  .filter(row => @entry.has_starting_figure(row.gauge, @starts))
  .map(row => row.letter)

// One that's still being typed counts too.
pub live has_any = not notebook.survey.logbook.visits.is_empty()
  or notebook.entries.waiting.is_begun()
  or @correcting is not none

pub fn change_entry(make_change: fn(edit Entry)) {
  calendar.catch_up()
  var changed = copy @entry, next = copy notebook.entries
  make_change(edit changed)
  next.set_shown(changed, calendar.today)
  notebook.set_entries(next)
}

// Adds the visit that's in the form, or saves the correction.
pub fn save() -> Date {
  calendar.catch_up()
  (visit, replacing) = (@entry.visit(results.gauges, calendar.today), @correcting)
  letters = Map.of(results.gauges, row => (row.letter, row.gauge))
  before = if replacing is some(date) { notebook.survey.logbook.visit_on(date) } else { none }
  notebook.write(it => it.logbook.save(visit, letters, replacing: replacing))
  notebook.set_entries(notebook.entries.left_by(before, visit, letters, calendar.today))
  visit.date
}

pub fn begin_correction(date: Date) {
  visit = notebook.survey.logbook.visit_on(date) else return
  correction = Correction { date, entry: entry_for(visit, notebook.survey.logbook.fitted) }
  notebook.set_entries(Entries { ..notebook.entries, correction })
}

pub fn end_correction() {
  notebook.set_entries(Entries { ..notebook.entries, correction: none })
}

pub fn delete(date: Date) {
  notebook.write(it => it.logbook.delete(date))
  if @correcting == date { end_correction() }
}
