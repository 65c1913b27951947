// The survey that's open, and where the interview has got to.
import json { Json }
import storage
import time { Date }
import extra/undo
import ../examples { Example }
import ../rules/entry { Entry, TypedFigures, entry_for }
import ../rules/interview { next_joint }
import ../rules/joints { Joint }
import ../rules/last_reading { LastReadings, last_readings }
import ../rules/survey { Answer, Crack, Gap, Note, Survey }
import ./calendar
import ./results

live saved =
  storage.slot("survey", Survey {}, on.outside_change: if @example is none { start_afresh() })

// An example can be changed like any survey, but it's never saved over the mason's own.
pub var example: Example? = none
var example_survey = Survey {}

pub live survey = if @example is none { @saved.value } else { @example_survey }

// What's been typed about a crack that hasn't been added yet.
live saved_draft = storage.slot("draft", Text(""))
var example_draft = ""

pub live draft = if @example is none { @saved_draft.value } else { @example_draft }

pub fn set_draft(words: Str) {
  if @example is none { @saved_draft.set(words) } else { @example_draft = words }
}

// What's been typed on Readings and not yet entered. A new visit waits while one is corrected.
// Until one is begun, `rubbed_out` has the fields that mustn't go back to their starting figures.
data Entries {
  new_visit: Entry? = none,
  correction: Correction? = none,
  rubbed_out: TypedFigures = Map(),
}

data Correction { date: Date, entry: Entry }
Entries is Json

live saved_entries = storage.slot("entries", Entries {})
var example_entries = Entries {}

live entries = if @example is none { @saved_entries.value } else { @example_entries }
live blank_entry = Entry { date: "{calendar.today}", figures: @entries.rubbed_out }
pub live entry = @entries.correction?.entry else @entries.new_visit else @blank_entry
pub live correcting = @entries.correction?.date

// What the fields start from. A correction shows only its own visit's figures.
live entry_date = Date.parse(@entry.date) else calendar.today

pub live starts = if @correcting is none {
  last_readings(@survey.logbook, @entry_date)
} else {
  LastReadings()
}

// The letters of the gauges that still show a starting figure.
pub live still_grey = results.gauges
  .filter(row => @entry.has_starting_figure(row.gauge, @starts))
  .map(row => row.letter)

// One that's still being typed counts too.
pub live has_visits =
  not @survey.logbook.visits.is_empty() or @entries.new_visit is not none or @correcting is not none

fn set_entries(next: Entries) {
  if @example is none { @saved_entries.set(next) } else { @example_entries = next }
}

// Once anything is typed, the date is kept with it, and doesn't move on at midnight.
pub fn change_entry(make_change: fn(edit Entry)) {
  calendar.catch_up()
  var changed = @entry, next = copy @entries
  make_change(edit changed)
  if edit next.correction is some(open) {
    open.entry = changed
  } else if changed.is_begun(calendar.today) {
    next = Entries { new_visit: changed }
  } else {
    next = Entries { rubbed_out: changed.figures }
  }

  set_entries(next)
}

// No change to the visits is a step for Undo, which is on another part of the page.
pub fn save_visit() -> Date {
  calendar.catch_up()
  (visit, replacing) = (@entry.visit(results.gauges, calendar.today), @correcting)
  letters = Map.of(results.gauges, row => (row.letter, row.gauge))
  before = if replacing is some(date) { @survey.logbook.visit_on(date) } else { none }
  write(it => it.logbook.save(visit, letters, replacing: replacing))
  if replacing is none {
    set_entries(Entries {})
  } else if @entries.new_visit is some(waiting) {
    rest = waiting.left_by(before, visit, letters)
    is_emptied = rest != waiting and not rest.has_more_than_a_date()
    set_entries(
      if is_emptied { Entries { rubbed_out: rest.figures } } else { Entries { new_visit: rest } }
    )
  } else {
    end_correction()
  }

  visit.date
}

pub fn begin_correction(date: Date) {
  visit = @survey.logbook.visit_on(date) else return
  set_entries(Entries {
    ..@entries,
    correction: Correction { date, entry: entry_for(visit, @survey.logbook.fitted) },
  })
}

pub fn end_correction() { set_entries(Entries { ..@entries, correction: none }) }

pub fn delete_visit(date: Date) {
  write(it => it.logbook.delete(date))
  if @correcting == date { end_correction() }
}

pub live is_unreadable = @example is none and @saved.is_unreadable

// Undo leaves the name and the visits alone, unless it goes back to the bay before this one.
data Change { before: Survey, is_new_bay: Bool = false, entries: Entries = Entries {} }

var history = undo.History<Change>.new()
pub live can_undo = @history.can_undo()

// A joint that the mason picked, which goes ahead of the interview's own choice.
var chosen: Joint? = none

// A further question about a crack, with what's been said of it so far.
pub type FollowUp = gap(has_step: Bool) | step(gap: Gap)

// Whatever hasn't been said yet counts as "I can't tell".
table crack_so_far(question: FollowUp) -> Crack {
  :gap(false) => Crack { gap: :unclear }
  :gap(true)  => Crack { gap: :unclear, step: :unclear }
  :step(gap)  => Crack { gap, step: :unclear }
}

// A crack that's still being described. It's in the survey already, in place of `earlier`, but
// becomes a step for Undo only when its question is answered or left.
data Unfinished { joint: Joint, earlier: Answer, question: FollowUp }

var unfinished: Unfinished? = none
pub live follow_up = @unfinished?.question

pub live current_joint: Joint? = if @unfinished is some(unfinished) {
  unfinished.joint
} else if @chosen is none {
  next_joint(@survey, results.patterns.predictions)
} else {
  @chosen
}

pub fn ask_about(joint: Joint?) {
  before = without_unfinished()
  (@chosen, @unfinished) = (joint, none)
  add_step(before)
}

pub fn ask_further(joint: Joint, question: FollowUp) {
  @unfinished = Unfinished { joint, earlier: without_unfinished().answer(joint), question }
  write(it => it.record(joint, :cracked(crack_so_far(question))))
}

pub fn drop_unfinished() {
  Unfinished { joint, earlier, .. } = @unfinished.take() else return
  write(it => it.record(joint, earlier))
}

pub fn answer(joint: Joint, given: Answer) {
  change(it => it.record(joint, given))
  ask_about(none)
}

// Undo is on another part of the page, where a change of name wouldn't be seen, so this isn't a
// step.
pub fn rename(name: Str) { write(it => it.name = name) }

pub fn add_other_crack(note: Note) { change(it => it.other_cracks.push(note)) }

pub fn remove_other_crack(note: Note) {
  change(it => if it.other_cracks.find(note) is some(index) { _ = it.other_cracks.remove(index) })
}

// Takes back the last change. If that was an answer, its joint is asked about again. It returns
// false, and changes nothing, if going back to the last bay would clear this one's visits unasked.
pub fn take_back(may_clear_visits: Bool = false) -> ignorable Bool {
  var last = Change { before: @survey }
  if not @history.undo(edit last) { return true }
  if last.is_new_bay and @has_visits and not may_clear_visits {
    @history.record(last)
    return false
  }

  earlier = if last.is_new_bay {
    last.before
  } else {
    Survey { ..last.before, name: @survey.name, logbook: @survey.logbook }
  }

  ask_about(Joint.all.first_where(joint => earlier.answer(joint) != @survey.answer(joint)))
  write(it => it = copy earlier)
  if last.is_new_bay { set_entries(last.entries) }
  true
}

pub fn start_over() {
  ask_about(none)
  change(it => it = Survey {}, is_new_bay: true)
  set_entries(Entries {})
}

pub fn open_example(opened: Example) {
  (@example, @example_survey, @example_draft) = (opened, opened.survey(), "")
  @example_entries = Entries {}
  start_afresh()
}

pub fn close_example() {
  @example = none
  start_afresh()
}

fn change(make_change: pure fn(edit Survey), is_new_bay: Bool = false) {
  before = without_unfinished()
  write(make_change)
  add_step(before, is_new_bay: is_new_bay)
}

fn add_step(before: Survey, is_new_bay: Bool = false) {
  if without_unfinished() != before {
    @history.record(Change { before, is_new_bay, entries: @entries })
  }
}

// Undo's steps go by this, so that none of them can bring back a crack that Back has dropped.
fn without_unfinished() -> Survey {
  var settled = @survey
  if @unfinished is some(unfinished) { settled.record(unfinished.joint, unfinished.earlier) }
  settled
}

fn write<E>(make_change: pure fn(edit Survey) fails E) fails E {
  if @example is none { @saved.change(make_change) } else { make_change(edit @example_survey) }
}

// Undo would otherwise put back a survey that isn't this one's past.
fn start_afresh() {
  ask_about(none)
  @history.clear()
}
