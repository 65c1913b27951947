// The survey that's open, and where the interview has got to.
import storage
import extra/undo
import ../examples { Example }
import ../rules/entries { Entries }
import ../rules/interview { next_joint }
import ../rules/joints { Joint }
import ../rules/survey { Answer, Crack, Gap, Note, Survey }
import ./results
import ./visits

live saved =
  storage.slot("survey", Survey {}, on.outside_change: if @example is none { start_afresh() })

// An example can be changed like any survey, but it's never saved over the mason's own.
pub var example: Example? = none
var example_survey = Survey {}

pub live survey = if @example is none { @saved.value } else { @example_survey }

// What's been typed about a crack that hasn't been added yet.
live saved_draft = storage.slot("draft", Text(""))
var example_draft = ""

pub live draft = if @example is none { @saved_draft.value } else { @example_draft }

pub fn set_draft(words: Str) {
  if @example is none { @saved_draft.set(words) } else { @example_draft = words }
}

live saved_entries = storage.slot("entries", Entries {})
var example_entries = Entries {}

pub live entries = if @example is none { @saved_entries.value } else { @example_entries }

pub fn set_entries(next: Entries) {
  if @example is none { @saved_entries.set(next) } else { @example_entries = next }
}

pub live is_unreadable = @example is none and @saved.is_unreadable

// Undo leaves the name and the visits alone, unless it goes back to the bay before this one.
data Change { before: Survey, is_new_bay: Bool = false, entries: Entries = Entries {} }

var history = undo.History<Change>.new()
pub live can_undo = @history.can_undo()

// A joint that the mason picked, which goes ahead of the interview's own choice.
var chosen: Joint? = none

// A further question about a crack, with what's been said of it so far.
pub type FollowUp = gap(has_step: Bool) | step(gap: Gap)

// Whatever hasn't been said yet counts as "I can't tell".
table crack_so_far(question: FollowUp) -> Crack {
  :gap(false) => Crack { gap: :unclear }
  :gap(true)  => Crack { gap: :unclear, step: :unclear }
  :step(gap)  => Crack { gap, step: :unclear }
}

// A crack that's still being described. It's in the survey already, in place of `earlier`, but
// becomes a step for Undo only when its question is answered or left.
data Unfinished { joint: Joint, earlier: Answer, question: FollowUp }

var unfinished: Unfinished? = none
pub live follow_up = @unfinished?.question

pub live current_joint: Joint? = if @unfinished is some(unfinished) {
  unfinished.joint
} else if @chosen is none {
  next_joint(@survey, results.patterns.predictions)
} else {
  @chosen
}

pub fn ask_about(joint: Joint?) {
  before = without_unfinished()
  (@chosen, @unfinished) = (joint, none)
  add_step(before)
}

pub fn ask_further(joint: Joint, question: FollowUp) {
  @unfinished = Unfinished { joint, earlier: without_unfinished().answer(joint), question }
  write(it => it.record(joint, :cracked(crack_so_far(question))))
}

pub fn drop_unfinished() {
  Unfinished { joint, earlier, .. } = @unfinished.take() else return
  write(it => it.record(joint, earlier))
}

pub fn answer(joint: Joint, given: Answer) {
  change(it => it.record(joint, given))
  ask_about(none)
}

// Undo is on another part of the page, where a change of name wouldn't be seen, so this isn't a
// step.
pub fn rename(name: Str) { write(it => it.name = name) }

pub fn add_other_crack(note: Note) { change(it => it.other_cracks.push(note)) }

pub fn remove_other_crack(note: Note) {
  change(it => if it.other_cracks.find(note) is some(index) { _ = it.other_cracks.remove(index) })
}

// Takes back the last change. If that was an answer, its joint is asked about again. It returns
// false, and changes nothing, if going back to the last bay would clear this one's visits unasked.
pub fn take_back(may_clear_visits: Bool = false) -> ignorable Bool {
  var last = Change { before: @survey }
  if not @history.undo(edit last) { return true }
  if last.is_new_bay and visits.has_any and not may_clear_visits {
    @history.record(last)
    return false
  }

  earlier = if last.is_new_bay {
    last.before
  } else {
    Survey { ..last.before, name: @survey.name, logbook: @survey.logbook }
  }

  ask_about(Joint.all.first_where(joint => earlier.answer(joint) != @survey.answer(joint)))
  write(it => it = copy earlier)
  if last.is_new_bay { set_entries(last.entries) }
  true
}

pub fn start_over() {
  ask_about(none)
  change(it => it = Survey {}, is_new_bay: true)
  set_entries(Entries {})
}

pub fn open_example(opened: Example) {
  (@example, @example_survey, @example_draft) = (opened, opened.survey(), "")
  @example_entries = Entries {}
  start_afresh()
}

pub fn close_example() {
  @example = none
  start_afresh()
}

fn change(make_change: pure fn(edit Survey), is_new_bay: Bool = false) {
  before = without_unfinished()
  write(make_change)
  add_step(before, is_new_bay: is_new_bay)
}

fn add_step(before: Survey, is_new_bay: Bool = false) {
  if without_unfinished() != before {
    @history.record(Change { before, is_new_bay, entries: @entries })
  }
}

// Undo's steps go by this, so that none of them can bring back a crack that Back has dropped.
fn without_unfinished() -> Survey {
  var settled = @survey
  if @unfinished is some(unfinished) { settled.record(unfinished.joint, unfinished.earlier) }
  settled
}

pub fn write<E>(make_change: pure fn(edit Survey) fails E) fails E {
  if @example is none { @saved.change(make_change) } else { make_change(edit @example_survey) }
}

// Undo would otherwise put back a survey that isn't this one's past.
fn start_afresh() {
  ask_about(none)
  @history.clear()
}
