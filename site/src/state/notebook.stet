// The survey that's open, and where the interview has got to.
import storage
import ../examples { Example }
import ../rules/entries { Entries }
import ../rules/survey { Survey }
import ./progress

live saved = storage.slot(
  "survey",
  Survey {},
  on.outside_change: if @example is none { progress.start_afresh() },
)

// An example can be changed like any survey, but it's never saved over the mason's own.
pub var example: Example? = none
var example_survey = Survey {}

pub live survey = if @example is none { @saved.value } else { @example_survey }

// What's been typed about a crack that hasn't been added yet.
live saved_draft = storage.slot("draft", Text(""))
var example_draft = ""

pub live draft = if @example is none { @saved_draft.value } else { @example_draft }

pub fn set_draft(words: Str) {
  if @example is none { @saved_draft.set(words) } else { @example_draft = words }
}

live saved_entries = storage.slot("entries", Entries {})
var example_entries = Entries {}

pub live entries = if @example is none { @saved_entries.value } else { @example_entries }

pub fn set_entries(next: Entries) {
  if @example is none { @saved_entries.set(next) } else { @example_entries = next }
}

pub live is_unreadable = @example is none and @saved.is_unreadable

// Undo is on another part of the page, where a change of name wouldn't be seen, so this isn't a
// step.
pub fn rename(name: Str) { write(it => it.name = name) }

pub fn open_example(opened: Example) {
  (@example, @example_survey, @example_draft) = (opened, opened.survey(), "")
  @example_entries = Entries {}
  progress.start_afresh()
}

pub fn close_example() {
  @example = none
  progress.start_afresh()
}

pub fn write<E>(make_change: pure fn(edit Survey) fails E) fails E {
  if @example is none { @saved.change(make_change) } else { make_change(edit @example_survey) }
}
