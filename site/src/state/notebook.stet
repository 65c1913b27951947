// The bay that's open, and all that has been put in for it: its survey, and what's being typed.
import json { Json }
import storage
import ../examples { Example }
import ../rules/entries { Entries }
import ../rules/survey { Survey }
import ./progress

// This is none while the mason's own bay is open.
pub var example: Example? = none

// Something that each bay has. An example's can be changed too, but is never saved.
helper per_bay<T: Json + Copy + Owned>(saved: storage.slot<T>, blank: T) {
  var unsaved = blank

  pub live value = if @example is none { saved.value } else { @unsaved }

  pub fn begin_example(first: T) { @unsaved = first }

  pub fn set(next: T) {
    if @example is none { saved.set(next) } else { @unsaved = next }
  }

  // Unlike `set`, this keeps whatever another tab has just saved.
  pub fn change<E>(make_change: pure fn(edit T) fails E) fails E {
    if @example is none { saved.change(make_change) } else { make_change(edit @unsaved) }
  }
}

live saved_survey = storage.slot(
  "survey",
  Survey {},
  on.outside_change: if @example is none { progress.start_afresh() },
)

live saved_draft = storage.slot("draft", Text(""))
live saved_entries = storage.slot("entries", Entries {})

live open_survey = per_bay(@saved_survey, Survey {})
live open_draft = per_bay(@saved_draft, Text(""))
live open_entries = per_bay(@saved_entries, Entries {})

pub live survey = @open_survey.value
pub live is_unreadable = @example is none and @saved_survey.is_unreadable

pub fn write<E>(make_change: pure fn(edit Survey) fails E) fails E {
  @open_survey.change(make_change)
}

// Undo is on another part of the page, where a change of name wouldn't be seen, so this isn't a
// step.
pub fn rename(name: Str) { write(it => it.name = name) }

// What's been typed about a crack that hasn't been added yet.
pub live draft = @open_draft.value

pub fn set_draft(words: Str) { @open_draft.set(words) }

pub live entries = @open_entries.value

pub fn set_entries(next: Entries) { @open_entries.set(next) }

pub fn open_example(opened: Example) {
  @example = opened
  @open_survey.begin_example(opened.survey())
  @open_draft.begin_example("")
  @open_entries.begin_example(Entries {})
  progress.start_afresh()
}

pub fn close_example() {
  @example = none
  progress.start_afresh()
}
