// What's been typed on Readings and not yet entered: a new visit, and perhaps a correction.
import json { Json }
import time { Date }
import ./entry { Entry, TypedFigures }
import ./gauge { Gauge }
import ./logbook { Letter, Visit }

// The new visit waits while another is corrected.
pub data Entries { waiting: Waiting = Waiting {}, correction: Correction? = none }

// `date` says which visit is being corrected, even once another has been typed in the entry.
pub data Correction { date: Date, entry: Entry }

// The new visit. Until it's begun it has no date of its own, and follows today.
pub data Waiting { date: Text? = none, temperature: Text = "", figures: TypedFigures = Map() }
  where date is not none or temperature == ""

pub fn Waiting.is_begun(self) -> Bool { @date is not none }

fn Waiting.entry(self, today: Date) -> Entry {
  Entry { date: @date else "{today}", temperature: @temperature, figures: @figures }
}

// Typing begins a visit, so that its date doesn't move on at midnight. Rubbing out doesn't.
fn Waiting.of(entry: Entry, today: Date) -> Waiting {
  is_begun = entry.date != "{today}" or entry.has_more_than_a_date()
  Waiting {
    date: if is_begun { entry.date } else { none },
    temperature: entry.temperature,
    figures: entry.figures,
  }
}

// The one that's in the form.
pub fn Entries.shown(self, today: Date) -> Entry { @correction?.entry else @waiting.entry(today) }

pub fn Entries.set_shown(edit self, entry: Entry, today: Date) {
  // The form keeps all that was typed, and typing a correction leaves the waiting visit alone.
  claim identical(@shown(today), entry)
  claim @correction?.date == old @correction?.date
  claim if @correction is not none { identical(@waiting, old @waiting) }

  if edit @correction is some(open) {
    open.entry = entry
  } else {
    @waiting = Waiting.of(entry, today)
  }
}

// What's left once the form has been entered as `saved`. `before` is the visit that it corrected.
pub fn Entries.left_by(
  self,
  before: Visit?,
  saved: Visit,
  letters: Map<Letter, Gauge>,
  today: Date,
) -> Entries {
  if @correction is none { return Entries {} }
  typed = @waiting.entry(today)
  var rest = typed.left_by(before, saved, letters)
  if rest == typed { return Entries { waiting: @waiting } }

  // The date was typed for what the correction has taken, and goes with the last of that.
  if not rest.has_more_than_a_date() { rest.date = "{today}" }
  Entries { waiting: Waiting.of(rest, today) }
}

// The layout in storage, which tabs of any age share. A visit that hasn't been begun has nothing
// but rubbed-out fields, and is saved as just those.
data Stored {
  new_visit: Entry? = none,
  correction: Correction? = none,
  rubbed_out: TypedFigures = Map(),
}

pub Entries is Json

pub Entries is StandIn {
  fn stand_in(self) -> Stored {
    Waiting { date, temperature, figures } = @waiting
    match date {
      some(typed) => Stored {
        new_visit: Entry { date: typed, temperature, figures },
        correction: @correction,
      }
      none => Stored { rubbed_out: figures, correction: @correction }
    }
  }

  fn from_stand_in(take stored: Stored) -> Entries? {
    waiting = match stored.new_visit {
      some(Entry { date, temperature, figures }) => Waiting { date, temperature, figures }
      none => Waiting { figures: stored.rubbed_out }
    }

    Entries { waiting, correction: stored.correction }
  }
}
