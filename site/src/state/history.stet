// The steps that Undo can take back, and what each one restores.
import extra/undo
import ../rules/entries { Entries }
import ../rules/survey { Survey }
import ./notebook
import ./visits

// How things stood before a step.
data Snapshot { survey: Survey, entries: Entries, is_just_started_over: Bool }

var steps = undo.History<Snapshot>.new()

// Whether the latest step is "Start over". A History can't be asked, so Undo restores this too.
var is_just_started_over = false

pub live can_undo = @steps.can_undo()

// Going back to the bay before this one gives up this one's visits.
pub live would_clear_visits = @can_undo and @is_just_started_over and visits.has_any

pub fn record(before: Survey, is_start_over: Bool) {
  @steps.record(snapshot(before))
  @is_just_started_over = is_start_over
}

// Drops the latest step, and returns what to put back. That leaves the name, the visits and what's
// typed for them as they are, unless it goes back to the bay before this one.
pub fn step_back() -> (Survey, Entries?)? {
  (is_start_over, now) = (@is_just_started_over, notebook.survey)
  var earlier = snapshot(now)
  if not @steps.undo(edit earlier) { return none }
  @is_just_started_over = earlier.is_just_started_over
  if is_start_over { return (earlier.survey, earlier.entries) }
  (Survey { ..earlier.survey, name: now.name, logbook: now.logbook }, none)
}

pub fn clear() {
  @steps.clear()
  @is_just_started_over = false
}

fn snapshot(survey: Survey) -> Snapshot {
  Snapshot { survey, entries: notebook.entries, is_just_started_over: @is_just_started_over }
}
