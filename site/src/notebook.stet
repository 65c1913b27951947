// The survey that's open, and where the interview has got to.
import storage
import extra/undo
import ./model/catalogue
import ./rules/interview { next_joint }
import ./rules/joints { Joint }
import ./rules/survey { Answer, Crack, Gap, Step, Survey }

pub live patterns = catalogue.build()

live saved = storage.slot("survey", Survey {}, on.outside_change: start_afresh())
pub live survey = @saved.value

var history = undo.History<Survey>.new()
pub live can_undo = @history.can_undo()

// A joint that the mason picked, which goes ahead of the interview's own choice.
var chosen: Joint? = none

pub live current_joint: Joint? = if @chosen is none {
  next_joint(@survey, @patterns.predictions)
} else {
  @chosen
}

// The question that's being asked about the current joint. Nothing is recorded until the last one.
pub type Stage = state | gap(has_step: Bool) | step(gap: Gap)
pub var stage = Stage.state

pub fn ask_about(joint: Joint?) { (@chosen, @stage) = (joint, :state) }

pub fn go_to(next: Stage) { @stage = next }

pub fn answer(joint: Joint, given: Answer) {
  change(it => it.record(joint, given))
  ask_about(none)
}

// Takes back the last change. If that was an answer, its joint is asked about again.
pub fn take_back() {
  var earlier = copy @survey
  if not @history.undo(edit earlier) { return }
  ask_about(Joint.all.first_where(joint => earlier.answer(joint) != @survey.answer(joint)))
  @saved.set(earlier)
}

fn change(make_change: pure fn(edit Survey)) {
  before = copy @survey
  @saved.change(make_change)
  if @survey != before { @history.record(before) }
}

// Undo would otherwise put back a survey that isn't this one's past.
fn start_afresh() {
  @history.clear()
  ask_about(none)
}
