// Where the interview has got to, and the changes that it makes to the survey.
import ../rules/entries { Entries }
import ../rules/interview { next_joint }
import ../rules/joints { Joint }
import ../rules/survey { Answer, Crack, Gap, Note, Survey }
import ./history
import ./notebook
import ./results

// A joint that the mason picked, which goes ahead of the interview's own choice.
var chosen: Joint? = none

// A further question about a crack, with what's been said of it so far.
pub type FollowUp = gap(has_step: Bool) | step(gap: Gap)

// Whatever hasn't been said yet counts as "I can't tell".
table crack_so_far(question: FollowUp) -> Crack {
  :gap(false) => Crack { gap: :unclear }
  :gap(true)  => Crack { gap: :unclear, step: :unclear }
  :step(gap)  => Crack { gap, step: :unclear }
}

// A crack that's still being described. It's in the survey already, in place of `earlier`, but
// becomes a step for Undo only when its question is answered or left.
data Unfinished { joint: Joint, earlier: Answer, question: FollowUp }

var unfinished: Unfinished? = none
pub live follow_up = @unfinished?.question

pub live current_joint: Joint? = if @unfinished is some(unfinished) {
  unfinished.joint
} else if @chosen is none {
  next_joint(notebook.survey, results.patterns.predictions)
} else {
  @chosen
}

pub fn ask_about(joint: Joint?) {
  before = without_unfinished()
  (@chosen, @unfinished) = (joint, none)
  add_step(before)
}

pub fn ask_further(joint: Joint, question: FollowUp) {
  @unfinished = Unfinished { joint, earlier: without_unfinished().answer(joint), question }
  notebook.write(it => it.record(joint, :cracked(crack_so_far(question))))
}

pub fn drop_unfinished() {
  Unfinished { joint, earlier, .. } = @unfinished.take() else return
  notebook.write(it => it.record(joint, earlier))
}

pub fn answer(joint: Joint, given: Answer) {
  change(it => it.record(joint, given))
  ask_about(none)
}

pub fn add_other_crack(note: Note) { change(it => it.other_cracks.push(note)) }

pub fn remove_other_crack(note: Note) {
  change(it => if it.other_cracks.find(note) is some(index) { _ = it.other_cracks.remove(index) })
}

pub fn start_over() {
  ask_about(none)
  change(it => it = Survey {}, is_start_over: true)
  notebook.set_entries(Entries {})
}

// If the last change was an answer, its joint is asked about again.
pub fn take_back() {
  (earlier, entries) = history.step_back() else return
  ask_about(Joint.all.first_where(joint => earlier.answer(joint) != notebook.survey.answer(joint)))
  notebook.write(it => it = copy earlier)
  if entries is some(typed) { notebook.set_entries(typed) }
}

// Another survey has taken this one's place, so Undo mustn't put back what isn't its past.
pub fn start_afresh() {
  ask_about(none)
  history.clear()
}

fn change(make_change: pure fn(edit Survey), is_start_over: Bool = false) {
  before = without_unfinished()
  notebook.write(make_change)
  add_step(before, is_start_over: is_start_over)
}

fn add_step(before: Survey, is_start_over: Bool = false) {
  if without_unfinished() != before { history.record(before, is_start_over) }
}

// Undo's steps go by this, so that none of them can bring back a crack that Back has dropped.
fn without_unfinished() -> Survey {
  var settled = notebook.survey
  if @unfinished is some(unfinished) { settled.record(unfinished.joint, unfinished.earlier) }
  settled
}
