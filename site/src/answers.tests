// Once the mason has said that there's a crack, it counts, however the question is left.
import random { Rng }
import test_tabs { BrowserTab, css, open_tab }
import ./panels/helpers { saved_survey }
import ./rules/joints { Joint }
import ./rules/survey { Answer, Crack, Survey }
import ./words/joint_words { answer_words, joint_label }

with test_tabs

type Statement = answer(Joint, Answer) | note(Text) | fresh_start
type Topic = shape | direction

// A crack that's being described, and the questions that are still to come.
data Description { joint: Joint, crack: Crack, to_come: List<Topic> }

// All that the mason has said, in order. Undo can't reach the first `forgotten` statements.
data Diary { statements: List<Statement> = [], forgotten: Int = 0, unfinished: Description? = none }

fn replay(statements: [Statement]) -> Survey {
  var survey = Survey {}
  for statement in statements {
    match statement {
      :answer(joint, answer) => survey.record(joint, answer)
      :note(words) => survey.other_cracks.push(words)
      :fresh_start => survey = Survey {}
    }
  }

  survey
}

fn Diary.survey(self) -> Survey {
  var survey = replay(@statements)
  if @unfinished is some(it) { survey.record(it.joint, :cracked(it.crack)) }
  survey
}

// An answer that changes nothing isn't a step for Undo.
fn Diary.enter(edit self, joint: Joint, answer: Answer) {
  if replay(@statements).answer(joint) != answer { @statements.push(:answer(joint, answer)) }
}

fn Diary.leave_question(edit self) {
  if @unfinished.take() is some(it) { @enter(it.joint, :cracked(it.crack)) }
}

// Joint 5 is in the arch and joint 13 isn't. With so few, answers often replace each other.
const few_joints = [Joint.left_shoulder, Joint.wall]

fn pick_and_begin(tab: BrowserTab, edit diary: Diary, edit rng: Rng) {
  joint = few_joints[rng.below(few_joints.size)]
  tab.click("{joint_label(joint)}: {answer_words(joint, diary.survey().answer(joint))}")
  diary.leave_question()
  choice = ["It's closed", "A gap", "A step", "A gap and a step"][rng.below(4)]
  tab.click(choice)
  match choice {
    "A gap" => diary.unfinished = Description {
      joint,
      crack: Crack { gap: :unclear },
      to_come: [:shape],
    }
    "A step" => diary.unfinished = Description {
      joint,
      crack: Crack { step: :unclear },
      to_come: [:direction],
    }
    "A gap and a step" => diary.unfinished = Description {
      joint,
      crack: Crack { gap: :unclear, step: :unclear },
      to_come: [:shape, :direction],
    }
    else => diary.enter(joint, :closed)
  }
}

// Takes the first choice that's offered.
fn say_more(tab: BrowserTab, edit diary: Diary) {
  edit description = diary.unfinished else panic("a question is open")
  tab.click(css(".choice:first-child"))
  match description.to_come.remove(0) {
    :shape => description.crack.gap = :wider_at_top
    :direction => description.crack.step = :left_lower
  }

  if description.to_come.is_empty() { diary.leave_question() }
}

type Move =
  | pick
  | say_more
  | back
  | undo
  | note
  | start_over
  | other_part
  | example
  | reload
  | other_tab

// Returns false if the page doesn't offer that move just now.
fn make(move: Move, tab: BrowserTab, edit diary: Diary, edit rng: Rng) -> Bool {
  is_open = diary.unfinished is not none
  match move {
    :pick => pick_and_begin(tab, edit diary, edit rng)
    :say_more if is_open => say_more(tab, edit diary)
    :back if is_open => {
      tab.click("Back")
      diary.unfinished = none
    }
    :undo if not is_open and diary.statements.size > diary.forgotten => {
      tab.click("Undo")
      _ = diary.statements.pop()
    }
    :note => {
      words = "Crack {diary.statements.size}"
      tab.type("A crack somewhere else?", words)
      tab.click("Add crack")
      diary.statements.push(:note(words))
    }
    :start_over if not diary.survey().is_blank() => {
      for label in ["Start over", "Clear them"] { tab.click(label) }
      diary.leave_question()
      diary.statements.push(:fresh_start)
    }
    :other_part => {
      tab.click("Findings")
      expect tab.count(css("#explained li, #unexplained li")) == diary.survey().crack_count()
      tab.click("Interview")
    }
    :example => {
      for label in ["The lost buttress", "Interview"] { tab.click(label) }
      expect tab.is_disabled("Undo")

      // An answer that's left unfinished there mustn't reach the mason's own bay.
      for label in ["5. Left shoulder: closed", "A step", "Back to my bay"] { tab.click(label) }
      diary.leave_question()
    }
    :reload => {
      tab.reload()
      diary.leave_question()
    }
    :other_tab if diary.survey().answer(:left_floor) == :unasked => {
      other = open_tab("/")
      for label in ["1. Foot of the left pier: not asked yet", "It's closed"] { other.click(label) }
      other.close()
      diary.leave_question()
      diary.enter(:left_floor, :closed)
    }
    else => return false
  }

  if move is :example | :reload | :other_tab { diary.forgotten = diary.statements.size }
  true
}

fn expect_agreement(tab: BrowserTab, diary: Diary) {
  expect saved_survey(tab) == diary.survey()
  expect tab.is_visible("Back") == (diary.unfinished is not none)
  if diary.unfinished is none {
    expect tab.is_disabled("Undo") == (diary.statements.size == diary.forgotten)
  }
}

test "through any run of steps, the survey holds all that was said and not taken back" {
  set_time_limit(480s)
  var rng = random.new(0), diary = Diary {}, interruptions = Set<Move>()
  moves = Move.all.list() + [Move.pick, :pick, :pick, :say_more, :undo, :undo, :undo]
  tab = open_tab("/")
  for _ in 0..300 {
    (move, was_open) = (moves[rng.below(moves.size)], diary.unfinished is not none)
    if not make(move, tab, edit diary, edit rng) { continue }
    if was_open { interruptions.add(move) }
    expect_agreement(tab, diary)
  }

  // Every move has to have been tried partway through an answer, where Back stands in for Undo.
  expect Move.all.filter(move => not interruptions.has(move)) == [Move.undo]
}
