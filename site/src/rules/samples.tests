// Surveys and predictions for the other tests to share.
import random { Rng }
import time { Date }
import ../model/catalogue
import ./diagnosis { diagnose }
import ./joints { Joint }
import ./lettering { Lettered, lettered }
import ./logbook { Figure, Letter, Millimetres, Visit }
import ./plan
import ./prediction { Prediction }
import ./survey { Answer, Crack, Gap, Step, Survey }

pub const predictions: List<Prediction> = catalogue.build().predictions

pub fn gap(shape: Gap) -> Answer { :cracked(Crack { gap: shape }) }
pub fn step(way: Step) -> Answer { :cracked(Crack { step: way }) }

// A survey with these answers, and `rest` for every other joint.
pub fn survey_of(answers: [(Joint, Answer)], rest: Answer) -> Survey {
  var survey = Survey {}
  for joint in Joint.all { survey.record(joint, rest) }
  for (joint, answer) in answers { survey.record(joint, answer) }
  survey
}

// What a mason would report of a bay that had cracked just as predicted, missing what's faint.
pub fn seen_in(prediction: Prediction) -> Survey {
  var survey = Survey {}
  for joint in Joint.all {
    sign = prediction.sign(joint)
    survey.record(
      joint,
      if not sign.is_plain() {
        :closed
      } else {
        :cracked(Crack {
          gap: if sign.is_gap_plain { sign.gap } else { :shut },
          step: if sign.is_step_plain { sign.step } else { :flush },
        })
      },
    )
  }

  survey
}

// A survey as it might stand at any point of an interview. The bay has cracked as some pattern says
// or not at all, and some joints are hidden, not yet asked about, pointed up or cracked by chance.
pub fn drawn_survey(edit rng: Rng) -> Survey {
  var survey = if rng.chance(0.3) {
    survey_of([], :closed)
  } else {
    seen_in(predictions[rng.below(predictions.size)])
  }

  changes = [Answer.unasked, :unseen, :closed, gap(:even), step(:left_lower)]
  kinds = if rng.chance(0.5) { 2 } else { changes.size }
  for joint in rng.sample(Joint.all, [0, 1, 3, 8, 13][rng.below(5)]) {
    survey.record(joint, changes[rng.below(kinds)])
  }

  if rng.chance(0.5) { survey.other_cracks.push("Through the capital") }
  survey
}

// The cracks of a left pier that has sunk.
pub fn sunk() -> Survey {
  survey_of(
    [
      (:left_floor, step(:left_lower)),
      (:left_springing, gap(:wider_at_bottom)),
      (:left_of_keystone, gap(:wider_at_bottom)),
      (:right_upper_haunch, gap(:wider_at_top)),
      (:wall, step(:left_lower)),
    ],
    :closed,
  )
}

// Gaps at the tops of joints 4 and 9 and the bottom of 6, with `rest` for every other joint.
pub fn three_hinges(rest: Answer) -> Survey {
  survey_of(
    [
      (:left_upper_haunch, gap(:wider_at_top)),
      (:left_of_keystone, gap(:wider_at_bottom)),
      (:right_upper_haunch, gap(:wider_at_top)),
    ],
    rest,
  )
}

pub fn hiding(joints: [Joint], take survey: Survey) -> Survey {
  for joint in joints { survey.record(joint, :unseen) }
  survey
}

// Steps at joints 1 and 13 and a gap at the bottom of 6, with `rest` for every other joint.
pub fn partly_sunk(rest: Answer) -> Survey {
  survey_of(
    [
      (:left_floor, step(:left_lower)),
      (:left_of_keystone, gap(:wider_at_bottom)),
      (:wall, step(:left_lower)),
    ],
    rest,
  )
}

// A day of 2026, written as "10-15".
pub fn day(month_and_day: Str) -> Date {
  Date.parse("2026-{month_and_day}") else panic("it's a date")
}

// Four movements tie. A, B and C are at joints 4, 6 and 9, D and E are the left pier's plumb line
// and tape, F and G are the right pier's, and H is the span.
pub fn tied_bay() -> Survey {
  hiding([:left_floor, :right_floor, :wall], three_hinges(:closed))
}

// The tied bay with two visits, of which the second left B out.
pub fn twice_visited() -> Survey { visited(tied_bay(), ["10-01 A=2.00 B=0.15", "10-15 A=2.40"]) }

// The same, but A has moved by a hundredth less than would raise the alarm.
pub fn short_of_a_jump() -> Survey { visited(tied_bay(), ["10-01 A=2.00 B=0.15", "10-15 A=2.99"]) }

// A left pier that sank nearly fits. A is a tell-tale at joint 1, E is the pin and F is the tape.
pub fn nearly_sunk() -> Survey {
  var survey = partly_sunk(:closed)
  survey.record(:right_upper_haunch, gap(:wider_at_top))
  survey
}

// The gauges on this survey's plan, under their letters.
pub fn plan_of(survey: Survey) -> List<Lettered> {
  lettered(plan.gauges(survey, diagnose(survey, predictions)), survey.logbook)
}

// A visit of 2026 as the tests write it: "10-01 A=2.00 B=0.40/-1.20". The figures are by their
// gauge's tag, and stay as text so that a test can type a bad one.
pub data WrittenVisit { date: Date, figures: Map<Text, List<Text>> }

pub fn parse_visit(written: Str) -> WrittenVisit {
  words = written.words().list()
  var figures = Map<Text, List<Text>>()
  for word in words[1..] {
    (tag, some(own)) = word.cut('=') else panic("a tag has figures")
    figures[tag] = own.split('/').list().map(it => Text(it))
  }

  WrittenVisit { date: day(words[0]), figures }
}

// Saves each of these written visits, in the letters of the plan.
pub fn visited(take survey: Survey, visits: [Str]) -> Survey {
  for written in visits {
    WrittenVisit { date, figures } = parse_visit(written)
    readings =
      Map.of_pairs(figures.map((tag, own) => (letter_of(tag), own.map(it => figure_of(it)))))
    letters = Map.of(plan_of(survey), row => (row.letter, row.gauge))
    survey.logbook.save(Visit { date, readings }, letters)
  }

  survey
}

// "A2" comes after "Z".
fn letter_of(tag: Str) -> Letter {
  round = if tag.size == 1 { 1 } else { tag[1..].to_int() else panic("it's a tag") }
  Letter(Int(tag[0] - 'A') + 26 * (round - 1))
}

fn figure_of(written: Str) -> Figure {
  Figure.of(Millimetres.read(written) else panic("it's a number")) else panic("it's a figure")
}

// Four visits, at which each of these gauges reads the four figures and `others` are read too.
pub fn fortnightly(take survey: Survey, tags: Str, figures: [Str], others: Str = "") -> Survey {
  for i, date in ["10-01", "10-15", "10-29", "11-12"] {
    own = tags.words().list().map(tag => "{tag}={figures[i]}")
    survey = visited(survey, ["{date} {own.join(" ")} {others}"])
  }

  survey
}

// Four figures that grow by just enough to confirm a movement, and raise no alarm.
pub const growing = ["2400.30", "2401.00", "2401.70", "2402.30"]
