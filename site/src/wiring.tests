// The proofs begin at a survey and end at a diagnosis and a plan. These tests cover the way in from
// the mason's clicks, and the way out to the page.
import random
import test_tabs { BrowserTab, css, open_tab }
import ./panels/helpers { saved_survey, store_survey }
import ./rules/diagnosis { Diagnosis, diagnose }
import ./rules/joints { Joint }
import ./rules/plan
import ./rules/referral { call_for }
import ./rules/samples { drawn_survey, predictions, survey_of }
import ./rules/survey { Answer, Crack, Gap, Step, Survey }
import ./sentences
import ./words/gauge_words
import ./words/joint_words { joint_label }
import ./words/movement_words { cause_words }
import ./words/prose { capitalized }
import ./words/referral_words

with test_tabs

const gap_choices: List<(Text, Gap)> = [
  ("Wider at the top", :wider_at_top),
  ("Wider at the bottom", :wider_at_bottom),
  ("About even", :even),
  ("I can't tell", :unclear),
]

const step_choices: List<(Text, Step)> = [
  ("The left side lower", :left_lower),
  ("The right side lower", :right_lower),
  ("I can't tell", :unclear),
]

// Answers for the wall, which is asked about first, and then takes that back.
fn recorded_by(tab: BrowserTab, clicks: [Str]) -> Answer {
  for label in clicks { tab.click(label) }
  saved = saved_survey(tab)
  expect saved.answered_count() == 1
  tab.click("Undo")
  saved.answer(:wall)
}

test "each of the 21 ways to answer records what the mason said" {
  tab = open_tab("/")
  expect recorded_by(tab, ["It's closed"]) == :closed
  expect recorded_by(tab, ["I can't see it"]) == :unseen
  for (way, step) in step_choices {
    expect recorded_by(tab, ["A step", way]) == :cracked(Crack { step })
  }

  for (shape, gap) in gap_choices {
    expect recorded_by(tab, ["A gap", shape]) == :cracked(Crack { gap })
    for (way, step) in step_choices {
      expect recorded_by(tab, ["A gap and a step", shape, way]) == :cracked(Crack { gap, step })
    }
  }
}

test "a crack that can't be saved is still accounted for, and the mason is told" {
  tab = open_tab("/")
  tab.set_storage_full(true)
  for label in ["A gap", "About even", "A step", "The pier lower", "Findings"] { tab.click(label) }
  expect tab.texts(css("#explained b, #unexplained b")).sorted()
    == ["1. Foot of the left pier", "13. Wall above the crown"]
  expect tab.is_visible(sentences.could_not_save)
}

// The joints' numbers in lines such as "3. Left lower haunch" and "Joints 2, 4 and 5".
fn numbers_in(lines: [Text]) -> List<Int> {
  words = lines.join(" ").replace(",", "").replace(".", "")
  words.words().list().filter_map(word => word.to_int()).sorted()
}

fn numbers_where(survey: Survey, answers: [Answer]) -> List<Int> {
  Joint.all.filter(joint => answers.has(survey.answer(joint))).map(joint => joint.number())
}

fn reported_cracks(survey: Survey) -> List<Text> {
  at_joints = Joint.all.filter(joint => survey.is_cracked(joint)).map(joint_label)
  (at_joints + survey.other_cracks).sorted()
}

// The findings and the plan both give this account.
fn expect_account(tab: BrowserTab, survey: Survey, diagnosed: Diagnosis) {
  expect tab.texts(css("#explained b, #unexplained b")).sorted() == reported_cracks(survey)
  expect tab.texts(css("#explained b")) == diagnosed.explained.map(joint_label)
  expect tab.texts(css("#missing b")) == diagnosed.missing.map(joint_label)
  expect numbers_in(tab.texts(css("#unchecked b"))) == numbers_where(survey, [:unasked, :unseen])
  if diagnosed.proposal is some(best) {
    expect tab.texts(css(".conclusion h2")) == [capitalized(cause_words(best.cause))]
  }

  tie = tab.texts(css("#rivals")).join("")
  expect tie.split_text("that ").list().size == diagnosed.rivals.size + 1
  for rival in diagnosed.rivals { expect tie.contains(cause_words(rival.cause)) }
}

test "the page shows all that was found, and draws no unseen joint as closed" {
  set_time_limit(120s)
  var rng = random.new(1), seen = List<Diagnosis>()
  even = Answer.cracked(Crack { gap: :even })
  pointed_up = survey_of([(Joint.wall, even), (Joint.left_floor, even)], :closed)
  var surveys: List<Survey> = [pointed_up]
  for _ in 0..30 { surveys.push(drawn_survey(edit rng)) }

  tab = open_tab("/")
  for survey in surveys {
    diagnosed = diagnose(survey, predictions)
    store_survey(tab, survey)
    for part in ["Interview", "Compare", "Findings"] {
      tab.click(part)
      expect numbers_in(tab.texts(css(".marker.closed, .marker.missing")))
        == numbers_where(survey, [:closed])
    }

    expect_account(tab, survey, diagnosed)

    tab.click("Monitoring plan")
    expect_account(tab, survey, diagnosed)
    expect tab.texts(css(".site b")) == plan.gauges(survey, diagnosed).map(gauge_words.place)
    expect tab.texts(css("#referral")) == [referral_words.sentence(call_for(survey).reason)]
    seen.push(diagnosed)
  }

  // The surveys have to be varied enough to fill each list.
  expect seen.any(it => it.rivals.size > 1) and seen.any(it => it.missing.size > 1)
  expect seen.any(it => it.proposal is none and not it.unexplained.is_empty())
  expect seen.any(it => it.proposal?.cause.is_pair() else false)
}
