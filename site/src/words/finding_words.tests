// The verdict, as each part of the page gives it.
import random
import test_tabs { BrowserTab, css }
import ../model/catalogue { inward_patterns }
import ../panels/helpers { open_with, store_survey }
import ../rules/fit { measure }
import ../rules/joints { Joint }
import ../rules/movement { Cause, all_causes }
import ../rules/samples { drawn_survey, gap, predictions, seen_in, survey_of }
import ../rules/survey { Answer }
import ../sentences { blames_another_cause }
import ../state/parts { Part }

with test_tabs

const diagonal = "Diagonal crack in the wall over the left haunch"

fn note_a_crack(tab: BrowserTab) {
  tab.type("A crack somewhere else?", diagonal)
  tab.click("Add crack")
}

// Reads the interview, the findings and the plan, and leaves the plan open.
fn expect_verdict(tab: BrowserTab, heading: Str, words: Str) {
  tab.click("Interview")
  expect tab.texts(css("#so-far")) == [heading]
  for part in ["Findings", "Monitoring plan"] {
    tab.click(part)
    expect tab.texts(css(".conclusion > *")) == [heading, words]
    expect tab.count(css(".arrow, .opening")) == 0
  }
}

test "a noted crack rules nothing out before any joint has been seen" {
  for rest in [Answer.unasked, Answer.unseen] {
    tab = open_with(survey_of([], rest), "Interview")
    note_a_crack(tab)
    expect_verdict(
      tab,
      "No movement can be named",
      "A crack away from the joints can't be compared with the movements, and 13 joints weren't seen. A pier may still have moved.",
    )

    expect tab.texts(css(".site b"))
      == [diagonal, "Left pier", "Right pier", "Between the capitals"]
    expect tab.texts(css(".purpose"))[0] == sentences.growth_is_open
    expect tab.texts(css("#referral")) == [sentences.this_month]
    for part in ["Interview", "Findings", "Monitoring plan"] {
      tab.click(part)
      expect not blames_another_cause(tab.screen())
      if part != "Interview" { expect tab.texts(css("#unexplained b")) == [diagonal] }
    }

    tab.close()
  }
}

test "a noted crack is put down to another cause only once the last joint is seen closed" {
  tab = open_with(survey_of([(Joint.wall, :unseen)], :closed), "Interview")
  note_a_crack(tab)
  expect_verdict(
    tab,
    "No movement can be named",
    "A crack away from the joints can't be compared with the movements, and 1 joint wasn't seen. A pier may still have moved.",
  )
  expect not blames_another_cause(tab.screen())

  tab.click("Interview")
  tab.click("13. Wall above the crown: not seen")
  tab.click("It's closed")
  expect_verdict(tab, "None of these movements fits", sentences.nothing_accounts)
  expect tab.texts(css(".purpose"))[0] == sentences.another_cause
  expect blames_another_cause(tab.screen())
}

test "a cracked joint that no movement would make rules them out, whatever is unseen" {
  tab = open_with(survey_of([(Joint.wall, gap(:wider_at_bottom))], :unseen), "Interview")
  note_a_crack(tab)
  expect_verdict(tab, "None of these movements fits", sentences.nothing_accounts)
}

test "the cracks of a pier that moved inward aren't just put down to rust or frost" {
  survey = survey_of(
    [
      (:left_springing, gap(:wider_at_bottom)),
      (:left_of_keystone, gap(:wider_at_top)),
      (:right_of_keystone, gap(:wider_at_top)),
      (:right_springing, gap(:wider_at_bottom)),
    ],
    :closed,
  )
  tab = open_with(survey, "Interview")
  expect_verdict(tab, "None of these movements fits", sentences.nothing_accounts)
  expect tab.texts(css(".limits")).join("").ends_with(" Its piers only sink or move outward.")
}

test "wherever a pier has really moved inward, the page proposes a movement or allows for that" {
  var unmatched = 0
  for pattern in inward_patterns() {
    survey = seen_in(pattern)
    found = diagnosis.diagnose(survey, predictions)
    if found.proposal is not none { continue }
    expect grounds(survey, found).contains("may have moved inward")
    unmatched += 1
  }

  expect unmatched > 0
}

test "unseen joints alone aren't a crack" {
  expect_verdict(
    open_with(survey_of([], :unseen), "Interview"),
    "No crack has been reported",
    sentences.nothing_proposed,
  )
}

// The causes that have a pattern which fits, found without asking what's proposed.
fn causes_that_fit(survey: Survey) -> List<Cause> {
  predictions.filter(it => measure(survey, it, 0).is_exact()).map(it => it.cause)
}

fn rules_movements_out(words: Str) -> Bool {
  ["None of these movements fits", "No sinking"].any(it => words.contains(it))
}

test "no part of the page says more than the survey shows" {
  set_time_limit(120s)
  var rng = random.new(0)
  tab = test_tabs.open_tab("/")
  for _ in 0..40 {
    survey = drawn_survey(edit rng)
    fitting = causes_that_fit(survey)
    store_survey(tab, survey)
    for part in Part.all {
      tab.click(part.title)
      words = tab.screen()
      if rules_movements_out(words) { expect fitting.is_empty() }
      if words.contains("No single movement fits") { expect fitting.all(it => it.is_pair()) }

      // The model has no inward movement, so the page can't rule that out, and every plan says so.
      // The interview gives just the headline, which speaks only of "these movements".
      if rules_movements_out(words) and part != :interview or words.contains("rusting") {
        expect words.contains("may have moved inward")
      }

      if part == :plan {
        expect words.contains("Its piers only sink or move outward.")
      }

      // Until a movement has been proposed or all are ruled out, nothing else gets the blame.
      if blames_another_cause(words) and not Joint.all.any(joint => survey.is_cracked(joint)) {
        expect fitting.is_empty()
      }

      // The comparison lists every movement, and gives none as the answer.
      if part == :comparison { continue }
      lines = tab.texts(css("h2, h3, p"))
      named = all_causes().filter(cause => lines.has(capitalized(cause_words(cause))))
      is_poor_fit = named.any(cause => not fitting.has(cause))
      expect lines.has(sentences.not_a_full_fit) == is_poor_fit
    }
  }
}

test "the grounds speak of one movement as one throughout, and of two as two" {
  var rng = random.new(4), kinds = Set<(Bool, Bool)>()
  for _ in 0..300 {
    survey = drawn_survey(edit rng)
    found = diagnosis.diagnose(survey, predictions)
    best = found.proposal else continue
    words = grounds(survey, found).lower_ascii().words().list()
    expect words.any(word => word is "these" | "they" | "them") == best.cause.is_pair()
    expect words.any(word => word is "this" | "it" | "its") == not best.cause.is_pair()
    kinds.add((best.cause.is_pair(), found.missing.is_empty()))
  }

  expect kinds.size == 4
}
