// What the page concludes and why, and the caution that stands under every part.
import ../rules/diagnosis { Diagnosis }
import ../rules/fit { Fit }
import ../rules/survey { Survey }
import ../rules/trend { Confirmation, confirmations, is_pier_moving }
import ./gauge_words { tag }
import ./movement_words { cause_words }
import ./prose { capitalized }

// This is shown whatever was found.
pub const caution = "Nothing here says that the bay is safe. Cracks can be filled, hidden or still to come, so only a structural engineer on site can judge that."

pub fn headline(survey: Survey, found: Diagnosis) -> Text {
  // These are the nearest words to good news that the page has, so they have to be true.
  claim if found.proposal is none {
    (result == "No crack has been reported") == (survey.crack_count() == 0)
  }

  match found.outcome(survey) {
    :proposed(best) => capitalized(cause_words(best.cause))
    :no_crack => "No crack has been reported"
    :too_little_seen => "No movement can be named"
    :none_fits => "None of these movements fits"
  }
}

// This goes with the headline, wherever that's shown.
pub fn caveat(found: Diagnosis) -> Text? {
  claim (result is not none)
    == (found.proposal is some(best) and best.unexplained + best.missing > 0)

  best = try found.proposal
  if best.is_exact() { none } else { "Nearest movement, though not a full fit" }
}

pub fn grounds(survey: Survey, found: Diagnosis) -> Text {
  match found.outcome(survey) {
    :proposed(best) => grounds_for(best, survey, found)
    :no_crack => "So no movement is proposed. That doesn't show that there has been none."
    :too_little_seen => {
      unseen = survey.unchecked().size.with_noun("joint wasn't", "joints weren't")
      "A crack away from the joints can't be compared with the movements, and {unseen} seen. A pier may still have moved."
    }
    :none_fits if is_pier_moving(confirmations(survey.logbook)) => "None of this page's patterns matches what you saw. But a pier is moving, and may be the cause."
    :none_fits => "No sinking or outward movement of the piers accounts for what you saw. A pier may have moved inward, which this page can't compare. Or something else may be at work, such as rusting iron, frost or crushing."
  }
}

fn grounds_for(best: Fit, survey: Survey, found: Diagnosis) -> Text {
  subject = if best.cause.is_pair() { "They" } else { "It" }
  against = if found.missing.is_empty() {
    ""
  } else {
    " {subject} should also have cracked {found.missing.size.with_noun("joint", "joints")} that you saw closed."
  }

  opening = if best.cause.is_pair() {
    "No single movement fits. Together, these two explain"
  } else {
    "This explains"
  }

  "{opening} {share(found.explained.size, survey.crack_count())} that you reported.{against}"
}

fn share(part: Int, whole: Int) -> Text {
  if part < whole { return "{part} of the {whole} cracks" }
  match whole {
    1 => "the one crack"
    2 => "both cracks"
    else => "all {whole} cracks"
  }
}

pub fn rivals_words(rivals: [Fit]) -> Text {
  others = rivals.map(rival => cause_words(rival.cause)).join(", or that ")
  "It's just as likely, from what was seen, that {others}."
}

// A pair that fits is mentioned just when a single movement was proposed ahead of it.
pub fn pairs_words(found: Diagnosis) -> Text? {
  claim (result is not none)
    == (found.proposal is some(best)
      and not best.cause.is_pair()
      and not found.fitting_pairs.is_empty())

  best = try found.proposal
  if best.cause.is_pair() or found.fitting_pairs.is_empty() { return none }
  "Two movements together would fit fully: {found.fitting_pairs.map(cause_words).join(", or ")}."
}

pub fn confirmation(it: Confirmation) -> Text {
  "Gauge {tag(it.letter)} shows that the {it.movement.side.name} pier is {movement_words.doing(it.movement.manner)}."
}
