import test_tabs { BrowserTab, css }
import ../panels/helpers { open_with }
import ../sentences
import ./diagnosis { diagnose }
import ./joints { Joint }
import ./movement { Cause }
import ./samples { gap, nearly_sunk, predictions, step, survey_of, tied_bay, visited }
import ./survey { Survey }

const dates = ["10-01", "10-15", "10-29", "11-12"]

// Four visits, at which each of these gauges reads the four figures and `others` are read too.
fn fortnightly(survey: Survey, tags: Str, figures: [Str], others: Str = "") -> Survey {
  var read = survey
  for i, date in dates {
    own = tags.words().list().map(tag => "{tag}={figures[i]}")
    read = visited(read, ["{date} {own.join(" ")} {others}"])
  }

  read
}

const growing = ["2400.30", "2401.00", "2401.70", "2402.30"]

fn proposal(survey: Survey) -> Cause? { diagnose(survey, predictions).proposal?.cause }

test "a pier's gauge confirms only while its latest figure is 2 mm above its first" {
  confirmed = fortnightly(tied_bay(), "G", growing)
  expect confirmations(confirmed.logbook) == [Confirmation { letter: 6, movement: :right_spread }]
  expect confirmations(visited(confirmed, ["11-26 A=0"]).logbook).size == 1
  expect confirmations(visited(confirmed, ["11-26 G=2402.29"]).logbook) == []
  expect confirmations(fortnightly(tied_bay(), "A H", growing).logbook) == []
}

test "the usual order decides between movements that are both confirmed" {
  expect proposal(fortnightly(tied_bay(), "E G", growing)) == Cause.single(:left_spread)
}

test "of the pairs that tie, the one with most confirmed movements is proposed" {
  // C is the left pin, and D and E are the left and right plumb lines.
  survey =
    survey_of([(Joint.left_floor, step(:left_lower)), (Joint.wall, gap(:wider_at_top))], :unseen)
  expect proposal(fortnightly(survey, "C", growing)) == Cause.pair(:left_sank, :left_leaned)
  expect proposal(fortnightly(survey, "C E", growing)) == Cause.pair(:left_sank, :right_leaned)
}

fn expect_conclusion(tab: BrowserTab, lines: [Str]) {
  for part in ["Monitoring plan", "Findings"] {
    tab.click(part)
    expect tab.texts(css(".conclusion :is(.eyebrow, h2, .confirmation, #rivals)"))
      == lines.map(it => Text(it))
    expect tab.count(css("#alarm")) == 0
  }
}

test "a tape settles a tie, and the other movements are still named" with test_tabs {
  tab = open_with(fortnightly(tied_bay(), "G", growing, others: "D=0"), "Findings")
  expect_conclusion(tab, [
    "Likeliest movement",
    "The right pier spread outward",
    "Gauge G shows that the right pier is moving outward.",
    "It's just as likely, from what was seen, that the left pier leaned outward, or that the left pier spread outward, or that the right pier leaned outward.",
  ])
  expect tab.attribute(css(".arrow"), "data-movement") == "right_spread"
  tab.click("Compare")
  expect tab.texts(css(".comparison button.link"))[..4] == [
    "The right pier spread outward", "The left pier leaned outward",
    "The left pier spread outward", "The right pier leaned outward",
  ]
}

test "less growth, or a fall, settles nothing, and a still gauge rules nothing out" with test_tabs {
  for figures in [growing[..3] + ["2402.29"], growing.reversed()] {
    tab = open_with(fortnightly(tied_bay(), "G", figures, others: "D=0"), "Findings")
    expect_conclusion(tab, [
      "Likeliest movement",
      "The left pier leaned outward",
      "It's just as likely, from what was seen, that the left pier spread outward, or that the right pier leaned outward, or that the right pier spread outward.",
    ])
    tab.close()
  }
}

test "two confirmed movements are both given, and don't make a pair the proposal" with test_tabs {
  tab = open_with(fortnightly(nearly_sunk(), "E F", ["0.30", "1.00", "1.70", "2.30"]), "Findings")
  expect_conclusion(tab, [
    sentences.not_a_full_fit,
    "The left pier sank",
    "Gauge E shows that the left pier is sinking.",
    "Gauge F shows that the left pier is moving outward.",
  ])
}

test "a movement is confirmed even when nothing is proposed" with test_tabs {
  var survey = fortnightly(tied_bay(), "F", growing)
  survey.answers.clear()
  expect_conclusion(open_with(survey, "Findings"), [
    "No crack has been reported",
    "Gauge F shows that the right pier is leaning further.",
  ])
}
