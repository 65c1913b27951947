// What the page concludes once a pier's gauge confirms its movement.
import test_tabs { BrowserTab, css }
import ../rules/samples { fortnightly, growing, nearly_sunk, tied_bay }
import ../sentences
import ./helpers { open_with }

with test_tabs

fn expect_conclusion(tab: BrowserTab, lines: [Str]) {
  for part in ["Monitoring plan", "Findings"] {
    tab.click(part)
    expect tab.texts(css(".conclusion :is(.eyebrow, h2, .confirmation, #rivals)"))
      == lines.map(it => Text(it))
    expect tab.count(css("#alarm")) == 0
  }
}

test "a tape settles a tie, and the other movements are still named" {
  tab = open_with(fortnightly(tied_bay(), "G", growing, others: "D=0"), "Findings")
  expect_conclusion(tab, [
    "Likeliest movement",
    "The right pier spread outward",
    "Gauge G shows that the right pier is moving outward.",
    "It's just as likely, from what was seen, that the left pier leaned outward, or that the left pier spread outward, or that the right pier leaned outward.",
  ])
  expect tab.attribute(css(".arrow"), "data-movement") == "right_spread"
  tab.click("Compare")
  expect tab.texts(css(".comparison button.link"))[..4] == [
    "The right pier spread outward", "The left pier leaned outward",
    "The left pier spread outward", "The right pier leaned outward",
  ]
}

test "less growth, or a fall, settles nothing, and a still gauge rules nothing out" {
  for figures in [growing[..3] + ["2402.29"], growing.reversed()] {
    tab = open_with(fortnightly(tied_bay(), "G", figures, others: "D=0"), "Findings")
    expect_conclusion(tab, [
      "Likeliest movement",
      "The left pier leaned outward",
      "It's just as likely, from what was seen, that the left pier spread outward, or that the right pier leaned outward, or that the right pier spread outward.",
    ])
    tab.close()
  }
}

test "two confirmed movements are both given, and don't make a pair the proposal" {
  tab = open_with(fortnightly(nearly_sunk(), "E F", ["0.30", "1.00", "1.70", "2.30"]), "Findings")
  expect_conclusion(tab, [
    sentences.not_a_full_fit,
    "The left pier sank",
    "Gauge E shows that the left pier is sinking.",
    "Gauge F shows that the left pier is moving outward.",
  ])
}

test "a movement is confirmed even when nothing is proposed" {
  var survey = fortnightly(tied_bay(), "F", growing)
  survey.answers.clear()
  expect_conclusion(open_with(survey, "Findings"), [
    "No crack has been reported",
    "Gauge F shows that the right pier is leaning further.",
  ])
}
