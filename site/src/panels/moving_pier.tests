// A pier that's shown to be moving is never played down.
import clock { FakeClock }
import test_tabs { BrowserTab, css, wait }
import ../rules/samples { gap, sunk, survey_of, visited }
import ../rules/survey { Survey }
import ./helpers { add_visit, delete_visit, open_with }

with test_tabs

// Noon on October 4, 2026.
with Clock = FakeClock { ms: 1_791_115_200_000 }

const all_closed = survey_of([], :closed)
const pier_is_moving = "A pier is moving. Have a structural engineer see this bay this month."

// The gauge rises by 0.90 a day, which raises no alarm, and reads `last` on October 4.
fn creeping(survey: Survey, tag: Str, last: Str) -> Survey {
  visited(survey, ["10-01 {tag}=0", "10-02 {tag}=0.90", "10-03 {tag}=1.80", "10-04 {tag}={last}"])
}

fn expect_advice(tab: BrowserTab, referral: Str, how_often: Str, due: Str) {
  tab.click("Monitoring plan")
  expect tab.texts(css(".alert")) == [Text(referral)]
  expect tab.has_text(css("#routine"), "Read every gauge {how_often}")
  expect tab.texts(css(".conclusion h2")) == ["No crack has been reported"]
  tab.click("Readings")
  expect tab.texts(css(".due")) == ["Due on {due}"]
}

test "a pin that has risen 2 mm calls for the engineer this month, with every joint closed" {
  tab = open_with(creeping(all_closed, "A", each("2.70", "2.00")), "Findings")
  expect_advice(tab, pier_is_moving, "every 14 days", "Oct 18, 2026")
}

test "a pin that has risen 1.99 mm waits for the next inspection" {
  expect_advice(
    open_with(creeping(all_closed, "A", "1.99"), "Findings"),
    "Give this record to the structural engineer at the next inspection.",
    "every 90 days",
    "Jan 2, 2027",
  )
}

test "the alarm replaces the referral for a moving pier" {
  tab = open_with(creeping(all_closed, "A", "2.70"), "Readings")
  wait(24h)
  add_visit(tab, "10-05 A=3.00")
  expect_advice(
    tab,
    "Gauge A moved 3.00 mm between Oct 1, 2026 and Oct 5, 2026. Call a structural engineer today.",
    "every day until the engineer has been",
    "Oct 6, 2026",
  )
}

fn expect_no_fit(tab: BrowserTab, words: List<Text>, crack_gauge: Str) {
  for part in ["Findings", "Monitoring plan"] {
    tab.click(part)
    expect tab.texts(css(".conclusion > *")) == [Text("None of these movements fits")] + words
  }

  expect tab.texts(css(".purpose"))[0] == crack_gauge
  expect tab.texts(css("#referral"))
    == ["Have a structural engineer see this bay this month, or sooner if any crack is fresh."]
}

test "a crack that no pattern matches isn't put down to frost while a pier is moving" {
  survey = Survey { ..all_closed, other_cracks: ["Across the sill"] }
  tab = open_with(creeping(survey, "B", "2.50"), "Findings")
  expect_no_fit(
    tab,
    [
      "None of this page's patterns matches what you saw. But a pier is moving, and may be the cause.",
      "Gauge B shows that the left pier is sinking.",
    ],
    "Unexplained. Shows whether the crack is growing.",
  )
  for part in ["Findings", "Monitoring plan"] {
    tab.click(part)
    expect not tab.screen().contains("frost") and not tab.screen().contains("another cause")
  }

  tab.click("Readings")
  delete_visit(tab, "Oct 4, 2026")
  expect_no_fit(
    tab,
    [
      "No sinking or outward movement of the piers accounts for what you saw. A pier may have moved inward, which this page can't compare. Or something else may be at work, such as rusting iron, frost or crushing.",
    ],
    "Unexplained. Growth here points to another cause.",
  )
}

test "a crack isn't put down to another cause than a proposed movement that's been confirmed" {
  var survey = sunk()
  survey.record(:right_floor, gap(:wider_at_bottom))
  for (last, words) in [
    ("1.99", "Unexplained. Growth here points to another cause."),
    ("2.00", "Unexplained. Shows whether the crack is growing."),
  ] {
    tab = open_with(creeping(survey, "G", last), "Monitoring plan")
    expect tab.texts(css(".conclusion h2")) == ["The left pier sank"]
    expect tab.texts(css(".purpose"))[0] == words
    tab.close()
  }
}
