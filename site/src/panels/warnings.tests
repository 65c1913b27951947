import test_tabs { BrowserTab, css, wait }
import ../rules/samples { hiding, nearly_sunk, short_of_a_jump, step, tied_bay, visited }
import ../sentences
import ./helpers { add_visit, delete_visit, noon_on, open_with, type_visit }

with test_tabs
with Clock = noon_on("10-20")

// The plan always has a referral or a warning. The other three parts have only what's for today.
fn expect_warnings(tab: BrowserTab, urgent: List<Text>) {
  tab.click("Monitoring plan")
  expect tab.texts(css(".alert")) == if urgent.is_empty() { [sentences.this_month] } else { urgent }
  expect tab.has_text(
    css("#routine"),
    if urgent.is_empty() { "every 14 days" } else { "every day" },
  )
  for part in ["Interview", "Findings", "Readings"] {
    tab.click(part)
    expect tab.texts(css(".alert.danger")) == urgent
  }
}

test "a jump calls for an engineer today, until it's corrected" {
  tab = open_with(short_of_a_jump(), "Readings")
  expect_warnings(tab, [])

  warning =
    "Gauge B moved 1.00 mm between Oct 1, 2026 and Oct 20, 2026. Call a structural engineer today."
  add_visit(tab, "10-20 B=1.15")
  expect_warnings(tab, [warning])
  wait(24h)
  add_visit(tab, "10-21 B=0.90")
  expect_warnings(tab, [warning])

  tab.click("Correct the visit of Oct 20, 2026")
  type_visit(tab, "10-20 B=1.14")
  tab.click("Save correction")
  expect_warnings(tab, [])
}

test "a drift is found in visits that were entered newest first, and deleting one counts anew"
    with Clock = noon_on("11-26") {
  tab = open_with(tied_bay(), "Readings")
  for visit in [
    "11-26 H=5197.00", "11-12 H=5197.75", "10-29 H=5198.50", "10-15 H=5199.25", "10-01 H=5200.00",
  ] {
    add_visit(tab, visit)
  }

  expect_warnings(tab, [
    "Gauge H moved 3.00 mm between Oct 1, 2026 and Nov 26, 2026. Call a structural engineer today.",
  ])
  delete_visit(tab, "Nov 26, 2026")
  expect_warnings(tab, [])
  delete_visit(tab, "Oct 15, 2026")
  expect_warnings(tab, [
    "Gauge H moved 1.50 mm between Oct 1, 2026 and Oct 29, 2026. Call a structural engineer today.",
  ])
}

test "a gauge that's no longer called for can still be read, and raises the alarm" {
  var survey = visited(tied_bay(), ["10-01 C=1.00 G=2400"])
  survey.record(:right_upper_haunch, :closed)
  tab = open_with(survey, "Readings")
  add_visit(tab, "10-15 G=2398 C=2.00")
  expect_warnings(tab, [
    "Gauge C moved 1.00 mm between Oct 1, 2026 and Oct 15, 2026. Gauge G moved 2.00 mm between Oct 1, 2026 and Oct 15, 2026. Call a structural engineer today.",
  ])
}

test "a tell-tale's slide raises the alarm by itself" {
  tab = open_with(nearly_sunk(), "Readings")
  add_visit(tab, "10-01 A=0/0")
  add_visit(tab, "10-15 A=0.40/−1.20")
  expect_warnings(tab, [
    "Gauge A moved 1.20 mm between Oct 1, 2026 and Oct 15, 2026. Call a structural engineer today.",
  ])
}

test "the alarm stands beside a referral that's for today already" {
  var survey = visited(tied_bay(), ["10-01 H=5200", "10-02 H=5201"])
  survey.record(:left_shoulder, step(:unclear))
  expect_warnings(open_with(survey, "Readings"), [
    sentences.stone_has_slid,
    "Gauge H moved 1.00 mm between Oct 1, 2026 and Oct 2, 2026. Call a structural engineer today.",
  ])
}

test "the alarm stands under a hidden fourth crack on every part but Compare, and then alone" {
  warning =
    "Gauge A moved 1.00 mm between Oct 1, 2026 and Oct 2, 2026. Call a structural engineer today."
  survey = visited(hiding([:left_shoulder], tied_bay()), ["10-01 A=2.00", "10-02 A=3.00"])
  tab = open_with(survey, "Compare")
  expect tab.count(css(".alert")) == 0
  expect_warnings(tab, [sentences.fourth_crack_hidden_at("5"), warning])

  for label in ["Interview", "5. Left shoulder: not seen", "It's closed"] { tab.click(label) }
  expect tab.texts(css(".alert")) == [warning]
  expect_warnings(tab, [warning])
}

test "the plan gives both limits" {
  expect open_with(tied_bay(), "Monitoring plan")
    .has_text(css("#routine"), "moves 1 mm between readings or 3 mm from its first,")
}

test "a saved survey that can't be read is owned up to in the mason's own bay, and not an example" {
  tab = test_tabs.open_tab("/")
  tab.store(:local, "survey", `{"answers":[["spire","closed"]]}`)
  tab.reload()
  lost = "The survey that this browser had saved couldn't be read, so this one starts blank."
  for part in ["Readings", "Interview"] {
    tab.click(part)
    expect tab.is_visible(lost)
  }

  tab.click("The broken drain")
  for part in ["Readings", "Interview"] {
    tab.click(part)
    expect not tab.is_visible(lost)
  }

  tab.click("Back to my bay")
  expect tab.is_visible(lost)
}
