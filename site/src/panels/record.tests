import test_tabs { BrowserTab, css, wait }
import ../rules/samples { nearly_sunk, short_of_a_jump, tied_bay, visited }
import ../sentences
import ./helpers { add_visit, noon_on, open_with }

with test_tabs
with Clock = noon_on("10-20")

fn card(tab: BrowserTab, tag: Str) -> List<Text> { tab.texts(css("article[data-tag={tag}] p")) }

fn trace(tab: BrowserTab, tag: Str, channel: Int = 0) -> Text? {
  tab.attribute(css("article[data-tag={tag}] .chart [data-channel='{channel}'] path"), "d")
}

test "each gauge has its own change, chart and due date, and one that was left out isn't still" {
  tab = open_with(short_of_a_jump(), "Readings")
  expect card(tab, "A") == [
    "First read on Oct 1, 2026, and last on Oct 15, 2026.",
    "Changed by 0.99 mm",
    "Due on Oct 29, 2026",
  ]
  expect card(tab, "B") == [
    "Read only on Oct 1, 2026, so there's nothing to compare yet.",
    "Due on Oct 15, 2026 Overdue",
  ]
  expect tab.count(css("[data-tag=A] .chart circle")) == 2
  expect tab.count(css("[data-tag=B] .chart circle")) == 1
  expect tab.texts(css("#unread")) == ["Not read yet: C, D, E, F, G and H."]

  // The alarm makes readings daily.
  add_visit(tab, "10-20 B=1.15")
  expect card(tab, "A").last() == "Due on Oct 16, 2026 Overdue"
  expect card(tab, "B")[1..] == ["Changed by 1.00 mm", "Due on Oct 21, 2026"]
  wait(24h)
  expect card(tab, "B").last() == "Due on Oct 21, 2026"
  wait(24h)
  expect card(tab, "B").last() == "Due on Oct 21, 2026 Overdue"
}

test "a two-way tell-tale has a line for each figure, spaced by date" {
  tab = open_with(
    visited(nearly_sunk(), ["10-01 A=5/1", "10-02 A=6/0", "10-05 A=5.40/-0.20"]),
    "Readings",
  )
  expect card(tab, "A")[1..3] == ["Opening changed by 0.40 mm", "Slide changed by -1.20 mm"]
  expect tab.texts(css(".chart text")) == ["1 mm", "-2 mm", "Oct 1, 2026", "Oct 5, 2026"]

  // A day is 66.5 wide, and a millimetre is a third of 76 high.
  expect trace(tab, "A") == "M 46.000 33.333 L 112.500 8.000 L 312.000 23.200"
  expect trace(tab, "A", channel: 1) == "M 46.000 33.333 L 112.500 58.667 L 312.000 63.733"
}

test "a gauge that's no longer called for keeps its record" {
  var survey = visited(tied_bay(), ["10-01 C=1.00", "10-15 C=0.75"])
  survey.record(:right_upper_haunch, :closed)
  expect card(open_with(survey, "Readings"), "C") == [
    sentences.dropped,
    "First read on Oct 1, 2026, and last on Oct 15, 2026.",
    "Changed by -0.25 mm",
    "Due on Oct 29, 2026",
  ]
}
