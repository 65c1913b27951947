// A new visit waits, with any correction that's open, through whatever else the mason does.
import test_tabs { BrowserTab, css, wait }
import ../rules/samples { twice_visited }
import ./helpers {
  delete_visit, fields_shown, figure_field, noon_on, open_with, start_another_bay,
  temperature_field, type_visit,
}

with test_tabs
with Clock = noon_on("10-20")

fn begin_correcting_b(tab: BrowserTab) {
  tab.click("Correct the visit of Oct 1, 2026")
  tab.type(figure_field("B"), "0.25")
}

fn expect_correction(tab: BrowserTab) {
  expect tab.texts(css("#visit")) == ["Correct the visit of Oct 1, 2026"]
  expect fields_shown(tab, "A B C") == ["2.00", "0.25", ""]
}

// C has 7 in the new visit, which waits while Oct 1 is corrected.
fn open_with_both() -> BrowserTab {
  tab = open_with(twice_visited(), "Readings")
  tab.type(figure_field("C"), "7")
  begin_correcting_b(tab)
  tab
}

fn grey_tags(tab: BrowserTab) -> List<Text> {
  tab.texts(css(".gauge-fields i")).filter(tag => tab.count(css("[data-tag={tag}] .starting")) > 0)
}

fn expect_nothing_typed(tab: BrowserTab) {
  expect tab.texts(css("#visit")) == ["Add a visit"]
  expect tab.value("Date") == "2026-10-20" and tab.value(temperature_field) == ""
  for tag in tab.texts(css(".gauge-fields i")) {
    expect grey_tags(tab).has(tag) or tab.value(figure_field(tag)) == ""
  }
}

test "Start over clears a correction and the visit behind it, and Undo brings both back" {
  tab = open_with_both()
  tab.click("Interview")
  start_another_bay(tab)
  tab.click("Readings")
  expect_nothing_typed(tab)
  expect tab.is_visible("There are no visits yet.") and grey_tags(tab) == []

  for label in ["Interview", "Undo", "Readings"] { tab.click(label) }
  expect_correction(tab)
  tab.click("Leave it as it was")
  expect ["A", "B", "C"].map(tag => tab.value(figure_field(tag))) == ["2.40", "0.15", "7"]
  expect grey_tags(tab) == ["A", "B"]
}

test "an example has its own form, and neither bay's correction reaches the other" {
  tab = open_with_both()
  for label in ["Interview", "Behind the pews", "Readings"] { tab.click(label) }
  expect_nothing_typed(tab)
  expect grey_tags(tab) == ["A", "B", "C", "D", "E", "F"]
  tab.click("Correct the visit of Sep 22, 2026")
  tab.type(figure_field("E"), "2402.00")
  for label in ["Save correction", "Findings"] { tab.click(label) }
  expect tab.texts(css("h2, .confirmation")) == ["The left pier spread outward"]

  for label in ["Back to my bay", "Readings"] { tab.click(label) }
  expect_correction(tab)
  for label in ["Interview", "Behind the pews"] { tab.click(label) }
  expect tab.texts(css("h2, .confirmation"))
    == ["The right pier spread outward", "Gauge E shows that the right pier is moving outward."]
}

test "a rubbed-out field outlasts a correction, a deletion, midnight and a reload" {
  tab = open_with(twice_visited(), "Readings")
  tab.type(figure_field("A"), "")
  begin_correcting_b(tab)
  delete_visit(tab, "Oct 15, 2026")
  expect_correction(tab)
  tab.click("Save correction")
  for date in ["2026-10-20", "2026-10-21"] {
    expect tab.value("Date") == date and grey_tags(tab) == ["B"]
    expect fields_shown(tab, "A B")
      == [" Last read on Oct 1, 2026.", "0.25 Last read on Oct 1, 2026."]
    wait(24h)
    tab.reload()
    tab.click("Readings")
  }
}

test "a visit that has only its date keeps that through a correction, even once it's today's" {
  tab = open_with(twice_visited(), "Readings")
  type_visit(tab, "10-21")
  wait(24h)
  begin_correcting_b(tab)
  type_visit(tab, "10-21")
  tab.click("Save correction")
  wait(24h)
  expect tab.value("Date") == "2026-10-21"
}

// Browsers already hold such texts, so they have to go on opening as they did. In both, A is rubbed
// out and Oct 1 is being corrected. In the first, a temperature has begun the new visit.
const saved_with_visit = `{"new_visit":{"date":"2026-10-20","temperature":"12","figures":[[{"across":["left_upper_haunch",{"spot":"top","reads_slide":false}]},[[0,""]]]]},"correction":{"date":"2026-10-01","entry":{"date":"2026-10-01","temperature":"","figures":[[{"across":["left_upper_haunch",{"spot":"top","reads_slide":false}]},[[0,"2.00"]]],[{"across":["left_of_keystone",{"spot":"bottom","reads_slide":false}]},[[0,"0.25"]]]]}},"rubbed_out":[]}`
const saved_with_rubbed_out = `{"correction":{"date":"2026-10-01","entry":{"date":"2026-10-01","temperature":"","figures":[[{"across":["left_upper_haunch",{"spot":"top","reads_slide":false}]},[[0,"2.00"]]],[{"across":["left_of_keystone",{"spot":"bottom","reads_slide":false}]},[[0,"0.25"]]]]}},"rubbed_out":[[{"across":["left_upper_haunch",{"spot":"top","reads_slide":false}]},[[0,""]]]]}`

test "what's been typed is saved in a fixed layout" {
  (temperature, saved) = each(("12", saved_with_visit), ("", saved_with_rubbed_out))
  tab = open_with(twice_visited(), "Readings")
  tab.type(figure_field("A"), "")
  tab.type(temperature_field, temperature)
  begin_correcting_b(tab)
  expect tab.stored(:local, "entries") == saved
}

test "a saved correction opens the next day, with the visit or the rubbed-out field behind it" {
  (saved, date, temperature) =
    each((saved_with_visit, "2026-10-20", "12"), (saved_with_rubbed_out, "2026-10-21", ""))
  tab = open_with(twice_visited(), "Readings")
  tab.store(:local, "entries", saved)
  wait(24h)
  tab.reload()
  tab.click("Readings")
  expect_correction(tab)
  tab.click("Leave it as it was")
  expect ["Date", temperature_field, figure_field("A"), figure_field("B")].map(it => tab.value(it))
    == [date, temperature, "", "0.15"]
}
