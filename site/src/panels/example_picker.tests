import test_tabs { BrowserTab, css, open_tab }
import ../rules/samples { tied_bay }
import ../rules/survey { Survey }
import ../state/parts { Part }
import ./helpers { add_visit, open_with, saved_survey }

with test_tabs

test "each example comes to the conclusion that it's there to show" {
  tab = open_tab("/")
  for (title, headline, unexplained) in [
    ("The broken drain", "The left pier sank", 1),
    ("The lost buttress", "The right pier leaned outward", 0),
    ("Behind the pews", "The right pier spread outward", 0),
    ("Over the crypt", "The left pier leaned outward and the right pier sank", 1),
  ] {
    tab.click(title)
    expect tab.texts(css("h2")) == [headline]
    expect tab.count(css("#unexplained li")) == unexplained
    tab.click("Back to my bay")
  }
}

test "changing an example leaves the mason's own survey alone" {
  tab = open_tab("/")
  tab.click("It's closed")
  mine = tab.stored(:local, "survey")
  tab.click("The lost buttress")
  tab.click("13. Wall above the crown: a gap wider at the top")
  expect tab.is_disabled("Undo")
  tab.click("I can't see it")
  expect tab.texts(css(".marker.unseen")) == ["13"]
  tab.click("Undo")
  expect tab.count(css(".marker.unseen")) == 0
  tab.click("It's closed")
  expect tab.stored(:local, "survey") == mine

  tab.click("Back to my bay")
  expect tab.is_visible("1 of 13 joints") and tab.is_disabled("Undo")
}

test "a tape settles the tie behind the pews, and a visit that's added there is never saved" {
  tab = open_tab("/")
  tab.click("Behind the pews")
  expect tab.texts(css(".confirmation")) == ["Gauge E shows that the right pier is moving outward."]
  expect tab.count(css("#alarm")) == 0
  tab.click("Monitoring plan")
  expect tab.count(css(".site")) == 6 and not tab.has_text(css("#gauges"), "No longer called for")

  tab.click("Readings")
  add_visit(tab, "10-01 F=5202.50")
  expect tab.count(css(".when")) == 5 and tab.stored(:local, "survey") is none
  for label in ["Back to my bay", "Readings"] { tab.click(label) }
  expect tab.is_visible("There are no visits yet.")
  for label in ["Interview", "Behind the pews", "Readings"] { tab.click(label) }
  expect tab.count(css(".when")) == 4
}

const unsaved = "Changes to an example aren't saved."

test "an example says that it isn't saved and can't be started over, unlike the mason's own bay" {
  tab = open_with(tied_bay(), "Interview")
  tab.click("The broken drain")
  for part in Part.all {
    tab.click(part.title)
    expect tab.is_visible(unsaved) and not tab.is_visible("Start over")
  }

  add_visit(tab, "10-01 C=1")
  expect tab.texts(css("#news [role=status]")) == ["Entered the visit of Oct 1, 2026. {unsaved}"]
  for label in ["Correct the visit of Oct 1, 2026", "Save correction"] { tab.click(label) }
  expect tab.texts(css("#news [role=status]")) == ["Entered the visit of Oct 1, 2026. {unsaved}"]

  for label in ["Back to my bay", "Readings"] { tab.click(label) }
  add_visit(tab, "10-01 C=1")
  for part in Part.all {
    tab.click(part.title)
    expect not tab.screen().contains(unsaved)
  }

  for label in ["Interview", "Start over", "Clear them"] { tab.click(label) }
  expect saved_survey(tab) == Survey {}
}

test "an example's banner can be read whole on a phone" {
  tab = open_tab("/")
  tab.resize(360, 740)
  tab.click("The broken drain")
  words = tab.bounding_box(css(".example-banner .unsaved"))
  button = tab.bounding_box("Back to my bay")
  expect [words, button].all(it => it.x >= 0.0 and it.x + it.width <= 360.0 and it.y >= 0.0)
  expect not words.overlaps(button)
  expect not tab.overflows_horizontally(css("html, .example-banner, .example-banner *"))
}

type Work = answer | note | name | visit

fn do_work(tab: BrowserTab, work: Work) {
  tab.click(if work is :answer | :note { "Interview" } else { "Readings" })
  match work {
    :answer => {
      tab.click(css("[aria-label^='13. ']"))
      tab.click("I can't see it")
    }
    :note => {
      tab.type("A crack somewhere else?", "Across the sill")
      tab.click("Add crack")
    }
    :name => tab.type("Building and bay", "St Oswin, bay 3")
    :visit => {
      span = tab.texts(css(".gauge-fields .site")).first_where(it => it.contains("the span"))
        else panic("the span is always measured")
      add_visit(tab, "10-01 {span[..1]}=5202.50")
      expect tab.has_text(css("#news"), "Entered the visit")
    }
  }
}

test "in any bay, work is either saved or said not to be, and only a saved bay can start over" {
  set_time_limit(120s)
  tab = open_tab("/")
  for bay in [none] + Example.all.map(it => some(it)) {
    tab.click("Interview")
    if bay is some(example) { tab.click(example.title) }
    for work in Work.all {
      before = saved_survey(tab)
      do_work(tab, work)
      is_saved = saved_survey(tab) != before
      expect is_saved == (bay is none)
      expect tab.is_visible(unsaved) != is_saved
      if work == :visit { expect tab.has_text(css("#news"), unsaved) != is_saved }
      if work == :answer { expect tab.is_visible("Start over") == is_saved }
    }
  }
}
