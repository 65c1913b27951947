import test_tabs { css, open_tab }

with test_tabs

test "each example comes to the conclusion that it's there to show" {
  tab = open_tab("/")
  for (title, headline, unexplained) in [
    ("The broken drain", "The left pier sank", 1),
    ("The lost buttress", "The right pier leaned outward", 0),
    ("Behind the pews", "The left pier spread outward", 0),
    ("Over the crypt", "The left pier leaned outward and the right pier sank", 1),
  ] {
    tab.click(title)
    expect tab.texts(css("h2")) == [headline]
    expect tab.count(css("#unexplained li")) == unexplained
    tab.click("Back to my bay")
  }
}

test "changing an example leaves the mason's own survey alone" {
  tab = open_tab("/")
  tab.click("It's closed")
  mine = tab.stored(:local, "survey")
  tab.click("The lost buttress")
  tab.click("13. Wall above the crown: a gap wider at the top")
  expect tab.is_disabled("Undo")
  tab.click("I can't see it")
  expect tab.texts(css(".marker.unseen")) == ["13"]
  tab.click("Undo")
  expect tab.count(css(".marker.unseen")) == 0
  tab.click("Start over")
  tab.click("Clear them")
  expect tab.stored(:local, "survey") == mine

  tab.click("Back to my bay")
  expect tab.is_visible("1 of 13 joints") and tab.is_disabled("Undo")
}
