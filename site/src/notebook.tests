// Nothing that the mason has put in is lost.
import test_tabs { BrowserTab, css, open_tab }
import ./panels/helpers { open_with }
import ./rules/samples { sunk }

with test_tabs

test "a crack that's been typed but not added is still there after a look at the findings" {
  tab = open_with(sunk(), "Interview")
  tab.type("A crack somewhere else?", "Through the capital")
  tab.click("See the findings")
  tab.click("Interview")
  tab.click("Add crack")
  expect tab.texts(css(".other-cracks li")) == ["Through the capital"]
}

test "the bay's name is kept without leaving its field" {
  tab = open_with(sunk(), "Monitoring plan")
  tab.type("Building and bay", "St Oswin, bay 3")
  tab.reload()
  tab.click("Monitoring plan")
  expect tab.value("Building and bay") == "St Oswin, bay 3"
}
