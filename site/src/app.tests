import test_tabs { css, open_tab }

with test_tabs

test "the page draws an arch of nine stones on two piers" {
  tab = open_tab("/")
  expect tab.count(css(".voussoir")) == 9
  expect tab.count(css(".left-pier")) == 1 and tab.count(css(".right-pier")) == 1
}
