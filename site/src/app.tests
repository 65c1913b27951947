import test_tabs { css, open_tab }

with test_tabs

test "the page draws an arch of nine stones on two piers" {
  tab = open_tab("/")
  expect tab.count(css(".voussoir")) == 9
  expect tab.count(css(".left-pier")) == 1 and tab.count(css(".right-pier")) == 1
}

test "each part fits a phone, and an example opens at its drawing" {
  tab = open_tab("/")
  tab.resize(360, 740)
  expect not tab.overflows_horizontally(css("html"))
  tab.click("Over the crypt")
  expect tab.bounding_box(css(".sheet")).y >= 0.0
  for part in ["Findings", "Compare", "Monitoring plan"] {
    tab.click(part)
    expect not tab.overflows_horizontally(css("html"))
  }
}
