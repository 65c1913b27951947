// The plan on paper.
import test_tabs { BrowserTab, css }
import ../rules/samples { sunk }
import ../rules/survey { Survey, longest_note }
import ./helpers { plan_for }

with test_tabs

const long_name =
  "Cathedral Church of St Peter and St Wilfrid, north nave arcade, third bay from the crossing"

// An A4 sheet is about this wide inside its margins.
fn on_paper(survey: Survey) -> BrowserTab {
  tab = plan_for(survey)
  tab.resize(720, 1000)
  tab.set_printing(true)
  tab
}

test "a long name is printed to its end" {
  tab = on_paper(Survey { ..sunk(), name: long_name })
  expect not tab.overflows_horizontally(css(".heading > *"))
  expect tab.is_visible(long_name)
}

test "on paper, nothing that the mason wrote is cut off or left in a field" {
  for words in ["x".repeat(longest_note), "A crack. ".repeat(44).trim()] {
    tab = on_paper(Survey { ..sunk(), name: words.upper_ascii(), other_cracks: [words] })
    expect not tab.overflows_horizontally(css("html, .panel :is(div, p, li, td, b, input)"))
    expect not tab.is_visible(css("input, textarea"))
    expect tab.is_visible(words.upper_ascii()) and tab.is_visible(words)
    tab.set_printing(false)
    tab.close()
  }
}

test "a plan too long to draw all at once is printed in full" {
  tab = plan_for(Survey { other_cracks: List.filled_by(150, i => "Crack {i}") })
  tab.set_printing(true)
  expect tab.count(css(".site")) == 153 and tab.count(css("#unexplained li")) == 150
}
