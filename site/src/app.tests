import test_tabs { css, open_tab }
import ./examples { Example }
import ./panels/helpers { open_with }
import ./phrases { unapproved_words }
import ./rules/samples { survey_of }
import ./rules/survey { Survey }
import ./sentences { reassures }
import ./words/finding_words

with test_tabs

test "the page draws an arch of nine stones on two piers" {
  tab = open_tab("/")
  expect tab.count(css(".voussoir")) == 9
  expect tab.count(css(".left-pier")) == 1 and tab.count(css(".right-pier")) == 1
}

test "each part fits a phone, and an example opens at its drawing" {
  tab = open_tab("/")
  tab.resize(360, 740)
  expect not tab.overflows_horizontally(css("html"))
  tab.click("Over the crypt")
  expect tab.bounding_box(css(".sheet")).y >= 0.0
  for part in ["Findings", "Compare", "Monitoring plan", "Readings"] {
    tab.click(part)
    expect not tab.overflows_horizontally(css("html"))
  }
}

test "no part of the page declares anything safe, and each says so" {
  set_time_limit(120s)
  for survey in Example.all.map(it => it.survey()) + [Survey {}, survey_of([], :closed)] {
    tab = open_with(survey, "Interview")
    for part in Part.all {
      tab.click(part.title)
      expect tab.is_visible(finding_words.caution)
      expect not reassures(tab.screen().replace(finding_words.caution, ""))
      expect unapproved_words(tab.screen()) == []
    }

    tab.close()
  }
}

test "the caution and the referral are still there on paper" {
  tab = open_with(survey_of([], :closed), "Monitoring plan")
  tab.set_printing(true)
  expect not tab.is_visible("Print")
  expect tab.is_visible(finding_words.caution)
  expect tab.is_visible(sentences.next_inspection)
}

test "clicking and typing at random breaks nothing" {
  set_time_limit(120s)
  tab = open_tab("/")
  tab.run_random_steps(150)
}
