// How soon the cracks call for an engineer, as the plan and the other parts give it.
import test_tabs { css }
import ../rules/joints { Joint }
import ../rules/samples { gap, hiding, step, sunk, survey_of, three_hinges, tied_bay }
import ../sentences
import ./helpers { plan_for }

with test_tabs

test "a slipped stone calls for the engineer today" {
  tab = plan_for(survey_of([(Joint.left_of_keystone, step(:right_lower))], :closed))
  expect tab.texts(css("#referral.danger")) == [sentences.stone_has_slid]
  expect tab.has_text(css("#routine"), "every day until the engineer has been")
}

test "a fourth cracked joint in the arch calls for the engineer today, on three parts" {
  var survey = sunk()
  survey.record(:right_springing, gap(:unclear))
  warning = "The arch has cracked at four joints or more. Keep people out from under it, and call a structural engineer today."
  tab = plan_for(survey)
  expect tab.texts(css("#referral.danger")) == [warning]
  for part in ["Findings", "Interview"] {
    tab.click(part)
    expect tab.texts(css("#urgent")) == [warning]
  }

  tab.click("11. Right springing: a gap of unclear shape")
  tab.click("It's closed")
  expect tab.count(css("#urgent")) == 0
}

test "three cracks in the arch call for today while a fourth could be hidden, on three parts" {
  for (survey, joints) in [
    (hiding([:left_shoulder], three_hinges(:closed)), "5"),
    (three_hinges(:unasked), "2, 3, 5, 7, 8, 10 or 11"),
  ] {
    warning = sentences.fourth_crack_hidden_at(joints)
    tab = plan_for(survey)
    expect tab.texts(css("#referral.danger")) == [warning]
    expect tab.has_text(css("#routine"), "every day until the engineer has been")
    for part in ["Findings", "Interview"] {
      tab.click(part)
      expect tab.texts(css("#urgent")) == [warning]
    }

    tab.close()
  }
}

test "a hidden joint that couldn't be the arch's fourth crack leaves it at this month" {
  for survey in [tied_bay(), hiding([:right_upper_haunch], tied_bay())] {
    tab = plan_for(survey)
    expect tab.texts(css("#referral:not(.danger)")) == [sentences.this_month]
    tab.close()
  }
}

test "a bay with no cracks is still measured and referred" {
  tab = plan_for(survey_of([], :closed))
  expect tab.texts(css(".site b")) == ["Left pier", "Right pier", "Between the capitals"]
  expect tab.has_text(css("#referral"), "structural engineer")
    and tab.has_text(css("#routine"), "every 90 days")
}
