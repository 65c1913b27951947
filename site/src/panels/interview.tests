import test_tabs { BrowserTab, css, open_tab }
import ../rules/joints { Joint }
import ../rules/samples { gap, step, survey_of, tied_bay }
import ../sentences
import ./helpers { open_with }

with test_tabs

test "a gap is followed by a question about its shape, and then by the next joint" {
  tab = open_tab("/")
  expect tab.is_visible("13. Wall above the crown") and tab.is_visible("0 of 13 joints")
  tab.click("A gap")
  expect tab.has_text(css("#prompt"), "Is the gap wider at the top?")
  expect tab.is_visible("13. Wall above the crown") and tab.is_visible("1 of 13 joints")
  expect tab.is_visible("Recorded so far: a gap of unclear shape.")
  tab.click("About even")
  expect tab.is_visible("1. Foot of the left pier") and tab.is_visible("1 of 13 joints")
  expect tab.is_focused(css("#prompt"))
}

test "a gap and a step take two more questions, and both are saved" {
  tab = open_tab("/")
  tab.click("A gap and a step")
  tab.click("Wider at the top")
  tab.click("The right side lower")
  expect tab.stored(:local, "survey")
    == `{"answers":[["wall",{"cracked":{"gap":"wider_at_top","step":"right_lower"}}]],"other_cracks":[],"name":"","logbook":{"visits":[],"fitted":[]}}`
  tab.reload()
  expect tab.is_visible("1 of 13 joints")
}

test "Back leaves no record of a half-given answer" {
  tab = open_tab("/")
  tab.click("A gap and a step")
  tab.click("About even")
  tab.click("Back")
  expect tab.is_visible("It's closed") and tab.is_disabled("Undo")
  expect tab.stored(:local, "survey")
    == `{"answers":[],"other_cracks":[],"name":"","logbook":{"visits":[],"fitted":[]}}`
}

test "a step counts after a reload, though its direction was never given" {
  tab = open_tab("/")
  tab.click("5. Left shoulder: not asked yet")
  tab.click("A step")
  tab.reload()
  tab.click("Findings")
  expect tab.texts(css("#explained li, #unexplained li"))
    == ["5. Left shoulder a step of unclear direction"]
  expect tab.texts(css("#urgent")).join("").starts_with("A stone of the arch has slid.")
}

test "what was said of a crack is in the findings, and the rest is unclear" {
  tab = open_tab("/")
  tab.click("5. Left shoulder: not asked yet")
  for label in ["A gap and a step", "Wider at the top", "Findings"] { tab.click(label) }
  expect tab.texts(css("#explained li, #unexplained li"))
    == ["5. Left shoulder a gap wider at the top, and a step of unclear direction"]
}

test "a crack that's left for another joint counts, and one Undo takes it back" {
  tab = open_tab("/")
  for label in ["A gap", "2. Left springing: not asked yet"] { tab.click(label) }
  expect tab.is_visible("13. Wall above the crown: a gap of unclear shape")
  expect tab.texts(css("#prompt")) == ["Left springing: What do you see at this joint?"]
  tab.click("Undo")
  expect tab.is_visible("0 of 13 joints") and tab.is_disabled("Undo")
}

const closed_shoulder = "5. Left shoulder: closed"

test "Back leaves the joint as it was, and Undo too" {
  tab = open_tab("/")
  for label in ["5. Left shoulder: not asked yet", "It's closed"] { tab.click(label) }
  for label in [closed_shoulder, "A step", "Back"] { tab.click(label) }
  expect tab.is_visible(closed_shoulder) and tab.count(css("#urgent")) == 0
  tab.click("Undo")
  expect tab.is_visible("0 of 13 joints") and tab.is_disabled("Undo")
}

test "one Undo takes back an answer of three parts" {
  tab = open_with(survey_of([(Joint.left_shoulder, :closed)], :unasked), "Interview")
  tab.click(closed_shoulder)
  for label in ["A gap and a step", "About even", "The upper stone slid inward", "Undo"] {
    tab.click(label)
  }

  expect tab.is_visible(closed_shoulder) and tab.is_disabled("Undo")
}

test "a double click answers for one joint only" {
  tab = open_tab("/")
  tab.double_click("It's closed")
  expect tab.is_visible("1 of 13 joints")
}

test "the interview asks about each joint once, and Undo goes back through them" {
  tab = open_tab("/")
  expect tab.is_disabled("Undo")
  var asked = List<Text>()
  for _ in 0..13 {
    asked.append(tab.texts(css(".question h2")))
    tab.click("I can't see it")
  }

  expect Set.of(asked).size == 13 and tab.is_visible("That's every joint")
  for title in reverse asked {
    tab.click("Undo")
    expect tab.texts(css(".question h2")) == [title]
  }

  expect tab.is_disabled("Undo") and tab.is_visible("0 of 13 joints")
}

test "an answer in another tab is kept, and so is this tab's half-given one" {
  (first, second) = (open_tab("/"), open_tab("/"))
  first.click("It's closed")
  first.click("A gap")
  second.click("I can't see it")
  expect first.is_visible("3 of 13 joints") and first.is_visible("It's closed")
  expect first.is_disabled("Undo")
}

test "a joint can be picked on the drawing, and its answer changed" {
  tab = open_tab("/")
  tab.click("2. Left springing: not asked yet")
  tab.click("A gap")
  expect tab.has_text(css("#prompt"), "Is the gap wider at the outer edge?")
  tab.click("Wider at the inner edge")

  // The springing runs from x = -3.2 to -2.6, and the wedge is open at its inner end.
  expect tab.attribute(css(".reported .wedge"), "d")
    == "M -3.200 3.600 L -3.200 3.600 L -2.600 3.700 L -2.600 3.500 Z"

  tab.press_in("2. Left springing: a gap wider at the inner edge", "enter")
  expect tab.is_visible("Recorded so far: a gap wider at the inner edge.")
  expect tab.texts(css(".marker.current")) == ["2"]
  tab.click("I can't see it")
  expect tab.count(css(".reported")) == 0 and tab.is_visible("1 of 13 joints")
  expect tab.texts(css(".marker.unseen")) == ["2"] and tab.count(css(".marker.closed")) == 0
}

test "a step is drawn with its lower side's arrow pointing down" {
  tab = open_tab("/")
  tab.click("A step")
  tab.click("The left side lower")
  expect tab.attribute(css(".reported .slip"), "d")
    == "M 0.180 8.664 L 0.180 9.044 L 0.290 8.894 M -0.180 9.044 L -0.180 8.664 L -0.290 8.814"
}

test "starting over asks first, and can be undone" {
  tab = open_tab("/")
  expect tab.is_disabled("Start over")
  tab.click("It's closed")
  tab.click("Start over")
  tab.press("escape")
  expect tab.is_visible("1 of 13 joints")
  tab.click("Start over")
  tab.click("Clear them")
  expect tab.is_visible("0 of 13 joints")
  tab.click("Undo")
  expect tab.is_visible("1 of 13 joints")
}

test "a slipped stone brings a warning at once" {
  tab = open_tab("/")
  tab.click("6. Left of the keystone: not asked yet")
  expect tab.count(css("#urgent")) == 0
  tab.click("A step")
  expect tab.has_text(css("#urgent"), "call a structural engineer today")
  tab.click("The keystone lower")
  expect tab.has_text(css("#urgent"), "call a structural engineer today")
  tab.click("See the findings")
  expect tab.has_text(css("#urgent"), "call a structural engineer today")
}

test "a saved survey that can't be read is owned up to" {
  tab = open_tab("/")
  tab.store(:local, "survey", `{"answers":[["spire","closed"]]}`)
  expect tab.has_text(css(".alert.warning"), "couldn't be read")
  tab.click("It's closed")
  expect tab.count(css(".alert.warning")) == 0 and tab.is_visible("1 of 13 joints")
}

test "each choice's picture shows what its words say" {
  tab = open_tab("/")
  tab.click("A gap and a step")
  expect tab.texts(css(".choice:first-child span")) == ["Wider at the top"]
  expect tab.attribute(css(".choice:first-child .void"), "d") == "M -7 -17 L 7 -17 L 1 17 L -1 17 Z"

  // In this picture y points down, so the left face runs from -11 to 23.
  tab.click("About even")
  expect tab.texts(css(".choice:first-child span")) == ["The left side lower"]
  expect tab.attribute(css(".choice:first-child .void"), "d") == "M -4 -11 L 4 -23 L 4 11 L -4 23 Z"
}

const one_rival = "1 other explanation is just as likely."

fn so_far(tab: BrowserTab) -> List<Text> { tab.texts(css(".so-far [role=status] p")) }

test "an interview that ends on a poor fit says so" {
  tab = open_with(survey_of([(Joint.left_floor, step(:left_lower))], :closed), "Interview")
  expect so_far(tab) == ["What the cracks say", "Both piers sank", sentences.not_a_full_fit]
}

test "the label of a poor fit follows each answer and each Undo" {
  tab = open_with(
    survey_of([(:wall, gap(:even)), (:left_floor, :closed), (:right_floor, :closed)], :unasked),
    "Interview",
  )
  poor_fit: List<Text> = [
    "So far",
    "The left pier spread outward",
    sentences.not_a_full_fit,
    one_rival,
  ]
  expect so_far(tab) == poor_fit
  tab.click("1. Foot of the left pier: closed")
  tab.click("A gap")
  tab.click("About even")
  expect so_far(tab) == ["So far", "The left pier spread outward"]
  tab.click("Undo")
  expect so_far(tab) == poor_fit
}

test "a crack away from the joints doesn't make a full fit a poor one" {
  var survey = survey_of([(Joint.wall, gap(:even))], :unasked)
  survey.other_cracks.push("Through the capital")
  expect so_far(open_with(survey, "Interview"))
    == ["So far", "The left pier spread outward", one_rival]
}

test "an example is labelled just when it's a poor fit" {
  tab = open_tab("/")
  tab.click("Over the crypt")
  tab.click("Interview")
  expect so_far(tab)[1..]
    == ["The left pier leaned outward and the right pier sank", sentences.not_a_full_fit]
  tab.click("The broken drain")
  tab.click("Interview")
  expect so_far(tab)[1..] == ["The left pier sank"]
}

test "movements that tie are called explanations, and not readings" {
  tab = open_with(tied_bay(), "Interview")
  expect so_far(tab).last() == "3 other explanations are just as likely."
  for label in ["Behind the pews", "Interview"] { tab.click(label) }
  expect so_far(tab).last() == "1 other explanation is just as likely."
}
