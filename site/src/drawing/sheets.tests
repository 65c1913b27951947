import test_tabs { BrowserTab, css, wait }
import ../panels/helpers { open_with }
import ../rules/samples { gap, step, sunk, survey_of }

with test_tabs

const unmoved = "matrix(1.000 0.000 0.000 1.000 0.000 0.000)"

fn joints_matching(tab: BrowserTab, selector: Str) -> List<Int> {
  Joint.all
    .map(joint => joint.number())
    .filter(n => tab.count(css("{selector}[data-joint=\"{n}\"]")) == 1)
}

test "the pier that sank is drawn sinking, and the slider scales that" {
  tab = open_with(sunk(), "Findings")
  wait(2s)
  expect tab.attribute(css(".left-pier"), "transform")
    == "matrix(1.000 0.000 0.000 1.000 0.000 -0.800)"
  expect tab.attribute(css(".right-pier"), "transform") == unmoved
  expect tab.attribute(css(".arrow"), "data-movement") == "left_sank"
  expect tab.attribute(css(".arrow"), "transform") == "scale(1 1)"
  expect joints_matching(tab, ".opening.explained") == [1, 2, 6, 9, 13]
  expect tab.attribute(css(".opening[data-joint=\"1\"]"), "d")
    == "M -2.400 -1.150 L -2.400 -0.800 L -2.400 0.000 L -2.400 -0.350 Z"
  expect tab.texts(css(".legend li")) == ["Closed", "Explained"]

  tab.type("Exaggeration", "25")
  expect tab.attribute(css(".left-pier"), "transform")
    == "matrix(1.000 0.000 0.000 1.000 0.000 -0.200)"
}

test "the drawing tells reported cracks from predicted ones, and hidden joints from closed ones" {
  var survey = sunk()
  survey.record(:left_upper_haunch, step(:left_lower))
  survey.record(:left_of_keystone, :closed)
  survey.record(:left_floor, :unseen)
  tab = open_with(survey, "Findings")

  expect joints_matching(tab, ".opening") == [1, 2, 6, 9, 13]
  expect joints_matching(tab, ".opening.explained") == [2, 9, 13]
  expect joints_matching(tab, ".reported.unexplained") == [4]
  expect tab.texts(css(".marker.unseen")) == ["1"] and tab.texts(css(".marker.missing")) == ["6"]
  expect tab.texts(css(".marker.closed")) == ["3", "5", "7", "8", "10", "11", "12"]
  expect tab.has_text(css("figcaption"), "A yellow crack is predicted")
}

test "with nothing proposed, the bay stands still and its cracks are unexplained" {
  tab = open_with(survey_of([(Joint.left_shoulder, gap(:wider_at_bottom))], :closed), "Findings")
  wait(2s)
  expect tab.attribute(css(".left-pier"), "transform") == unmoved
  expect joints_matching(tab, ".reported.unexplained") == [5] and tab.count(css(".opening")) == 0
}

test "the line of thrust starts at the open springing's outer edge" {
  tab = open_with(sunk(), "Findings")
  wait(2s)
  expect tab.count(css(".thrust")) == 0
  tab.click("Line of thrust")
  expect (tab.attribute(css(".thrust"), "d") else "").starts_with("M -3.200 2.800 L")
}

test "picking a joint in the findings goes back to its question" {
  tab = open_with(sunk(), "Findings")
  tab.click("5. Left shoulder: closed")
  expect tab.is_visible("Recorded so far: closed.")
}

fn wire(tab: BrowserTab, tag: Str) -> Text? {
  tab.attribute(css(".gauge[data-tag={tag}] .wire"), "d")
}

test "each gauge is drawn at its place, under the letter that the plan gives it" {
  var survey = sunk()
  survey.other_cracks.push("In the capital")
  tab = open_with(survey, "Monitoring plan")
  expect tab.texts(css(".gauge text")) == ["B", "C", "D", "E", "F", "G", "H"]

  // The left pier is drawn 0.48 lower. These are the floor's gauge, the pier's and the span's.
  expect wire(tab, "B") == "M -2.640 -0.655 L -2.160 -0.175"
  expect wire(tab, "G") == "M -4.000 -0.180 L -5.050 -0.180"
  expect wire(tab, "H") == "M -2.600 2.870 L 2.600 3.350"

  // The springing's gauge is near its inner edge, at x = -2.6, where the gap is widest.
  expect (wire(tab, "C") else "").starts_with("M -2.720 2.880 L")

  // The haunch's is near its top, 4.38 from the curve's centre at 32 degrees.
  expect (wire(tab, "E") else "").ends_with("L 2.542 5.718")
}

test "a rival's gauge is on the other pier" {
  tab = open_with(survey_of([(Joint.wall, gap(:even))], :unseen), "Monitoring plan")
  expect wire(tab, "B") == "M -2.980 0.120 L 0.000 0.120"
  expect (wire(tab, "C") else "").starts_with("M 2.500 0.120 L")
}
