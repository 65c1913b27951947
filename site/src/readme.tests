// The example in README.md, step by step. If this has to change, so does that.
import test_tabs { css, open_tab }
import ./panels/helpers { figure_field, noon_on }
import ./sentences

with test_tabs
with Clock = noon_on("10-20")

table choices_at(joint_number: Str) -> List<Text> {
  "1"  => ["A step", "The pier lower"]
  "2"  => ["A gap", "Wider at the inner edge"]
  "6"  => ["A gap", "Wider at the bottom"]
  "9"  => ["A gap", "Wider at the top"]
  "13" => ["A step", "The left side lower"]
  else => ["It's closed"]
}

test "the example runs from a blank survey to a first visit" {
  tab = open_tab("/")
  expect tab.texts(css(".question h2")) == ["13. Wall above the crown"]
  for _ in 0..13 {
    title = tab.texts(css(".question h2"))[0]
    for label in choices_at(title.cut('.').0) { tab.click(label) }
  }

  expect tab.is_visible("That's every joint")
  tab.click("See the findings")
  expect tab.is_visible("The left pier sank")
  expect tab.is_visible("This explains all 5 cracks that you reported.")

  tab.click("Monitoring plan")
  expect tab.texts(css(".alert")) == [sentences.this_month]
  expect tab.texts(css(".site i")) == ["A", "B", "C", "D", "E", "F", "G"]
  expect tab.texts(css(".site"))[1] == "B 2. Left springing Demec studs at the inner edge"
  expect tab.texts(css(".site b"))[5..] == ["Left pier", "Between the capitals"]
  expect tab.texts(css(".purpose"))[1]
    == "Should open about 0.7 mm for each 10 mm that the capital moves."

  tab.click("Readings")
  tab.type(figure_field("B"), "1.20")
  tab.type(figure_field("G"), "5200")
  tab.click("Add visit")
  expect tab.is_visible("Entered the visit of Oct 20, 2026.")
  expect tab.texts(css(".due")) == ["Due on Nov 3, 2026", "Due on Nov 3, 2026"]
  expect tab.is_visible("Not read yet: A, C, D, E and F.")
}
