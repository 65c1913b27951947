// A pier that's shown to be moving is never played down.
import random
import test_tabs { BrowserTab, css, open_tab, wait }
import ../rules/diagnosis { diagnose }
import ../rules/gauge { Gauge }
import ../rules/joints { Joint }
import ../rules/logbook { Letter, Visit }
import ../rules/movement { Movement }
import ../rules/samples { day, drawn_survey, gap, hiding, predictions, sunk, survey_of, visited }
import ../rules/survey { Survey }
import ../sentences { blames_another_cause }
import ../state/parts { Part }
import ./helpers { add_visit, delete_visit, noon_on, open_with, store_survey }

with test_tabs
with Clock = noon_on("10-04")

const all_closed = survey_of([], :closed)

// The gauge rises by 0.90 a day, which raises no alarm, and reads `last` on October 4.
fn creeping(survey: Survey, tag: Str, last: Str) -> Survey {
  visited(survey, ["10-01 {tag}=0", "10-02 {tag}=0.90", "10-03 {tag}=1.80", "10-04 {tag}={last}"])
}

fn expect_advice(tab: BrowserTab, referral: Str, how_often: Str, due: Str) {
  tab.click("Monitoring plan")
  expect tab.texts(css(".alert")) == [Text(referral)]
  expect tab.has_text(css("#routine"), "Read every gauge {how_often}")
  expect tab.texts(css(".conclusion h2")) == ["No crack has been reported"]
  tab.click("Readings")
  expect tab.texts(css(".due")) == ["Due on {due}"]
}

test "a pin that has risen 2 mm calls for the engineer this month, with every joint closed" {
  tab = open_with(creeping(all_closed, "A", each("2.70", "2.00")), "Findings")
  expect_advice(tab, sentences.pier_is_moving, "every 14 days", "Oct 18, 2026")
}

test "a pin that has risen 1.99 mm waits for the next inspection" {
  expect_advice(
    open_with(creeping(all_closed, "A", "1.99"), "Findings"),
    sentences.next_inspection,
    "every 90 days",
    "Jan 2, 2027",
  )
}

test "the alarm replaces the referral for a moving pier" {
  tab = open_with(creeping(all_closed, "A", "2.70"), "Readings")
  wait(24h)
  add_visit(tab, "10-05 A=3.00")
  expect_advice(
    tab,
    "Gauge A moved 3.00 mm between Oct 1, 2026 and Oct 5, 2026. Call a structural engineer today.",
    "every day until the engineer has been",
    "Oct 6, 2026",
  )
}

test "an unseen joint is given as the reason ahead of a moving pier, and only on the plan" {
  tab = open_with(creeping(hiding([:wall], all_closed), "A", "2.50"), "Interview")
  expect tab.count(css(".alert")) == 0
  tab.click("Monitoring plan")
  expect tab.texts(css(".alert, .confirmation")) == [
    "Some joints weren't seen. Have a structural engineer look at them this month.",
    "Gauge A shows that the left pier is sinking.",
  ]
  expect tab.texts(css(".purpose"))
    == List<Text>.filled(3, "A baseline, against which any later movement will show.")

  for label in ["Interview", "13. Wall above the crown: not seen", "It's closed"] {
    tab.click(label)
  }

  expect tab.count(css(".alert")) == 0
  tab.click("Monitoring plan")
  expect tab.texts(css(".alert")) == [sentences.pier_is_moving]
}

fn expect_no_fit(tab: BrowserTab, words: List<Text>, crack_gauge: Str) {
  for part in ["Findings", "Monitoring plan"] {
    tab.click(part)
    expect tab.texts(css(".conclusion > *")) == [Text("None of these movements fits")] + words
  }

  expect tab.texts(css(".purpose"))[0] == crack_gauge
  expect tab.texts(css("#referral")) == [sentences.this_month]
}

test "a crack that no pattern matches isn't put down to frost while a pier is moving" {
  survey = Survey { ..all_closed, other_cracks: ["Across the sill"] }
  tab = open_with(creeping(survey, "B", "2.50"), "Findings")
  expect_no_fit(
    tab,
    [
      "None of this page's patterns matches what you saw. But a pier is moving, and may be the cause.",
      "Gauge B shows that the left pier is sinking.",
    ],
    sentences.growth_is_open,
  )
  for part in ["Findings", "Monitoring plan"] {
    tab.click(part)
    expect not blames_another_cause(tab.screen())
  }

  tab.click("Readings")
  delete_visit(tab, "Oct 4, 2026")
  expect_no_fit(tab, [sentences.nothing_accounts], sentences.another_cause)
}

test "a crack isn't put down to another cause than a proposed movement that's been confirmed" {
  var survey = sunk()
  survey.record(:right_floor, gap(:wider_at_bottom))
  for (last, words) in [("1.99", sentences.another_cause), ("2.00", sentences.growth_is_open)] {
    tab = open_with(creeping(survey, "G", last), "Monitoring plan")
    expect tab.texts(css(".conclusion h2")) == ["The left pier sank"]
    expect tab.texts(css(".purpose"))[0] == words
    tab.close()
  }
}

// Gauge A is on this movement, whether or not the survey calls for it, and confirms it.
fn moving(survey: Survey, movement: Movement) -> Survey {
  var fitted = survey
  fitted.logbook.save(
    Visit { date: day("09-30"), readings: Map.of_pairs([(0, [0])]) },
    Map.of_pairs<Letter, Gauge>([(0, :pier(movement))]),
  )
  creeping(fitted, "A", "2.00")
}

const playing_down = sentences.other_causes + ["next inspection", "90 days", "No sinking"]

test "whatever was seen, no part puts off a moving pier or rules it out" {
  set_time_limit(120s)
  var rng = random.new(0), surveys: List<Survey> = [all_closed]
  for _ in 0..30 {
    var survey = drawn_survey(edit rng)
    if rng.chance(0.6) {
      survey.record(rng.sample(Joint.all, 1)[0], gap(:wider_at_bottom))
    }

    surveys.push(survey)
  }

  tab = open_tab("/")
  var unmatched = 0, with_foreign_crack = Set<Bool>()
  for unread in surveys {
    movement = match diagnose(unread, predictions).proposal {
      some(best) if rng.chance(0.5) => best.cause.movements()[0]
      else => rng.sample(Movement.all, 1)[0]
    }

    survey = moving(unread, movement)
    found = diagnose(survey, predictions)
    store_survey(tab, survey)

    // "Another cause" leaves room for the moving pier only if it's other than something else.
    is_other_proposed = found.proposal is some(best) and not best.cause.movements().has(movement)
    for part in Part.all {
      tab.click(part.title)
      words = tab.screen()
      expect playing_down.filter(it => words.contains(it)) == []
      expect words.contains("another cause")
        == (part == :plan and is_other_proposed and not found.foreign.is_empty())
    }

    expect tab.texts(css(".due")) is ["Due on Oct 5, 2026" | "Due on Oct 18, 2026"]
    if found.outcome(survey) == :none_fits { unmatched += 1 }
    if not found.foreign.is_empty() { with_foreign_crack.add(is_other_proposed) }
  }

  expect unmatched >= 2 and with_foreign_crack.size == 2
}
