// The bay's name, which heads the plan and the readings.
import random
import test_tabs { BrowserTab, open_tab }
import ../rules/joints { joint_count }
import ../rules/samples { sunk }
import ../rules/survey { Survey }
import ./helpers { open_with, plan_for, saved_survey, start_another_bay }

with test_tabs

test "the bay's name is kept, and goes when its survey is cleared" {
  tab = plan_for(sunk())
  tab.type("Building and bay", "St Oswin, bay 3")
  tab.press("enter")
  tab.reload()
  tab.click("Monitoring plan")
  expect tab.value("Building and bay") == "St Oswin, bay 3"
  tab.click("Interview")
  tab.click("Start over")
  tab.click("Clear them")
  tab.click("Monitoring plan")
  expect tab.value("Building and bay") == ""
}

test "Undo takes back an answer, and leaves the bay's name" {
  tab = open_with(Survey {}, "Interview")
  tab.click("It's closed")
  tab.click("Monitoring plan")
  tab.type("Building and bay", "St Oswin, bay 3")
  tab.click("Interview")
  tab.click("Undo")
  expect tab.is_visible("0 of 13 joints")
  tab.click("Monitoring plan")
  expect tab.value("Building and bay") == "St Oswin, bay 3"
}

test "the bay's name is kept without leaving its field" {
  tab = open_with(sunk(), "Monitoring plan")
  tab.type("Building and bay", "St Oswin, bay 3")
  tab.reload()
  tab.click("Monitoring plan")
  expect tab.value("Building and bay") == "St Oswin, bay 3"
}

fn name_the_bay(tab: BrowserTab, name: Str) {
  tab.click("Monitoring plan")
  tab.type("Building and bay", name)
  tab.click("Interview")
}

test "a bay that Undo brings back has its own name, and not the next bay's" {
  third = Survey { ..sunk(), name: "Bay 3" }
  tab = open_with(third, "Interview")
  start_another_bay(tab)
  name_the_bay(tab, "Bay 4")
  tab.click("Undo")
  expect saved_survey(tab) == third
}

test "Undo doesn't bring back a name that was rubbed out" {
  tab = open_with(Survey { name: "The wrong bay" }, "Interview")
  tab.click("It's closed")
  name_the_bay(tab, "")
  tab.click("Undo")
  expect saved_survey(tab) == Survey {}
}

// The bays that have been surveyed in turn, each with the name that it was last given.
data Bay { name: Text = "", answers: Int = 0 }

test "through any run of answers, names, fresh starts and Undos, each bay keeps its own name" {
  set_time_limit(120s)
  var rng = random.new(0), bays: List<Bay> = [Bay {}], returns = 0
  tab = open_tab("/")
  for step in 0..80 {
    last = bays.size - 1
    match rng.below(5) {
      0 if bays[last].answers < joint_count => {
        tab.click("It's closed")
        bays[last].answers += 1
      }
      1 => {
        bays[last].name = if rng.chance(0.3) { "" } else { "Bay {step}" }
        name_the_bay(tab, bays[last].name)
      }
      2 if bays[last].answers > 0 => {
        start_another_bay(tab)
        bays.push(Bay {})
      }
      3 if bays[last].answers > 0 => {
        tab.click("Undo")
        bays[last].answers -= 1
      }
      3 if last > 0 => {
        tab.click("Undo")
        bays.truncate(last)
        returns += 1
      }
      else => continue
    }

    kept = saved_survey(tab)
    expect bays.last() == Bay { name: kept.name, answers: kept.answered_count() }
  }

  expect returns >= 3
}
