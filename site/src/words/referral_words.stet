// What's said of calling the engineer: the referral, the alarm, and how often to read the gauges.
import locale
import ../rules/alarm { Alarm }
import ../rules/referral { Reason, Urgency }
import ./gauge_words { tag }
import ./prose { listed }

pub fn sentence(reason: Reason) -> Text {
  // No reason lets the mason do without an engineer, and each is put as urgently as it counts.
  claim result.contains("structural engineer")
  claim if reason.urgency() == :this_month { result.contains("this month") }

  // Only a crack that may be hidden leaves room for an "unless".
  claim if reason is :hidden_fourth_crack(_) {
    result.ends_with("keep people out from under it, and call a structural engineer today.")
  } else if reason.urgency() == :today {
    result.ends_with("Keep people out from under it, and call a structural engineer today.")
  }

  claim result.starts_with("A stone of the arch has slid.") == (reason == :slipped_stone)

  match reason {
    :slipped_stone => keep_out("A stone of the arch has slid.")
    :four_cracks => keep_out("The arch has cracked at four joints or more.")
    :hidden_fourth_crack(at) => {
      joints = listed(at.map(joint => "{joint.number()}"), conjunction: "or")
      "The arch has cracked at three joints, and a fourth crack could be hidden at joint {joints}. Unless you can rule that out now, keep people out from under it, and call a structural engineer today."
    }
    :cracks =>
      "Have a structural engineer see this bay this month, or sooner if any crack is fresh."
    :unseen_joints =>
      "Some joints weren't seen. Have a structural engineer look at them this month."
    :moving_pier => "A pier is moving. Have a structural engineer see this bay this month."
    :all_closed => "Give this record to the structural engineer at the next inspection."
  }
}

fn keep_out(danger: Str) -> Text {
  "{danger} Keep people out from under it, and call a structural engineer today."
}

pub fn warning(alarms: [Alarm]) -> Text {
  moves = alarms.map(it => {
    (from, to) = (locale.date(it.move.from), locale.date(it.move.to))
    "Gauge {tag(it.letter)} moved {it.move.size} mm between {from} and {to}."
  })

  "{moves.join(" ")} Call a structural engineer today."
}

pub fn routine(urgency: Urgency) -> List<Text> {
  days = urgency.days_between_readings
  how_often = if days == 1 {
    "every day until the engineer has been, and then as directed"
  } else {
    "every {days} days"
  }

  [
    "Read every gauge {how_often}. Keep on for at least a year, since cracks open and close with the seasons.",
    "Note the temperature with each reading, and photograph each crack beside a scale.",
    "Call the engineer at once if a gauge moves 1 mm between readings or 3 mm from its first, a new crack appears, or any stone or mortar falls.",
    "Gauges that stay still don't clear the bay. Only the engineer can end the watch.",
  ]
}
