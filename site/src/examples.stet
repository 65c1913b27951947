// Made-up bays, for anyone who has no cathedral to hand.
import time { Date }
import ./rules/gauge { Gauge, Mount }
import ./rules/joints { Joint }
import ./rules/logbook { Celsius, Figure, Letter, Logbook, Visit }
import ./rules/survey { Answer, Crack, Gap, Step, Survey }

pub table Example | title: Str          | story: Str {
  drain           | "The broken drain"  | "A downpipe has soaked the ground for years."
  buttress        | "The lost buttress" | "It was taken down to make room for a vestry."
  pews            | "Behind the pews"   | "Nobody can get at the floor on either side."
  crypt           | "Over the crypt"    | "More than one thing seems to be going on."
}

pub fn Example.survey(self) -> Survey {
  var survey = Survey { name: @title }
  for joint in Joint.all { survey.record(joint, answer_in(self, joint)) }
  if self == :drain {
    survey.other_cracks.push("Rust-stained split in the right capital")
  }

  if self == :pews { survey.logbook = visits_behind_the_pews() }
  survey
}

table answer_in(example: Example, joint: Joint) -> Answer {
  :drain    | :left_floor or :wall                      => step(:left_lower)
  :drain    | :left_springing or :left_of_keystone      => gap(:wider_at_bottom)
  :drain    | :right_upper_haunch                       => gap(:wider_at_top)
  :drain    | :right_shoulder                           => :unseen
  :buttress | :wall or :right_floor                     => gap(:wider_at_top)
  :buttress | :left_lower_haunch or :right_lower_haunch => gap(:wider_at_top)
  :buttress | :right_of_keystone                        => gap(:wider_at_bottom)
  :pews     | :wall                                     => gap(:even)
  :pews     | :left_shoulder                            => step(:right_lower)
  :pews     | :right_shoulder                           => step(:left_lower)
  :pews     | :left_floor or :right_floor               => :unseen
  :crypt    | :wall                                     => :cracked(Crack { gap: :wider_at_top, step: :right_lower })
  :crypt    | :left_floor or :left_lower_haunch         => gap(:wider_at_top)
  :crypt    | :right_of_keystone                        => gap(:wider_at_bottom)
  :crypt    | :right_floor                              => step(:right_lower)
  :crypt    | :left_springing                           => gap(:wider_at_bottom)
  _         | _                                         => :closed
}

fn gap(shape: Gap) -> Answer { :cracked(Crack { gap: shape }) }
fn step(way: Step) -> Answer { :cracked(Crack { step: way }) }

// The right pier's tape creeps past 2 mm, and nothing moves enough to raise the alarm.
fn visits_behind_the_pews() -> Logbook {
  tell_tale = Mount { spot: :middle, reads_slide: true }
  plan = Map.of_pairs<Letter, Gauge>([
    (0, :across(:left_shoulder, tell_tale)),
    (1, :across(:right_shoulder, tell_tale)),
    (2, :across(:wall, Mount { spot: :middle, reads_slide: false })),
    (3, :pier(:left_spread)),
    (4, :pier(:right_spread)),
    (5, :span),
  ])

  // Each row is a day of September, its temperature, and gauges A to F.
  rows: List<(Int, Celsius, List<List<Figure>>)> = [
    (1, 17.0, [[0, 0], [0, 0], [3.10], [2400.00], [2400.50], [5200.00]]),
    (8, 16.5, [[0, 0.50], [0, 0.45], [3.80], [2400.10], [2401.20], [5200.75]]),
    (15, 15.0, [[0.05, 1.00], [], [4.55], [2400.00], [2401.95], [5201.50]]),
    (22, 14.0, [[0.05, 1.55], [0.05, 1.40], [5.35], [2400.05], [2402.75], [5202.25]]),
  ]

  var book = Logbook()
  for (day, temperature, figures) in rows {
    var readings = Map<Letter, List<Figure>>()
    for letter, reading in figures {
      if not reading.is_empty() { readings[letter] = reading }
    }

    date = Date.of(2026, 9, day) else panic("September has that day")
    book.save(Visit { date, temperature, readings }, plan) catch _ { panic("these visits agree") }
  }

  book
}
