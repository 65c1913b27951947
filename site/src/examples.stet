// Made-up bays, for anyone who has no cathedral to hand.
import ./rules/joints { Joint }
import ./rules/survey { Answer, Crack, Gap, Step, Survey }

pub table Example | title: Str          | story: Str {
  drain           | "The broken drain"  | "A downpipe has soaked the ground for years."
  buttress        | "The lost buttress" | "It was taken down to make room for a vestry."
  pews            | "Behind the pews"   | "Nobody can get at the floor on either side."
  crypt           | "Over the crypt"    | "More than one thing seems to be going on."
}

pub fn Example.survey(self) -> Survey {
  var survey = Survey { name: @title }
  for joint in Joint.all { survey.record(joint, answer_in(self, joint)) }
  if self == :drain {
    survey.other_cracks.push("Rust-stained split in the right capital")
  }

  survey
}

table answer_in(example: Example, joint: Joint) -> Answer {
  :drain    | :left_floor or :wall                      => step(:left_lower)
  :drain    | :left_springing or :left_of_keystone      => gap(:wider_at_bottom)
  :drain    | :right_upper_haunch                       => gap(:wider_at_top)
  :drain    | :right_shoulder                           => :unseen
  :buttress | :wall or :right_floor                     => gap(:wider_at_top)
  :buttress | :left_lower_haunch or :right_lower_haunch => gap(:wider_at_top)
  :buttress | :right_of_keystone                        => gap(:wider_at_bottom)
  :pews     | :wall                                     => gap(:even)
  :pews     | :left_shoulder                            => step(:right_lower)
  :pews     | :right_shoulder                           => step(:left_lower)
  :pews     | :left_floor or :right_floor               => :unseen
  :crypt    | :wall                                     => :cracked(Crack { gap: :wider_at_top, step: :right_lower })
  :crypt    | :left_floor or :left_lower_haunch         => gap(:wider_at_top)
  :crypt    | :right_of_keystone                        => gap(:wider_at_bottom)
  :crypt    | :right_floor                              => step(:right_lower)
  :crypt    | :left_springing                           => gap(:wider_at_bottom)
  _         | _                                         => :closed
}

fn gap(shape: Gap) -> Answer { :cracked(Crack { gap: shape }) }
fn step(way: Step) -> Answer { :cracked(Crack { step: way }) }
