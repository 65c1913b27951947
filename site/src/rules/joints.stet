// The thirteen joints that the interview asks about. Left and right are as one faces the arch.
import json { Json }

// A bed lies flat, so it has an outer and an inner edge where the others have a top and a bottom.
pub type Kind = floor | bed | ring | wall

pub table Joint      | kind: Kind | title: Str {
  left_floor         | :floor     | "Foot of the left pier"
  left_springing     | :bed       | "Left springing"
  left_lower_haunch  | :ring      | "Left lower haunch"
  left_upper_haunch  | :ring      | "Left upper haunch"
  left_shoulder      | :ring      | "Left shoulder"
  left_of_keystone   | :ring      | "Left of the keystone"
  right_of_keystone  | :ring      | "Right of the keystone"
  right_shoulder     | :ring      | "Right shoulder"
  right_upper_haunch | :ring      | "Right upper haunch"
  right_lower_haunch | :ring      | "Right lower haunch"
  right_springing    | :bed       | "Right springing"
  right_floor        | :floor     | "Foot of the right pier"
  wall               | :wall      | "Wall above the crown"
}

pub Joint is Json

pub const joint_count = 13

claim Joint.all.size == joint_count

// The number that marks this joint on the drawing.
pub fn Joint.number(self) -> Int { Int(self) + 1 }

pub fn Joint.is_in_arch(self) -> Bool {
  claim result == (self is not :left_floor | :right_floor | :wall)

  @kind is :bed | :ring
}
