// The things that may have happened to the piers.

pub type Side = left | right

// A pier that leans or spreads goes outward, away from the arch.
pub type Manner = sank | leaned | spread

pub table Movement | side: Side | manner: Manner {
  left_sank        | :left      | :sank
  left_leaned      | :left      | :leaned
  left_spread      | :left      | :spread
  right_sank       | :right     | :sank
  right_leaned     | :right     | :leaned
  right_spread     | :right     | :spread
}

pub type Cause = single(Movement) | pair(Movement, Movement)

pub fn Cause.is_pair(self) -> Bool {
  claim result == (@movements().size == 2)

  self is :pair(_, _)
}

pub fn Cause.movements(self) -> List<Movement> {
  match self {
    :single(movement) => [movement]
    :pair(first, second) => [first, second]
  }
}

// Whether this needs no movement that `other` doesn't have.
pub fn Cause.is_within(self, other: Cause) -> Bool {
  claim if self == other { result }

  @movements().all(movement => other.movements().has(movement))
}

// The six movements, and then each two of them.
pub fn all_causes() -> List<Cause> {
  var causes = Movement.all.map(movement => Cause.single(movement))
  for i, first in Movement.all {
    for second in Movement.all[i + 1..] { causes.push(:pair(first, second)) }
  }

  causes
}

expect all_causes().size == 6 + 15
