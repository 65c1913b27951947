// What a pier did, or is doing.
import ../rules/movement { Cause, Manner, Movement }

pub fn cause_words(cause: Cause) -> Text {
  match cause {
    :single(only) => "the {only.side.name} pier {deed(only)}"
    :pair(a, b) if a.manner == b.manner => "both piers {deed(a)}"
    :pair(a, b) if a.side == b.side => "the {a.side.name} pier {a.manner.name} and {deed(b)}"
    :pair(a, b) => "the {a.side.name} pier {deed(a)} and the {b.side.name} pier {deed(b)}"
  }
}

fn deed(movement: Movement) -> Text {
  if movement.manner == :sank { "sank" } else { "{movement.manner.name} outward" }
}

pub table doing(manner: Manner) -> Str {
  :sank   => "sinking"
  :leaned => "leaning further"
  :spread => "moving outward"
}
