// Capitals and lists, for any sentence.

pub fn capitalized(words: Str) -> Text {
  words.first_bytes(1).upper_ascii() + words[min(1, words.size)..]
}

// As in "a, b and c".
pub fn listed(items: [Text], conjunction: Str = "and") -> Text {
  last = items.last() else return ""
  if items.size == 1 { last } else { "{items[..items.size - 1].join(", ")} {conjunction} {last}" }
}
