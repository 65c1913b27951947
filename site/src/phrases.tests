// Nothing is ever declared safe. No list of forbidden words can hold that, since there's always
// another way to say it. So the page may say only what's in phrases.txt, where each line has been
// read against the rule. The source is searched, so a phrase counts even if no test draws it.
import ./sentences { reassures }

const files: [(Str, Str)] = embed "../src/"
const listing: Str = embed "phrases.txt"

const approved: List<Text> = listing.lines()
  .filter(line => not line.is_blank() and not line.starts_with("#"))
  .map(line => Text(line))

// A string that follows one of these is never put before a reader.
const unread_after: List<Text> = [
  " class=", " id=", " for=", " role=", " type=", " d=", " fill=", " transform=", " patternUnits=",
  " autocomplete=", " aria-hidden=", " aria-labelledby=", "panic(", "\ntest ",
]

type Reader { source: Str, at: Int = 0, found: List<Text> = [] }

// Reads code as far as the brace that closes it, or to the end of the file.
fn Reader.read_code(edit self) {
  while @at < @source.size {
    (before, rest) = (@source.bytes[..@at], @source.bytes[@at..])
    @at += 1
    match rest[0] {
      '}' => return
      '{' => @read_code()
      '/' if rest.starts_with("//") => @at += rest.find('\n') else rest.size
      '\'' => @at += if rest[1] == '\\' { 3 } else { 2 }
      '"' | '`' => {
        phrase = @read_string(rest[0])
        if has_word(phrase) and not unread_after.any(it => before.ends_with(it)) {
          @found.push(phrase.trim())
        }
      }
      else => {}
    }
  }
}

// Each hole is left as "…", and any strings inside it are found by themselves.
fn Reader.read_string(edit self, quote: u8) -> Text {
  var phrase = List<u8>()
  loop {
    byte = @source[@at]
    @at += 1
    if byte == quote { return phrase.utf8_lossy() }
    if quote == '"' and byte == '{' {
      @read_code()
      phrase.extend("…")
    } else if quote == '"' and byte == '\\' {
      phrase.push(@source[@at])
      @at += 1
    } else {
      phrase.push(byte)
    }
  }
}

// Two letters make a word, and so does a sign such as a tick.
fn has_word(phrase: Str) -> Bool {
  plain = phrase.replace("…", " ").lower_ascii()
  plain.bytes.any(byte => byte >= 128) or words_in(plain).any(word => word.size >= 2)
}

// A screen runs two tags' text together, so a capital after a small letter also starts a word.
fn words_in(text: Str) -> List<Text> {
  var letters = List<u8>()
  for i, byte in text.bytes {
    if byte is 'A'..='Z' and i > 0 and text[i - 1] is 'a'..='z' { letters.push(' ') }
    letters.push(if byte is 'a'..='z' | 'A'..='Z' { byte } else { ' ' })
  }

  letters.lower_ascii().words().list().map(word => word.utf8_lossy())
}

fn phrases_in(source: Str) -> List<Text> {
  var reader = Reader { source }
  reader.read_code()
  if reader.at < source.size { panic("a brace closed that was never opened") }
  reader.found
}

fn files_ending(suffix: Str) -> List<Str> {
  files.filter(((path, _)) => path.ends_with(suffix)).map(((_, source)) => source)
}

test "every phrase in the source has been read against the rule that nothing is declared safe" {
  written = files_ending(".stet").flat_map(phrases_in)
  unread = written.filter(phrase => not approved.has(phrase))
  expect unread == []

  // This also shows that the search finds what it should.
  no_longer_used = approved.filter(phrase => not written.has(phrase))
  expect no_longer_used == []
}

// Not every word comes from a string. These are the names of two movements, the months of the
// tests' clock and of an example's visits, and how a test's screen describes a control.
const other_words: List<Text> = ["leaned", "spread", "mar", "sep", "disabled"]

const vocabulary = Set.of(approved.flat_map(phrase => words_in(phrase)) + other_words)

// The words on a screen that no approved phrase has. Single letters are the gauges' tags.
pub fn unapproved_words(screen: Str) -> List<Text> {
  words_in(screen).filter(word => word.size >= 2 and not vocabulary.has(word))
}

expect unapproved_words("G: The movement has STOPPED.") == ["stopped"]

const index_page: Str = embed "../index.html"
const main_styles: Str = embed "../style.css"

test "the style sheets and the page's frame add no words of their own" {
  for styles in files_ending(".css") + [main_styles] {
    expect not styles.replace("-content", "").contains("content:")
  }

  expect index_page.contains("<body></body>")
  expect index_page.contains("<title>Reading Cracks in Stone</title>")
  expect index_page.contains(
    `"description" content="Compare the cracks in a cathedral bay with those that different movements would cause, and plan where to put gauges."`
  )
}

test "the only approved phrases with a reassuring word in them go on to deny it" {
  expect approved.filter(phrase => reassures(phrase)).sorted() == [
    "No longer called for. Keep reading it until the engineer says otherwise.",
    "Nothing here says that the bay is safe. Cracks can be filled, hidden or still to come, so only a structural engineer on site can judge that.",
  ]
}

test phrases_in {
  `<p>"Nothing to worry about"</p>`                       => ["Nothing to worry about"]
  `"The {name} has {if still { "stopped" } else { "moved" }}."` => ["stopped", "moved", "The … has …."]
  `<p class="aside" aria-label="All well">"✓"</p>`        => ["All well", "✓"]
  "// \"A comment\"\nx = '\"'; y = \"It's \\\"fine\\\"\"" => ["It's \"fine\""]
  "x = `Raw \{words}`"                                    => ["Raw \{words}"]
  `"M {x} {y} Z"`                                         => []
}
