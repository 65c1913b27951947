// A visit as it's typed, and what it takes to become one.
import json { Json }
import time { Date }
import unicode
import ./gauge { Gauge }
import ./last_reading { LastReadings }
import ./lettering { Lettered }
import ./logbook { Celsius, Figure, Letter, Millimetres, Visit }

// Figures go by their gauge, since its letter can change until it's fitted. Each gauge's are by
// their place among its channels, and one that's been rubbed out is kept as "".
pub type TypedFigures = Map<Gauge, Map<Size, Text>>

// This has only what the mason put in. A starting figure stays out until it's edited, or its
// gauge is marked as reading the same.
pub data Entry { date: Text, temperature: Text = "", figures: TypedFigures = Map() }

pub Entry is Json

// A visit as it would be typed, for the mason to correct.
pub fn entry_for(visit: Visit, fitted: Map<Letter, Gauge>) -> Entry {
  var entry = Entry {
    date: "{visit.date}",
    temperature: visit.temperature.map(it => "{it}") else "",
  }

  for letter, figures in visit.readings {
    for channel, figure in figures { entry.set_figure(fitted[letter], channel, "{figure}") }
  }

  entry
}

// This is none until the field has been edited.
fn Entry.figure(self, gauge: Gauge, channel: Size) -> Text? { @figures.get(gauge)?.get(channel) }

pub fn Entry.set_figure(edit self, gauge: Gauge, channel: Size, typed: Str) {
  claim @figure(gauge, channel) == typed
  claim @date == old @date and @temperature == old @temperature
  claim every other: Gauge, place: Size {
    other == gauge and place == channel or @figure(other, place) == old @figure(other, place)
  }

  @figures.get_or_insert(gauge, Map())[channel] = typed
}

// What a field holds. Only `typed` counts toward a visit.
pub type Field = typed(Text) | starting(Figure) | blank

pub fn Entry.field(self, gauge: Gauge, channel: Size, starts: LastReadings) -> Field {
  // What was typed always shows. Any other field starts from the same figure of the same gauge.
  claim match result {
    :typed(typed) => @figure(gauge, channel) == typed
    :starting(figure) =>
      @figure(gauge, channel) is none and starts.get(gauge)?.figures.get(channel) == figure
    :blank => @figure(gauge, channel) is none and starts.get(gauge)?.figures.get(channel) is none
  }

  if @figure(gauge, channel) is some(typed) { return :typed(typed) }
  if starts.get(gauge)?.figures.get(channel) is some(figure) { :starting(figure) } else { :blank }
}

pub table Field.text(self) -> Text {
  :typed(typed)     => typed
  :starting(figure) => "{figure}"
  :blank            => ""
}

// Whether any of the gauge's fields still holds its starting figure.
pub fn Entry.has_starting_figure(self, gauge: Gauge, starts: LastReadings) -> Bool {
  starts.get(gauge) is some(last)
    and List.filled_by(last.figures.size, channel => @figure(gauge, channel)).has(none)
}

// The mason has read the gauge, and found its starting figures right. They now count as typed.
pub fn Entry.mark_as_same(edit self, gauge: Gauge, starts: LastReadings) {
  // Only this gauge's starting figures are taken in, and nothing that was typed is overwritten.
  claim @date == old @date and @temperature == old @temperature
  claim every other: Gauge, place: Size {
    if other == gauge and old @field(other, place, starts) is :starting(figure) {
      @figure(other, place) == "{figure}"
    } else {
      @figure(other, place) == old @figure(other, place)
    }
  }

  last = starts.get(gauge) else return
  for channel, figure in last.figures {
    invariant every other: Gauge, place: Size {
      if other == gauge and place < channel and old @figure(other, place) is none {
        @figure(other, place) == "{last.figures[place]}"
      } else {
        @figure(other, place) == old @figure(other, place)
      }
    }

    if @figure(gauge, channel) is none { @set_figure(gauge, channel, "{figure}") }
  }
}

// A field that's been rubbed out doesn't count.
pub fn Entry.has_more_than_a_date(self) -> Bool {
  @temperature != "" or @figures.any((_, own) => own.any((_, typed) => typed != ""))
}

// What's left of a waiting visit once a correction has turned `before` into `saved`. Whatever that
// added or changed mustn't wait here too, or it would be saved again as a later visit's reading.
pub fn Entry.left_by(self, before: Visit?, saved: Visit, letters: Map<Letter, Gauge>) -> Entry {
  // Nothing that was typed is lost. It stays, or has been saved for the same day and gauge.
  spec is_same_day = Date.parse(@date) == saved.date
  claim result.date == @date
  claim result.temperature == @temperature
    or is_same_day and saved.temperature is not none and @degrees() == saved.temperature
  claim every gauge: Gauge, channel: Size {
    result.figure(gauge, channel) == @figure(gauge, channel)
      or is_same_day and any letter, figures in saved.readings {
        letters.get(letter) == gauge and @reading(gauge) == figures
      }
  }

  // A reading that has just been saved is gone, and not rubbed out, so its fields start from it.
  claim every letter, figures in saved.readings {
    if is_same_day
        and before?.readings.get(letter) != figures
        and letters.get(letter) is some(gauge)
        and @reading(gauge) == figures {
      not result.figures.has(gauge)
    }
  }

  var rest = self
  if Date.parse(@date) != saved.date { return rest }
  for letter, figures in saved.readings {
    if before?.readings.get(letter) == figures { continue }
    gauge = letters[letter]
    if @reading(gauge) == figures { rest.figures.retain((other, _) => other != gauge) }
  }

  if saved.temperature is some(degrees)
      and before?.temperature != degrees
      and @degrees() == degrees {
    rest.temperature = ""
  }

  rest
}

// These two are none unless what's typed could be saved.
fn Entry.reading(self, gauge: Gauge) -> List<Figure>? {
  @typed_for(gauge).map(it => read_figure(it)) catch _ { none }
}

fn Entry.degrees(self) -> Celsius? {
  read_temperature(unicode.trim(@temperature)) catch _ { none }
}

// The gauges that were given figures and have since left the plan.
pub fn Entry.strays(self, plan: [Lettered]) -> List<Gauge> {
  @figures.keys().filter(gauge => not plan.any(row => row.gauge == gauge) and not @is_blank(gauge))
}

fn Entry.is_blank(self, gauge: Gauge) -> Bool { @typed_for(gauge).all(it => it.is_empty()) }

fn Entry.typed_for(self, gauge: Gauge) -> List<Text> {
  List.filled_by(
    gauge.channels().size,
    channel => Text(unicode.trim(@figure(gauge, channel) else "")),
  )
}

pub type Refusal =
  | no_date
  | short_year
  | future_date
  | bad_temperature
  | bad_figure(Letter, Flaw)
  | half_filled(Letter)
  | off_the_plan(Gauge)
  | no_figures

pub type Flaw = not_a_number | too_precise | too_large

pub fn Entry.visit(self, plan: [Lettered], today: Date) -> Visit {
  claim if succeeds { result.date <= today and not result.readings.is_empty() }

  // The date is the one that was typed, and no century is guessed for a short year.
  claim if succeeds {
    Date.parse(@date) == result.date and result.date.year >= 1900
  }

  // A gauge that was left blank gets no reading, and above all not one of zero.
  claim if succeeds {
    every letter, _ in result.readings {
      any row in plan { row.letter == letter and not @is_blank(row.gauge) }
    }
  }

  // Every figure of a reading was typed or marked as the same, so none comes from a field that was
  // left alone.
  claim if succeeds {
    every letter, _ in result.readings {
      any row in plan {
        row.letter == letter and every channel in 0..row.gauge.channels().size {
          @figure(row.gauge, channel) is not none
        }
      }
    }
  }

  // No gauge's figures are quietly left out.
  claim if succeeds {
    @strays(plan).is_empty()
      and every row in plan { @is_blank(row.gauge) or result.readings.has(row.letter) }
  }

  date = Date.parse(@date) else fail Refusal.no_date
  if date.year < 1900 { fail Refusal.short_year }
  if date > today { fail Refusal.future_date }
  temperature = read_temperature(unicode.trim(@temperature))

  var readings = Map<Letter, List<Figure>>()
  for row in plan {
    if @is_blank(row.gauge) { continue }
    typed = @typed_for(row.gauge)
    if typed.any(it => it.is_empty()) { fail Refusal.half_filled(row.letter) }
    readings[row.letter] = typed.map(it => read_figure(it)) catch flaw {
      fail Refusal.bad_figure(row.letter, flaw)
    }
  }

  if @strays(plan).first() is some(gauge) { fail Refusal.off_the_plan(gauge) }
  if readings.is_empty() { fail Refusal.no_figures }
  Visit { date, temperature, readings }
}

fn read_temperature(typed: Str) -> Celsius? {
  if typed.is_empty() { return none }
  degrees = typed.replace("−", "-").to_float() else fail Refusal.bad_temperature
  Celsius.of(degrees + 0.0) else fail Refusal.bad_temperature
}

// Decimals are counted as they're written, since some would write 5200 as "5.200".
fn read_figure(typed: Str) -> Figure {
  number = plain_number(typed) else fail Flaw.not_a_number
  if (number.cut('.').1 else "").size > 2 { fail Flaw.too_precise }
  Figure.of(Millimetres.read(number) else fail Flaw.too_large) else fail Flaw.too_large
}

// Digits, perhaps with a sign and a point. A printer's minus becomes a hyphen.
fn plain_number(typed: Str) -> Text? {
  number = typed.replace("−", "-")
  (whole, decimals) = (number.strip_prefix("-") else number.strip_prefix("+") else number).cut('.')
  digits = "{whole}{decimals else ""}"
  if digits.is_empty() or not digits.bytes.all(it => it.is_digit()) { none } else { number }
}
