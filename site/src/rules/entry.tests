import ./gauge { Mount }
import ./samples { day }

const tell_tale = Gauge.across(:wall, Mount { spot: :each_end, reads_slide: true })
const plan = [Lettered { letter: 0, gauge: tell_tale }, Lettered { letter: 3, gauge: :span }]

fn with_span(typed: Str) -> Entry {
  var entry = Entry { date: "2026-10-20" }
  entry.set_figure(:span, 0, typed)
  entry
}

fn read(entry: Entry) -> Visit { entry.visit(plan, day("10-20")) }

test read_figure {
  "0"         => 0
  "+.5"       => 0.5
  "−1.2"      => -1.2
  "99999.99"  => 99_999.99
  "-99999.99" => -99_999.99
}

test "a bad figure is refused for what's wrong with it" {
  for typed in ["abc", "-", ".", "1e2", "1,5", "1.2.3", "1 2", "--1", "-+1", "NaN", "2mm"] {
    expect read(with_span(typed)) fails Refusal.bad_figure(3, :not_a_number)
  }

  for typed in ["1.234", "5.200"] {
    expect read(with_span(typed)) fails Refusal.bad_figure(3, :too_precise)
  }

  for typed in ["100000", "-100000.00", "9".repeat(40)] {
    expect read(with_span(typed)) fails Refusal.bad_figure(3, :too_large)
  }
}

test "any figure reads back as it's written" (figure: Figure) {
  expect read(with_span(" {figure} ")).readings == Map.of_pairs([(3, [figure])])
}

test "a temperature may be left out, and otherwise runs from -40 to 60" {
  expect read(with_span("1")).temperature is none
  for (typed, degrees) in [
    ("-40", -40.0), ("60", 60.0), ("12.125", 12.125), ("−.5", -0.5), (".5", 0.5), ("1e-9", 1e-9),
  ] {
    expect read(Entry { ..with_span("1"), temperature: typed }).temperature == degrees
  }

  for typed in ["-40.1", "60.01", "warm", "NaN", "9".repeat(400)] {
    expect read(Entry { ..with_span("1"), temperature: typed }) fails Refusal.bad_temperature
  }
}

test "a two-way tell-tale at each end takes all four of its figures or none" {
  var entry = with_span("5200")
  for channel in 0..4 {
    if channel > 0 { expect read(entry) fails Refusal.half_filled(0) }
    entry.set_figure(tell_tale, channel, "{channel}")
  }

  expect read(entry).readings.get(0) == [0, 1, 2, 3]
}

test "a visit needs a figure, and a date that has come" {
  expect read(Entry { ..with_span(" "), temperature: "12" }) fails Refusal.no_figures
  expect read(Entry { ..with_span("1"), date: "" }) fails Refusal.no_date
  expect read(Entry { ..with_span("1"), date: "2026-10-21" }) fails Refusal.future_date
}

test "a figure for a gauge that has left the plan is neither dropped nor given to another" {
  var entry = with_span("5200")
  entry.set_figure(:pier(:left_sank), 0, "1")
  expect read(entry) fails Refusal.off_the_plan(:pier(:left_sank))
  entry.set_figure(:pier(:left_sank), 0, "")
  expect read(entry) == read(with_span("5200"))
}

test "a visit that's opened for correcting reads back the same" (
  temperature: Celsius?,
  figures: [Figure; 4],
) {
  visit = Visit { date: day("10-01"), temperature, readings: Map.of_pairs([(0, figures.list())]) }
  expect read(entry_for(visit, Map.of(plan, row => (row.letter, row.gauge)))) == visit
}

test "a date is accepted just when it runs from 1900 to today" (date: Date) {
  for year in [date.year, date.year % 100, 1850 + date.year % 200] {
    typed = Date.of(year, date.month, date.day) else continue
    saved: Date? = read(Entry { ..with_span("1"), date: "{typed}" }).date catch _ { none }
    expect saved == if "1900-01-01" <= "{typed}" <= "2026-10-20" { typed } else { none }
  }
}
