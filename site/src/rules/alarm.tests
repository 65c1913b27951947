import random
import ./logbook { Figure }
import ./samples { day, nearly_sunk, tied_bay, visited }

fn alarm(letter: Letter, size: Millimetres, from: Str, to: Str) -> Alarm {
  Alarm { letter, move: Move { size, from: day(from), to: day(to) } }
}

fn raised_by(visits: [Str]) -> List<Alarm> { alarms(visited(tied_bay(), visits).logbook) }

test "a jump of 1 mm either way raises the alarm, even across a visit that left the gauge out" {
  expect raised_by([]) == [] and raised_by(["10-01 H=5200"]) == []
  expect raised_by(["10-01 A=2.00", "10-15 A=2.99", "10-29 A=2.00"]) == []
  expect raised_by(["10-01 B=0.15", "10-15 A=7", "10-20 B=-0.85"])
    == [alarm(1, 1, "10-01", "10-20")]
}

test "a drift of 3 mm raises it, and a smaller one doesn't outrank a jump" {
  creep = ["10-01 A=0", "10-02 A=0.9", "10-03 A=1.8", "10-04 A=2.7"]
  expect raised_by(creep + ["10-05 A=2.99"]) == []
  expect raised_by(creep + ["10-05 A=3", "10-06 A=2.5"]) == [alarm(0, 3, "10-01", "10-05")]
  expect raised_by(creep + ["10-05 A=1.6"]) == [alarm(0, 1.1, "10-04", "10-05")]
}

test "of equal moves the latest is given, by its end and then by its start" {
  expect raised_by(["10-01 A=0", "10-02 A=1", "10-03 A=0"]) == [alarm(0, 1, "10-02", "10-03")]
  expect raised_by(["10-01 A=0", "10-02 A=0", "10-03 A=3"]) == [alarm(0, 3, "10-02", "10-03")]
}

test "each of a gauge's figures is watched by itself, and the largest figures don't overflow" {
  survey =
    visited(nearly_sunk(), ["10-01 F=99999.99", "10-02 A=0/0 F=-99999.99", "10-15 A=0.40/-1.20"])
  expect alarms(survey.logbook)
    == [alarm(0, 1.2, "10-02", "10-15"), alarm(5, 199_999.98, "10-01", "10-02")]
}

// A plain model, from the ticket's words. A figure is a count of hundredths.
data Noted { day: Int, letter: Letter, channel: Int, figure: Int }

fn date_of(number: Int) -> Date { day("01-01").plus_days(number) else panic("it's near") }

fn modelled(notes: [Noted], letter: Letter) -> Alarm? {
  var worst: (Int, Int, Int)? = none
  for note in notes.filter(it => it.letter == letter) {
    earlier =
      notes.filter(it => it.letter == letter and it.channel == note.channel and it.day < note.day)
    for (other, limit) in [
      (earlier.max_by(it => it.day), 100),
      (earlier.min_by(it => it.day), 300),
    ] {
      from = other else continue
      move = ((note.figure - from.figure).abs(), note.day, from.day)
      if move.0 >= limit { worst = max(worst else move, move) }
    }
  }

  (size, to, from) = try worst
  Alarm {
    letter,
    move: Move { size: Millimetres.units(size), from: date_of(from), to: date_of(to) },
  }
}

test "through any run of visits, corrections and deletions, the alarms are a plain model's" (
  seed: u32,
) {
  plan = Map.of_pairs<Letter, Gauge>([(2, :span), (0, :noted("In the capital", twin: 0))])
  var rng = random.new(seed), book = Logbook(), notes = List<Noted>()
  for _ in 0..20 {
    number = rng.below(10)
    notes.retain(it => it.day != number)
    var readings = Map<Letter, List<Figure>>()
    for letter, gauge in plan {
      if rng.chance(0.3) { continue }
      for channel in 0..gauge.channels().size {
        figure = 50 * number + [0, 0, 0, 0, 1, 50, -50][rng.below(7)]
        notes.push(Noted { day: number, letter, channel, figure })
        readings.get_or_insert(letter, []).push(Millimetres.units(figure))
      }
    }

    date = date_of(number)
    if readings.is_empty() {
      book.delete(date)
    } else {
      book.save(Visit { date, readings }, plan, replacing: date)
    }

    expect alarms(book) == [0, 2].filter_map(letter => modelled(notes, letter))
  }
}
