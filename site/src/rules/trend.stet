// How each figure has gone since its first reading.
import time { Date }
import ./gauge { Gauge }
import ./logbook { Figure, Letter, Logbook, Millimetres }
import ./movement { Movement }

pub data Point { key date: Date, figure: Figure }

// One figure's readings, in date order.
pub fn series(book: Logbook, letter: Letter, channel: Size) -> List<Point> {
  // There's a point for each visit that read the gauge, and for no visit that didn't.
  claim every visit in book.visits {
    if visit.figure(letter, channel) is some(figure) {
      result.has(Point { date: visit.date, figure })
    }
  }

  claim every point in result {
    any visit in book.visits {
      visit.date == point.date and visit.figure(letter, channel) == point.figure
    }
  }

  claim every later in 1..result.size { result[later - 1].date < result[later].date }

  book.visits.filter_map(visit => visit.figure(letter, channel)
    .map(figure => Point { date: visit.date, figure }))
}

// It takes two readings to know of any change, even of none.
pub fn change(points: [Point]) -> Millimetres? {
  claim (result is none) == (points.size < 2)

  if points.size < 2 { none } else { points[points.size - 1].figure - points[0].figure }
}

pub data Confirmation { letter: Letter, movement: Movement }

const enough_to_confirm: Millimetres = 2

spec fn has_grown_enough(points: [Point]) -> Bool {
  points.first() is some(first)
    and points.last() is some(latest)
    and latest.figure.units >= first.figure.units + 200
}

// The piers' gauges that confirm their movements, by letter.
pub fn confirmations(book: Logbook) -> List<Confirmation> {
  claim every letter, gauge in book.fitted {
    if gauge is :pier(movement) and has_grown_enough(series(book, letter, 0)) {
      result.has(Confirmation { letter, movement })
    }
  }

  claim every it in result {
    book.fitted.get(it.letter) == Gauge.pier(it.movement)
      and has_grown_enough(series(book, it.letter, 0))
  }

  var found = List<Confirmation>()
  for letter, gauge in book.fitted {
    if gauge is :pier(movement)
        and change(series(book, letter, 0)) is some(growth)
        and growth >= enough_to_confirm {
      found.push(Confirmation { letter, movement })
    }
  }

  found.sorted_by(it => it.letter)
}
