// How each figure has gone since its first reading.
import time { Date }
import ./logbook { Figure, Letter, Logbook, Millimetres }
import ./movement { Movement }

pub data Point { key date: Date, figure: Figure }

// One figure's readings, in date order.
pub fn series(book: Logbook, letter: Letter, channel: Size) -> List<Point> {
  // There's a point for each visit that read the gauge, and for no visit that didn't.
  claim every visit in book.visits {
    if visit.figure(letter, channel) is some(figure) {
      result.has(Point { date: visit.date, figure })
    }
  }

  claim every point in result {
    any visit in book.visits {
      visit.date == point.date and visit.figure(letter, channel) == point.figure
    }
  }

  book.visits.filter_map(visit => visit.figure(letter, channel)
    .map(figure => Point { date: visit.date, figure }))
}

// It takes two readings to know of any change, even of none.
pub fn change(points: [Point]) -> Millimetres? {
  claim (result is none) == (points.size < 2)

  if points.size < 2 { none } else { points[points.size - 1].figure - points[0].figure }
}

pub data Confirmation { letter: Letter, movement: Movement }

const enough_to_confirm: Millimetres = 2

// The piers' gauges that confirm their movements, by letter.
pub fn confirmations(book: Logbook) -> List<Confirmation> {
  var found = List<Confirmation>()
  for letter, gauge in book.fitted {
    if gauge is :pier(movement)
        and change(series(book, letter, 0)) is some(growth)
        and growth >= enough_to_confirm {
      found.push(Confirmation { letter, movement })
    }
  }

  found.sorted_by(it => it.letter)
}
