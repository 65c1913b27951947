// How each figure has gone since its first reading.
import time { Date }
import ./gauge { Gauge }
import ./logbook { Figure, Letter, Logbook, Millimetres }
import ./movement { Movement }

pub data DatedFigure { key date: Date, figure: Figure }

// One figure's readings, in date order.
pub fn series(book: Logbook, letter: Letter, channel: Size) -> List<DatedFigure> {
  // There's one for each visit that read the gauge, and for no visit that didn't.
  claim every visit in book.visits {
    if visit.figure(letter, channel) is some(figure) {
      result.has(DatedFigure { date: visit.date, figure })
    }
  }

  claim every dated in result {
    any visit in book.visits {
      visit.date == dated.date and visit.figure(letter, channel) == dated.figure
    }
  }

  claim every later in 1..result.size { result[later - 1].date < result[later].date }

  book.visits.filter_map(visit => visit.figure(letter, channel)
    .map(figure => DatedFigure { date: visit.date, figure }))
}

// It takes two readings to know of any change, even of none.
pub fn change(figures: [DatedFigure]) -> Millimetres? {
  claim (result is none) == (figures.size < 2)

  if figures.size < 2 { none } else { figures[figures.size - 1].figure - figures[0].figure }
}

pub data Confirmation { letter: Letter, movement: Movement }

const enough_to_confirm: Millimetres = 2

spec fn has_grown_enough(figures: [DatedFigure]) -> Bool {
  figures.first() is some(first)
    and figures.last() is some(latest)
    and latest.figure.units >= first.figure.units + 200
}

// The piers' gauges that confirm their movements, by letter.
pub fn confirmations(book: Logbook) -> List<Confirmation> {
  claim every letter, gauge in book.fitted {
    if gauge is :pier(movement) and has_grown_enough(series(book, letter, 0)) {
      result.has(Confirmation { letter, movement })
    }
  }

  claim every it in result {
    book.fitted.get(it.letter) == Gauge.pier(it.movement)
      and has_grown_enough(series(book, it.letter, 0))
  }

  var found = List<Confirmation>()
  for letter, gauge in book.fitted {
    if gauge is :pier(movement)
        and change(series(book, letter, 0)) is some(growth)
        and growth >= enough_to_confirm {
      found.push(Confirmation { letter, movement })
    }
  }

  found.sorted_by(it => it.letter)
}

// Any pier's gauge that confirms its movement shows this, even one that's no longer called for.
pub fn is_pier_moving(confirmed: [Confirmation]) -> Bool {
  claim result == (confirmed.size > 0)

  not confirmed.is_empty()
}
