// What each gauge read the last time, for a new visit to start from.
import time { Date }
import ./gauge { Gauge }
import ./logbook { Figure, Letter, Logbook }

pub data LastReading { date: Date, figures: List<Figure> }

// These go by their gauge, as typed figures do. One that has no earlier reading isn't here.
pub type LastReadings = Map<Gauge, LastReading>

pub fn last_readings(book: Logbook, before: Date) -> LastReadings {
  // Each fitted gauge has the last reading under its own letter, and no other gauge has any.
  claim every letter, gauge in book.fitted {
    result.get(gauge) == last_reading(book, letter, before)
  }

  claim every gauge, _ in result { book.is_fitted(gauge) }

  var found = LastReadings()
  for letter, gauge in book.fitted {
    invariant every done, its_gauge in book.fitted {
      found.get(its_gauge) == if _rest.has(done) { none } else { last_reading(book, done, before) }
    }

    if last_reading(book, letter, before) is some(last) { found[gauge] = last }
  }

  found
}

fn last_reading(book: Logbook, letter: Letter, before: Date) -> LastReading? {
  // It's the whole of a real reading, from a visit before the date.
  claim if result is some(last) {
    last.date < before and any visit in book.visits {
      visit.date == last.date and visit.readings.get(letter) == last.figures
    }
  }

  // There's one if any such visit read the gauge, and none of them is later.
  claim every visit in book.visits {
    if visit.date < before and visit.readings.has(letter) {
      result is some(last) and last.date >= visit.date
    }
  }

  visit = try book.visits.last_where(it => it.date < before and it.readings.has(letter))
  LastReading { date: visit.date, figures: visit.readings[letter] }
}
