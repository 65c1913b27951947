// What each gauge read the last time, for a new visit to start from.
import time { Date }
import ./gauge { Gauge }
import ./logbook { Figure, Logbook }

pub data LastReading { date: Date, figures: List<Figure> }

// These go by their gauge, as typed figures do. One that has no earlier reading isn't here.
pub type LastReadings = Map<Gauge, LastReading>

pub fn last_readings(book: Logbook, before: Date) -> LastReadings {
  // Each is a whole reading of that very gauge, from a visit before the date.
  claim every gauge, last in result {
    last.date < before
      and last.figures.size == gauge.channels().size
      and any letter, fitted in book.fitted {
        fitted == gauge and any visit in book.visits {
          visit.date == last.date and visit.readings.get(letter) == last.figures
        }
      }
  }

  // Any gauge that was read before the date has one, and was read no later.
  claim every letter, gauge in book.fitted {
    every visit in book.visits {
      if visit.date < before and visit.readings.has(letter) {
        result.get(gauge) is some(last) and last.date >= visit.date
      }
    }
  }

  var found = LastReadings()
  for letter, gauge in book.fitted {
    visit = book.visits.last_where(it => it.date < before and it.readings.has(letter)) else continue
    found[gauge] = LastReading { date: visit.date, figures: visit.readings[letter] }
  }

  found
}
