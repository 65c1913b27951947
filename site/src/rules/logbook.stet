// The visits at which gauges were read, and the gauge that each letter stands for.
import json { Json }
import time { Date }
import ./gauge { Gauge }

pub type Millimetres = Decimal(2)
pub type Figure = Millimetres where -100_000 < it < 100_000
pub type Celsius = F64 where -40.0 <= it <= 60.0

// A gauge's letter, with 0 for A.
pub type Letter = Size

// A reading has a figure for each of its gauge's channels. A gauge that wasn't read has no entry.
pub data Visit { date: Date, temperature: Celsius? = none, readings: Map<Letter, List<Figure>> }

pub fn Visit.figure(self, letter: Letter, channel: Size) -> Figure? {
  // A gauge that wasn't read has no figure, and above all not the one that it had before.
  claim match @readings.get(letter) {
    some(figures) => result == figures.get(channel)
    none => result is none
  }

  @readings.get(letter)?.get(channel)
}

pub type Logbook {
  pub readonly visits: List<Visit> = [],
  pub readonly fitted: Map<Letter, Gauge> = Map(),
}
  // Visits are in date order, and no two share a date.
  claim every later in 1..@visits.size { @visits[later - 1].date < @visits[later].date }
  // Every reading is a whole one, of a gauge that's fitted.
  claim every visit in @visits {
    every letter, figures in visit.readings {
      @fitted.get(letter) is some(gauge) and figures.size == gauge.channels().size
    }
  }
  // Only a gauge with a reading is fitted.
  // allow(slow-guard): each gauge is fixed by hand, so a bay has dozens at most.
  claim every letter, _ in @fitted {
    any visit in @visits { visit.readings.has(letter) }
  }
  // A gauge has just one letter.
  // allow(slow-guard): as above.
  claim every letter, gauge in @fitted {
    every other, its_gauge in @fitted { letter == other or gauge != its_gauge }
  }
  // No change moves a gauge to another letter, or a letter to another gauge.
  claim every method { agree(old @fitted, @fitted) }

pub Logbook is Json

// No letter stands for different gauges in the two, and no gauge has different letters.
spec fn agree(was: Map<Letter, Gauge>, now: Map<Letter, Gauge>) -> Bool {
  every letter, gauge in was {
    every other, its_gauge in now { (letter == other) == (gauge == its_gauge) }
  }
}

pub fn Logbook.new() -> Logbook { Logbook {} }

pub fn Logbook.visit_on(self, date: Date) -> Visit? { @visits.first_where(it => it.date == date) }

pub fn Logbook.is_fitted(self, gauge: Gauge) -> Bool { @fitted.any((_, it) => it == gauge) }

// `plan_changed` takes another tab, which has fitted a gauge since this one drew its plan.
pub type Clash = date_taken | plan_changed

// Adds a visit, or corrects the one that's dated `replacing`. `plan` has the letters that it used.
pub fn Logbook.save(edit self, visit: Visit, plan: Map<Letter, Gauge>, replacing: Date? = none) {
  // A short year would put the newest visit first. This isn't a claim on the type, since a logbook
  // that already has such a visit must still open.
  proved require visit.date.year >= 1900
  claim if fails { identical(self, old self) }

  // Each new reading belongs to the gauge that the mason saw under its letter.
  claim if succeeds {
    (any kept in @visits { identical(kept, visit) })
      and every letter, _ in visit.readings { @fitted.get(letter) == plan.get(letter) }
  }

  // Every other visit stays as it was, and none is made up.
  claim every earlier in old @visits {
    earlier.date == replacing or any kept in @visits { identical(kept, earlier) }
  }

  claim if succeeds {
    every kept in @visits {
      identical(kept, visit)
        or kept.date != replacing and any earlier in old @visits { identical(kept, earlier) }
    }
  }

  others = without(@visits, replacing)
  if others.any(it => it.date == visit.date) { fail Clash.date_taken }
  fitted = with_gauges_of(visit, plan, @fitted)
  visits = with_visit(others, visit)
  self = Logbook { fitted: still_read(fitted, visits), visits }
}

pub fn Logbook.delete(edit self, date: Date) {
  claim identical(@visits, (old @visits).filter(it => it.date != date))

  visits = without(@visits, date)
  self = Logbook { fitted: still_read(@fitted, visits), visits }
}

pub spec fn is_in_order(visits: [Visit]) -> Bool {
  every later in 0..visits.size {
    every earlier in 0..later { visits[earlier].date < visits[later].date }
  }
}

fn without(visits: [Visit], date: Date?) -> List<Visit> {
  proved require every later in 1..visits.size { visits[later - 1].date < visits[later].date }
  claim identical(result, visits.filter(it => it.date != date))
  claim is_in_order(result)

  prove is_in_order(visits)
  visits.filter(it => it.date != date)
}

fn with_visit(take visits: List<Visit>, visit: Visit) -> List<Visit> {
  proved require is_in_order(visits) and every other in visits { other.date != visit.date }
  claim is_in_order(result)
  claim any kept in result { identical(kept, visit) }
  claim every other in old visits {
    any kept in result { identical(kept, other) }
  }

  claim every kept in result {
    identical(kept, visit) or any other in old visits { identical(kept, other) }
  }

  visits.insert(visits.find_where(it => it.date > visit.date) else visits.size, visit)
  visits
}

// Fits each gauge that this visit is the first to read.
fn with_gauges_of(
  visit: Visit,
  plan: Map<Letter, Gauge>,
  before: Map<Letter, Gauge>,
) -> Map<Letter, Gauge> {
  proved require agree(before, before)
  claim if succeeds {
    agree(result, result)
      and (every letter, gauge in before { result.get(letter) == gauge })
      and every letter, figures in visit.readings {
        result.get(letter) is some(gauge)
          and plan.get(letter) == gauge
          and figures.size == gauge.channels().size
      }
  }

  var fitted = before
  for letter, figures in visit.readings {
    gauge = plan.get(letter) else fail Clash.plan_changed
    is_mistaken = fitted.any((other, its_gauge) => (letter == other) != (gauge == its_gauge))
    if is_mistaken or figures.size != gauge.channels().size { fail Clash.plan_changed }
    fitted[letter] = gauge
  }

  fitted
}

fn still_read(fitted: Map<Letter, Gauge>, visits: [Visit]) -> Map<Letter, Gauge> {
  claim every letter, gauge in result {
    fitted.get(letter) == gauge and any visit in visits { visit.readings.has(letter) }
  }

  claim every visit in visits {
    every letter, _ in visit.readings { result.get(letter) == fitted.get(letter) }
  }

  fitted.filter((letter, _) => visits.any(visit => visit.readings.has(letter)))
}
