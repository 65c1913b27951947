import json
import ./samples { day }
import ./survey { Survey }

const gauges = Map.of_pairs<Letter, Gauge>([
  (0, :pier(:left_sank)),
  (1, :noted("In the capital", twin: 0)),
  (2, :span),
])

fn visit(date: Str, readings: List<(Letter, List<Figure>)>) -> Visit {
  Visit { date: day(date), readings: Map.of_pairs(readings) }
}

fn dates(book: Logbook) -> List<Text> { book.visits.map(it => "{it.date}") }

fn sample_book() -> Logbook {
  var book = Logbook()
  book.save(visit("10-15", [(2, [5199.25])]), gauges)
  book.save(visit("10-01", [(1, [0.4, -1.2]), (2, [5200])]), gauges)
  book
}

test "visits are kept in date order, and fit the gauges that they read" {
  book = sample_book()
  expect dates(book) == ["2026-10-01", "2026-10-15"]
  expect book.fitted == gauges.filter((letter, _) => letter != 0)
}

test "a correction may keep its date or move it, but not onto another visit's" {
  var book = sample_book()
  expect book.save(visit("10-01", [(0, [1])]), gauges) fails Clash.date_taken
  expect book.save(
    visit("10-01", [(0, [1])]),
    gauges,
    replacing: day("10-15"),
  ) fails Clash.date_taken
  expect book == sample_book()

  book.save(visit("10-15", [(0, [1])]), gauges, replacing: day("10-15"))
  book.save(visit("09-30", [(0, [2])]), gauges, replacing: day("10-15"))
  expect dates(book) == ["2026-09-30", "2026-10-01"]
}

test "a gauge is no longer fitted once its last reading is corrected away or deleted" {
  var book = sample_book()
  book.save(visit("10-01", [(2, [5200])]), gauges, replacing: day("10-01"))
  expect book.fitted.keys() == [2]
  book.delete(day("10-01"))
  expect book.fitted.keys() == [2]
  book.delete(day("10-15"))
  expect book == Logbook()
}

test "a visit that was lettered from an older plan is refused" {
  var book = sample_book()
  stale = Map.of_pairs<Letter, Gauge>([(0, :span), (2, :pier(:left_sank))])
  expect book.save(visit("10-20", [(0, [1])]), stale) fails Clash.plan_changed
  expect book.save(visit("10-20", [(2, [1])]), stale) fails Clash.plan_changed
  expect book == sample_book()
}

test "visits are saved with the survey, and one that was saved before them has none" {
  survey = Survey { logbook: sample_book() }
  expect json.try_decode<Survey>(json.encode(survey)) == survey
  expect json.try_decode<Survey>(
    `{"answers":[["wall","closed"]],"other_cracks":[],"name":"Bay 3"}`
  )?.logbook == Logbook()
}

test "a saved logbook is unreadable if it has half a reading, or visits out of order" {
  saved = json.encode(sample_book())
  expect json.try_decode<Logbook>(saved.replace("0.40,", "")) is none
  expect json.try_decode<Logbook>(saved.replace("10-15", "09-15")) is none
  expect json.try_decode<Logbook>(saved.replace("10-15", "11-15")) is not none
}
