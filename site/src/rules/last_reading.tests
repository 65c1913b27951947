import ./gauge { Mount }
import ./samples { day, nearly_sunk, tied_bay, visited }

const studs_a = Gauge.across(:left_upper_haunch, Mount { spot: :top, reads_slide: false })
const studs_b = Gauge.across(:left_of_keystone, Mount { spot: :bottom, reads_slide: false })

fn read_on(date: Str, figures: List<Figure>) -> LastReading {
  LastReading { date: day(date), figures }
}

test "each gauge goes by the latest visit that read it, and not one of that day or later" {
  book = visited(tied_bay(), ["10-15 A=2.40", "10-01 A=2.00 B=0.15"]).logbook
  first = Map.of_pairs([(studs_a, read_on("10-01", [2.00])), (studs_b, read_on("10-01", [0.15]))])
  for date in ["09-20", "10-01"] { expect last_readings(book, day(date)).is_empty() }
  for date in ["10-02", "10-15"] { expect last_readings(book, day(date)) == first }
  expect last_readings(book, day("10-16"))
    == Map.of_pairs([(studs_a, read_on("10-15", [2.40])), (studs_b, read_on("10-01", [0.15]))])
}

test "a gauge with several figures has them all, in their order" {
  book = visited(nearly_sunk(), ["10-01 A=0.40/-1.20"]).logbook
  expect last_readings(book, day("10-15")).values() == [read_on("10-01", [0.40, -1.20])]
}

expect last_readings(Logbook(), day("10-15")).is_empty()
