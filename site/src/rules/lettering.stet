// Gives each gauge on the plan its letter.
import ./gauge { Gauge }
import ./logbook { Letter, Logbook }

pub data Lettered { key letter: Letter, gauge: Gauge }

// The fitted gauges and those that are called for, by letter.
pub fn lettered(called_for: [Gauge], book: Logbook) -> List<Lettered> {
  // A fitted gauge keeps its letter, whatever the survey now calls for.
  claim every letter, gauge in book.fitted { result.has(Lettered { letter, gauge }) }
  claim every gauge in called_for {
    any row in result { row.gauge == gauge }
  }

  // Any other is called for, isn't fitted under another letter, and doesn't take a fitted one's.
  claim every row in result {
    book.fitted.get(row.letter) == row.gauge
      or not book.fitted.has(row.letter)
        and called_for.has(row.gauge)
        and not book.is_fitted(row.gauge)
  }

  // They're listed by letter, and no two share one.
  claim every later in 1..result.size { result[later - 1].letter < result[later].letter }

  var rows = book.fitted.map((letter, gauge) => Lettered { letter, gauge })
  var letter: Letter = 0
  for gauge in called_for {
    invariant every row in rows { book.fitted.has(row.letter) or row.letter < letter }
    invariant every later in 0..rows.size {
      every earlier in 0..later { rows[earlier].letter != rows[later].letter }
    }

    if book.is_fitted(gauge) { continue }
    while book.fitted.has(letter) { letter += 1 }
    rows.push(Lettered { letter, gauge })
    letter += 1
  }

  rows.sorted_by(row => row.letter)
}
