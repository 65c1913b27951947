// Finds the moves that call for an engineer today.
import time { Date }
import ./logbook { Letter, Logbook, Millimetres, Visit }

// How far a figure moved, either way, between two dates.
pub data Move { size: Millimetres, from: Date, to: Date }

pub data Alarm { letter: Letter, move: Move }

const jump: Millimetres = 1
const drift: Millimetres = 3

// Each gauge that has raised the alarm, by letter, with its largest such move.
pub fn alarms(book: Logbook) -> List<Alarm> {
  var found = List<Alarm>()
  for letter, gauge in book.fitted {
    if largest_move(book.visits, letter, gauge.channels().size) is some(move) {
      found.push(Alarm { letter, move })
    }
  }

  found.sorted_by(it => it.letter)
}

fn largest_move(visits: [Visit], letter: Letter, channels: Size) -> Move? {
  var moves = List<Move>()
  for channel in 0..channels { moves.append(alarming_moves(visits, letter, channel)) }
  moves.max_by(it => (it.size, it.to, it.from))
}

// A visit that left the gauge out is passed over, so a move is measured across it.
fn alarming_moves(visits: [Visit], letter: Letter, channel: Size) -> List<Move> {
  var moves = List<Move>(), first_and_previous: (Size, Size)? = none
  for at, visit in visits {
    if visit.figure(letter, channel) is none { continue }
    (first, previous) = first_and_previous else (at, at)
    since_previous = move_between(visits[previous], visit, letter, channel)
    since_first = move_between(visits[first], visit, letter, channel)
    if since_previous.size >= jump { moves.push(since_previous) }
    if since_first.size >= drift { moves.push(since_first) }
    first_and_previous = (first, at)
  }

  moves
}

fn move_between(from: Visit, to: Visit, letter: Letter, channel: Size) -> Move {
  (some(before), some(after)) =
    (from.figure(letter, channel), to.figure(letter, channel)) else panic("both visits read it")
  Move { size: (after - before).abs(), from: from.date, to: to.date }
}
