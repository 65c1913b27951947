// Finds the moves that call for an engineer today.
import time { Date }
import ./gauge { Gauge }
import ./logbook { Letter, Logbook, Millimetres, Visit }

// How far a figure moved, either way, between two dates.
pub data Move { size: Millimetres, from: Date, to: Date }

pub data Alarm { letter: Letter, move: Move }

const jump: Millimetres = 1
const drift: Millimetres = 3

// The rule as README.md gives it, for one figure at the visits `from` and `to`.
pub spec fn is_alarming(
  visits: [Visit],
  letter: Letter,
  channel: Size,
  from: Int,
  to: Int,
) -> Bool {
  0 <= from < to < visits.size
    and hundredths_moved(visits[from], visits[to], letter, channel) is some(moved)
    and (moved >= 100 and is_unread(visits, letter, channel, from + 1, to)
      or moved >= 300 and is_unread(visits, letter, channel, 0, from))
}

spec fn hundredths_moved(from: Visit, to: Visit, letter: Letter, channel: Size) -> Int? {
  ((try to.figure(letter, channel)).units - (try from.figure(letter, channel)).units).abs()
}

spec fn is_unread(visits: [Visit], letter: Letter, channel: Size, from: Int, to: Int) -> Bool {
  every at in from..to { visits[at].figure(letter, channel) is none }
}

spec fn describes(move: Move, from: Visit, to: Visit, letter: Letter, channel: Size) -> Bool {
  move.from == from.date
    and move.to == to.date
    and hundredths_moved(from, to, letter, channel) == move.size.units
}

// Whether this figure really made the move, and the rule calls that alarming.
spec fn was_made(move: Move, visits: [Visit], letter: Letter, channel: Size) -> Bool {
  any to in 0..visits.size {
    any from in 0..to {
      is_alarming(visits, letter, channel, from, to)
        and describes(move, visits[from], visits[to], letter, channel)
    }
  }
}

// Whether none of this figure's alarming moves is over `most`. With 0, that means it has none.
spec fn none_exceeds(most: Millimetres, visits: [Visit], letter: Letter, channel: Size) -> Bool {
  every to in 0..visits.size {
    every from in 0..to {
      if is_alarming(visits, letter, channel, from, to) {
        hundredths_moved(visits[from], visits[to], letter, channel) is some(moved)
          and moved <= most.units
      }
    }
  }
}

// Whether this is the gauge's largest alarming move, or is none and the gauge has made none.
spec fn is_largest(move: Move?, visits: [Visit], letter: Letter, gauge: Gauge) -> Bool {
  channels = gauge.channels().size
  (every channel in 0..channels { none_exceeds(move?.size else 0, visits, letter, channel) })
    and if move is some(made) {
      any channel in 0..channels { was_made(made, visits, letter, channel) }
    }
}

// Each gauge that has raised the alarm, by letter, with its largest such move.
pub fn alarms(book: Logbook) -> List<Alarm> {
  // No jump or drift is missed, whatever was read after it.
  claim every letter, gauge in book.fitted {
    is_largest(none, book.visits, letter, gauge) or any alarm in result { alarm.letter == letter }
  }

  // Nor is one made up or played down.
  claim every alarm in result {
    book.fitted.get(alarm.letter) is some(gauge)
      and is_largest(alarm.move, book.visits, alarm.letter, gauge)
  }

  var found = List<Alarm>()
  for letter, gauge in book.fitted {
    if largest_move(book.visits, letter, gauge) is some(move) { found.push(Alarm { letter, move }) }
  }

  found.sorted_by(it => it.letter)
}

fn largest_move(visits: [Visit], letter: Letter, gauge: Gauge) -> Move? {
  claim is_largest(result, visits, letter, gauge)

  var moves = List<Move>()
  for channel in 0..gauge.channels().size {
    invariant every done in 0..channel { has_all(moves, visits, letter, done) }
    invariant every move in moves {
      any done in 0..channel { was_made(move, visits, letter, done) }
    }

    moves.append(alarming_moves(visits, letter, channel))
  }

  moves.max_by(it => (it.size, it.to, it.from))
}

spec fn has_all(moves: [Move], visits: [Visit], letter: Letter, channel: Size) -> Bool {
  every to in 0..visits.size {
    every from in 0..to {
      if is_alarming(visits, letter, channel, from, to) {
        any move in moves { describes(move, visits[from], visits[to], letter, channel) }
      }
    }
  }
}

// A visit that left the gauge out is passed over, so a move is measured across it.
fn alarming_moves(visits: [Visit], letter: Letter, channel: Size) -> List<Move> {
  claim every move in result { was_made(move, visits, letter, channel) }
  claim has_all(result, visits, letter, channel)

  var moves = List<Move>(), first_and_previous: (Size, Size)? = none
  for at, visit in visits {
    invariant match first_and_previous {
      none => is_unread(visits, letter, channel, 0, at)
      some((first, previous)) => first <= previous < at
        and visits[first].figure(letter, channel) is not none
        and visits[previous].figure(letter, channel) is not none
        and is_unread(visits, letter, channel, 0, first)
        and is_unread(visits, letter, channel, previous + 1, at)
    }

    if visit.figure(letter, channel) is none { continue }
    (first, previous) = first_and_previous else (at, at)
    since_previous = move_between(visits[previous], visit, letter, channel)
    since_first = move_between(visits[first], visit, letter, channel)
    if since_previous.size >= jump { moves.push(since_previous) }
    if since_first.size >= drift { moves.push(since_first) }
    first_and_previous = (first, at)
  }

  moves
}

fn move_between(from: Visit, to: Visit, letter: Letter, channel: Size) -> Move {
  claim describes(result, from, to, letter, channel)

  (some(before), some(after)) =
    (from.figure(letter, channel), to.figure(letter, channel)) else panic("both visits read it")
  Move { size: (after - before).abs(), from: from.date, to: to.date }
}
