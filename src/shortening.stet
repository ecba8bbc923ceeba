// Shortens a program's own numbers, for a controller that takes only so many decimal places.
import ./feeds
import ./limits { Limits }
import ./machine { Machine, Move }
import ./numbers { Decimals, Feed, Number }
import ./paths { Path }
import ./refusal { because }
import ./words { Line, Word, value_of }

// Whether the letter is for a coordinate, a centre, a radius or a feed.
fn is_length_or_feed(letter: u8) -> Bool { letter is 'X' | 'Y' | 'Z' | 'I' | 'J' | 'K' | 'R' | 'F' }

// Whether the controller takes every number in the line, as it's spelled.
pub fn is_short(line: Line, decimals: Decimals?) -> Bool {
  places = decimals else return true
  line.words.all(word => not is_length_or_feed(word.letter) or line.places_in(word) <= places)
}

// Whether one number may stand for another. Only a feed, a centre or a radius can differ at all,
// and by under one last place. A feed is never raised, or lost.
spec fn stands_for(short: Word, long: Word, decimals: Decimals?) -> Bool {
  step = numbers.last_place(decimals)
  short.letter == long.letter and match long.letter {
    'F' => short.value <= long.value < short.value + step and (short.value > 0) == (long.value > 0)
    'I' | 'J' | 'K' | 'R' => long.value - step < short.value < long.value + step
    else => short.value == long.value
  }
}

// Respells the numbers that are too long, and keeps every other byte.
pub fn shortened(take line: Line, decimals: Decimals?) -> Line {
  claim if decimals is none { succeeds and result == old line }
  claim if succeeds {
    result.words.size == (old line).words.size
      and every i, word in result.words { stands_for(word, (old line).words[i], decimals) }
  }

  claim if succeeds {
    every word in result.words {
      not is_length_or_feed(word.letter) or numbers.fits(word.value, decimals)
    }
  }

  // It ends where it did.
  claim if succeeds {
    every letter in machine.axis_letters { value_of(result, letter) == value_of(old line, letter) }
  }

  places = decimals else return line
  for at in 0..line.words.size {
    invariant line.words.size == (old line).words.size
    invariant every i, word in line.words {
      long = (old line).words[i]
      if i < at {
        stands_for(word, long, decimals)
          and (not is_length_or_feed(word.letter) or numbers.fits(word.value, decimals))
      } else {
        word.letter == long.letter and word.value == long.value
      }
    }

    word = line.words[at]
    if not is_length_or_feed(word.letter) { continue }
    value = short_value(word, places)
    if value != word.value or line.places_in(word) > places { line.respell(at, value) }
  }

  line
}

// An endpoint can't be rounded at all, and a feed can't be rounded up.
fn short_value(word: Word, places: Decimals) -> Number {
  if numbers.fits(word.value, places) { return word.value }
  match word.letter {
    'X' | 'Y' | 'Z' =>
      fail because("{word.name()} can't be kept exactly with {places} decimal places")
    'F' => {
      feed = Feed.of(word.value) else fail machine.out_of_range(word)
      numbers.round_down(feed, places)
        else fail because("{word.name()} is too slow to write with {places} decimal places")
    }
    else => word.value.round(places, :half_even) else fail machine.out_of_range(word)
  }
}

// What rounding does to a move. `excess` is how many nanometres longer its own line makes it.
// `drift` is the furthest that it can be written from its path, in millimetres, even if it's split.
pub data Rounding { excess: Int, drift: F64 }

pub fn rounding_of(line: Line, move: Move, controller: Machine, limits: Limits) -> Rounding {
  rounded = rounded_arc(line, move, controller, limits)
  excess = rounded.map(arc => feeds.distance(arc.length()) - feeds.distance(move.path.length()))
  room = limits.room_to_round(is_arc: move.path.arc is not none)
  Rounding { excess: excess else 0, drift: min(unchecked_drift(move, rounded, limits), room) }
}

// How far rounding could take a move from its path, if what strays weren't turned down.
fn unchecked_drift(move: Move, rounded: Path?, limits: Limits) -> F64 {
  if move.path.only_axis() is not none { return 0.0 }

  // A new point or centre moves by up to half of this on each axis.
  spacing = move.modes.units.spacing(limits.decimals)
  arc = move.path.arc else return spacing

  // An arc moves with its ends, and twice as far as its centre. One that widens magnifies that.
  shift = max(0.75 * spacing, ((rounded?.arc?.centre else arc.centre) - arc.centre).length())
  (start, end) = (arc.radius, arc.radius + arc.widening)
  3.0 * shift * max(start, end) / min(start, end)
}

// The path that the controller makes of a shortened line, if the move that it just ran is an arc.
// A centre or a radius that's rounded can move an arc by far more than it changes itself.
fn rounded_arc(line: Line, move: Move, controller: Machine, limits: Limits) -> Path? {
  (some(places), some(_)) = (limits.decimals, move.path.arc) else return none
  path = controller.arc(line, move.path, move.motion is :clockwise) catch e {
    fail because("with {places} decimal places, {e.reason}")
  }

  if not path.is_within(limits.room_to_round(is_arc: true), move.path, 0.0, 1.0) {
    fail because("with {places} decimal places, the arc strays too far for --tolerance")
  }

  path
}
