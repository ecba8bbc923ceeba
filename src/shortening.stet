// Shortens a program's own numbers, for a controller that takes only so many decimal places.
import ./machine
import ./numbers { Decimals, Feed, Number }
import ./refusal { because }
import ./words { Line, Word, value_of }

// Whether the letter is for a coordinate, a centre, a radius or a feed.
fn is_length_or_feed(letter: u8) -> Bool { letter is 'X' | 'Y' | 'Z' | 'I' | 'J' | 'K' | 'R' | 'F' }

// Whether the controller takes every number in the line, as it's spelled.
pub fn is_short(line: Line, decimals: Decimals?) -> Bool {
  places = decimals else return true
  line.words.all(word => not is_length_or_feed(word.letter) or line.places_in(word) <= places)
}

// Whether one number may stand for another. Only a feed, a centre or a radius can differ at all,
// and by under one last place. A feed is never raised, or lost.
spec fn stands_for(short: Word, long: Word, decimals: Decimals?) -> Bool {
  step = numbers.last_place(decimals)
  short.letter == long.letter and match long.letter {
    'F' => short.value <= long.value < short.value + step and (short.value > 0) == (long.value > 0)
    'I' | 'J' | 'K' | 'R' => long.value - step < short.value < long.value + step
    else => short.value == long.value
  }
}

// Respells the numbers that are too long, and keeps every other byte.
pub fn shortened(take line: Line, decimals: Decimals?) -> Line {
  claim if decimals is none { succeeds and result == old line }
  claim if succeeds {
    result.words.size == (old line).words.size
      and every i, word in result.words { stands_for(word, (old line).words[i], decimals) }
  }

  claim if succeeds {
    every word in result.words {
      not is_length_or_feed(word.letter) or numbers.fits(word.value, decimals)
    }
  }

  // It ends where it did.
  claim if succeeds {
    every letter in machine.axis_letters { value_of(result, letter) == value_of(old line, letter) }
  }

  places = decimals else return line
  for at in 0..line.words.size {
    invariant line.words.size == (old line).words.size
    invariant every i, word in line.words {
      long = (old line).words[i]
      if i < at {
        stands_for(word, long, decimals)
          and (not is_length_or_feed(word.letter) or numbers.fits(word.value, decimals))
      } else {
        word.letter == long.letter and word.value == long.value
      }
    }

    word = line.words[at]
    if not is_length_or_feed(word.letter) { continue }
    value = short_value(word, places)
    if value != word.value or line.places_in(word) > places { line.respell(at, value) }
  }

  line
}

// An endpoint can't be rounded at all, and a feed can't be rounded up.
fn short_value(word: Word, places: Decimals) -> Number {
  if numbers.fits(word.value, places) { return word.value }
  match word.letter {
    'X' | 'Y' | 'Z' =>
      fail because("{word.name()} can't be kept exactly with {places} decimal places")
    'F' => {
      feed = Feed.of(word.value) else fail machine.out_of_range(word)
      numbers.round_down(feed, places)
        else fail because("{word.name()} is too slow to write with {places} decimal places")
    }
    else => word.value.round(places, :half_even) else fail machine.out_of_range(word)
  }
}
