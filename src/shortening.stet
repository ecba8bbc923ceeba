// Shortens a program's own numbers, for a controller that takes only so many decimal places.
import ./numbers { Decimals, Feed, Number }
import ./refusal { because }
import ./words { Line, Word }

// Whether the letter is for a coordinate, a centre, a radius or a feed.
pub fn is_limited(letter: u8) -> Bool { letter is 'X' | 'Y' | 'Z' | 'I' | 'J' | 'K' | 'R' | 'F' }

// Respells the numbers that are too long, and keeps every other byte.
pub fn shortened(take line: Line, decimals: Decimals?) -> Line {
  places = decimals else return line
  for at in 0..line.words.size {
    word = line.words[at]
    if not is_limited(word.letter) { continue }
    value = short_value(word, places)
    if value != word.value or line.places_in(word) > places { line.respell(at, value) }
  }

  line
}

// An endpoint can't be rounded at all, and a feed can't be rounded up.
fn short_value(word: Word, places: Decimals) -> Number {
  if numbers.fits(word.value, places) { return word.value }
  if word.letter != 'F' {
    fail because("{word.name()} can't be kept exactly with {places} decimal places")
  }

  feed = Feed.of(word.value) else fail because("{word.name()} is out of range")
  numbers.round_down(feed, places)
    else fail because("{word.name()} is too slow to write with {places} decimal places")
}
