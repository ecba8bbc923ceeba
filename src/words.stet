// Reads a line of G-code into its words, such as G1 and X12.5. It keeps where each one is, so that
// the line can be rewritten without disturbing the rest. It also makes the lines that are written.
import ./numbers { Number }
import ./refusal { because }

pub data Span { from: Size, to: Size }
pub data Word { letter: u8, value: Number, span: Span }

pub type Line {
  // Without the line ending. These are bytes, since a comment may be in any encoding.
  pub readonly text: List<u8>,
  pub readonly ending: Ending,
  pub readonly words: List<Word> = [],
  pub readonly comments: List<Span> = [],
}

pub table Ending | text: Str {
  lf             | "\n"
  cr_lf          | "\r\n"
}

const blanks = ascii_set(" \t")
const number_bytes = ascii_set("0123456789.+-")

// `raw` has no LF, but may end with a CR.
pub fn read(raw: [u8]) -> Line {
  claim if succeeds { result.text + result.ending.text.bytes == raw + ['\n'] }

  var line = if raw.strip_suffix("\r") is some(text) {
    Line { text, ending: :cr_lf }
  } else {
    Line { text: raw, ending: :lf }
  }

  // A controller may start a new line there, even in a comment.
  if line.text.has('\r') { fail because("there's a carriage return inside the line") }
  if line.text.trim() == "%".bytes { return line }

  var at = line.text.skip(0, blanks)
  while at < line.text.size {
    end = line.read_item(at)
    at = line.text.skip(end, blanks)
  }

  line
}

// Reads the word or the comment that starts here, and returns where it ends.
fn Line.read_item(edit self, from: Size) -> Size {
  first = @text[from]
  if first.is_letter() { return @read_word(from) }

  to = match first {
    ';' => @text.size
    '(' => from + 1 + (@text[from..].find(')') else fail because("a comment isn't closed"))
    '!'..='~' => fail because("`{Char(first)}` isn't supported outside a comment")
    else => fail because("byte {first} isn't supported outside a comment")
  }

  @comments.push(Span { from, to })
  to
}

fn Line.read_word(edit self, from: Size) -> Size {
  letter = @text[from].upper_ascii()
  start = @text.skip(from + 1, blanks)
  to = @text.skip(start, number_bytes)
  digits = @text[start..to].utf8() else panic("a number's bytes are ASCII")
  value = Number.read(digits)
    else fail because("{Char(letter)} needs a number, of up to 9 digits on each side of the point")
  @words.push(Word { letter, value, span: Span { from, to } })
  to
}

// The number in the line's first word that has this letter.
pub spec fn value_of(line: Line, letter: u8) -> Number? {
  at = line.words.find_where(word => word.letter == letter) else return none
  line.words[at].value
}

pub spec fn has_g(line: Line, number: Number) -> Bool {
  any word in line.words { word.letter == 'G' and word.value == number }
}

pub fn Line.word(self, letter: u8) -> Word? {
  claim result?.value == value_of(self, letter)

  @words.first_where(word => word.letter == letter)
}

pub fn Line.has(self, letter: u8) -> Bool {
  claim result == (value_of(self, letter) is not none)

  @words.any(word => word.letter == letter)
}

pub fn Line.text_of(self, span: Span) -> [u8] { @text[span.from..span.to] }

// How many decimal places the word's number is spelled with, counting any zeros at its end.
pub fn Line.places_in(self, word: Word) -> Size { @text_of(word.span).cut('.').1?.size else 0 }

// The word as a message names it, such as G41.
pub fn Word.name(self) -> Text { "{Char(@letter)}{@value.text().without_trailing_zeros()}" }

pub fn Line.blank(ending: Ending) -> Line { Line { text: [], ending } }

// Whether a line reads as it did, with one more word at its end.
pub spec fn has_gained(before: Line, after: Line, letter: u8, value: Number) -> Bool {
  value_of(after, letter) == (value_of(before, letter) else value)
    and every other: u8 {
      other == letter or value_of(after, other) == value_of(before, other)
    }
    and every number: Number {
      has_g(after, number) == (has_g(before, number) or (letter == 'G' and value == number))
    }
}

pub fn Line.add_word(edit self, letter: u8, value: Number) {
  claim has_gained(old self, self, letter, value)

  span = @add_text(spelled(letter, value))
  @words.push(Word { letter, value, span })
}

// Adds a word of another line, spelled as it is there.
pub fn Line.copy_word(edit self, other: Line, word: Word) {
  claim has_gained(old self, self, word.letter, word.value)

  span = @add_text(other.text_of(word.span))
  @words.push(Word { ..word, span })
}

pub fn Line.copy_comments(edit self, other: Line) {
  claim @words == old @words

  for comment in other.comments {
    span = @add_text(other.text_of(comment))
    @comments.push(span)
  }
}

fn Line.add_text(edit self, text: [u8]) -> Span {
  if not @text.is_empty() { @text.push(' ') }
  from = @text.size
  @text.extend(text)
  Span { from, to: @text.size }
}

// Replaces the line's F word, or else adds one after its last word, and keeps every other byte.
pub fn Line.with_feed(self, feed: Number) -> Line {
  claim value_of(result, 'F') == feed
  claim every letter: u8 {
    letter == 'F' or value_of(result, letter) == value_of(self, letter)
  }

  claim every number: Number { has_g(result, number) == has_g(self, number) }

  own = @words.find_where(word => word.letter == 'F')
  end = @words.last()?.span.to else 0
  (place, gap) = if own is some(at) {
    (@words[at].span, "")
  } else {
    (Span { from: end, to: end }, " ")
  }

  text = concat([@text[..place.from], gap, spelled('F', feed), @text[place.to..]])
  growth = text.size - @text.size
  span = Span { from: place.from + gap.size, to: place.to + growth }

  var words = @words.map(word => Word { ..word, span: word.span.moved(place.to, growth) })
  new = Word { letter: 'F', value: feed, span }
  if own is some(at) { words[at] = new } else { words.push(new) }
  comments = @comments.map(comment => comment.moved(place.to, growth))
  Line { text, ending: @ending, words, comments }
}

// Replaces the number in one of the line's words, and keeps every other byte.
pub fn Line.respell(edit self, at: Size, value: Number) {
  claim @words.size == (old @words).size and @ending == old @ending
  claim every i, word in @words {
    word.letter == (old @words)[i].letter
      and word.value == if i == at { value } else { (old @words)[i].value }
  }

  word = @words[at]
  start = @text.skip(word.span.from + 1, blanks)
  number = spelled(word.letter, value)[1..]
  growth = start + number.size - word.span.to
  @text = concat([@text[..start], number, @text[word.span.to..]])
  @words = @words.map(other => Word { ..other, span: other.span.moved(word.span.to, growth) })
  @words[at] = Word { ..word, value, span: Span { ..word.span, to: start + number.size } }
  @comments = @comments.map(comment => comment.moved(word.span.to, growth))
}

fn Span.moved(self, edit_end: Size, growth: Int) -> Span {
  if @from < edit_end { self } else { Span { from: @from + growth, to: @to + growth } }
}

// A length always has a decimal point, since some controllers read X95 as 95 thousandths.
fn spelled(letter: u8, value: Number) -> Text {
  digits = value.text().without_trailing_zeros()
  needs_point = letter is not 'F' | 'G' and not digits.has('.')
  "{Char(letter)}{digits}{if needs_point { ".0" } else { "" }}"
}
