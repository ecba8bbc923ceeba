// Reads a line of G-code into its words, such as G1 and X12.5. It keeps where each one is, so that
// the line can be rewritten without disturbing the rest.
import ./numbers { Number }
import ./refusal { because }

pub data Span { from: Size, to: Size }
pub data Word { letter: u8, value: Number, span: Span }

pub type Line {
  // Without the line ending. These are bytes, since a comment may be in any encoding.
  pub readonly text: List<u8>,
  pub readonly ending: Ending,
  pub readonly words: List<Word> = [],
  pub readonly comments: List<Span> = [],
}

pub table Ending | text: Str {
  lf             | "\n"
  cr_lf          | "\r\n"
}

const blanks = ascii_set(" \t")
const number_bytes = ascii_set("0123456789.+-")

// `raw` has no LF, but may end with a CR.
pub fn read(raw: [u8]) -> Line {
  var line = if raw.strip_suffix("\r") is some(text) {
    Line { text, ending: :cr_lf }
  } else {
    Line { text: raw, ending: :lf }
  }

  // A controller may start a new line there, even in a comment.
  if line.text.has('\r') { fail because("there's a carriage return inside the line") }
  if line.text.trim() == "%".bytes { return line }

  var at = line.text.skip(0, blanks)
  while at < line.text.size {
    end = line.read_item(at)
    at = line.text.skip(end, blanks)
  }

  line
}

// Reads the word or the comment that starts here, and returns where it ends.
fn Line.read_item(edit self, from: Size) -> Size {
  first = @text[from]
  if first.is_letter() { return @read_word(from) }

  to = match first {
    ';' => @text.size
    '(' => from + 1 + (@text[from..].find(')') else fail because("a comment isn't closed"))
    '!'..='~' => fail because("`{Char(first)}` isn't supported outside a comment")
    else => fail because("byte {first} isn't supported outside a comment")
  }

  @comments.push(Span { from, to })
  to
}

fn Line.read_word(edit self, from: Size) -> Size {
  letter = @text[from].upper_ascii()
  start = @text.skip(from + 1, blanks)
  to = @text.skip(start, number_bytes)
  value = Number.read(@text[start..to].utf8_lossy())
    else fail because("{Char(letter)} needs a number, of up to 9 digits on each side of the point")
  @words.push(Word { letter, value, span: Span { from, to } })
  to
}

// The number in the line's first word that has this letter.
pub spec fn value_of(line: Line, letter: u8) -> Number? {
  at = line.words.find_where(word => word.letter == letter) else return none
  line.words[at].value
}

pub fn Line.word(self, letter: u8) -> Word? {
  claim result?.value == value_of(self, letter)

  @words.first_where(word => word.letter == letter)
}

pub fn Line.has(self, letter: u8) -> Bool {
  claim result == (value_of(self, letter) is not none)

  @words.any(word => word.letter == letter)
}

pub fn Line.text_of(self, span: Span) -> [u8] { @text[span.from..span.to] }

// The word as a message names it, such as G41.
pub fn Word.name(self) -> Text { "{Char(@letter)}{@value.text().without_trailing_zeros()}" }
