// Writes the revised program, and changes each line as little as it can.
import ./codes
import ./legs { Leg }
import ./machine { Move, Position, axis_letters, centre_letters }
import ./numbers { Feed, Number }
import ./words { Line, Span, Word }

// Lines that go out as they came in. Any number may have to wait behind a move, so this keeps only
// their bytes, and the last feed that they set.
pub type Passage { bytes: List<u8> = [], feed: Number? = none }

pub fn Passage.new() -> Passage { Passage {} }

pub fn Passage.add(edit self, line: Line) {
  if line.word('F') is some(word) { @feed = word.value }
  @bytes.extend(line.text)
  @bytes.extend(line.ending.text)
}

pub type Writer {
  output: List<u8> = [],

  // The feed that the output has set so far. After a slowdown, it's not the one that the input has.
  feed: Number? = none,
}

pub fn Writer.new() -> Writer { Writer {} }

// Returns what's been written since the last call.
pub fn Writer.take_output(edit self) -> List<u8> { replace(edit @output, []) }

pub fn Writer.write_unchanged(edit self, line: Line) {
  if line.word('F') is some(word) { @feed = word.value }
  @output.extend(line.text)
  @output.extend(line.ending.text)
}

pub fn Writer.write_passage(edit self, passage: Passage) {
  if passage.feed is some(feed) { @feed = feed }
  @output.extend(passage.bytes)
}

pub fn Writer.write_move(edit self, line: Line, move: Move, legs: [Leg]) {
  if legs is [only] { @write_at_feed(line, only.feed) } else { @write_split(line, move, legs) }
}

fn Writer.write_at_feed(edit self, line: Line, feed: Feed) {
  own = line.word('F')
  if (own?.value else @feed) == feed { return @write_unchanged(line) }

  end = (line.words.last() else panic("a move has words")).span.to
  (place, gap) = if own is some(word) {
    (word.span, "")
  } else {
    (Span { from: end, to: end }, " ")
  }

  @output.extend(concat([line.text[..place.from], gap, feed_word(feed), line.text[place.to..]]))
  @output.extend(line.ending.text)
  @feed = feed
}

fn Writer.write_split(edit self, line: Line, move: Move, legs: [Leg]) {
  var from = move.from
  for i, leg in legs {
    var parts = List<List<u8>>()
    if i == 0 { parts.append(words_for(line, :first_leg)) }
    parts.push(copy leg_words(line, move, from, leg).bytes)
    if i == legs.size - 1 { parts.append(words_for(line, :last_leg)) }
    if i == 0 {
      parts.append(line.comments.map(span => copy line.text_of(span)))
    }

    @output.extend(parts.join(" ".bytes))
    @output.extend(line.ending.text)
    from = leg.to
    @feed = leg.feed
  }
}

// Where a word goes when its line is split.
type Placement = first_leg | last_leg | rewritten

const move_letters = ascii_set("XYZIJKRF")

// What stops the machine, the spindle or the water waits until the whole move has been cut.
fn placement(word: Word) -> Placement {
  match codes.of_word(word) {
    some(:pause_or_switch_off | :end) => :last_leg
    some(:motion(_)) => :rewritten
    else => if move_letters.has(word.letter) { :rewritten } else { :first_leg }
  }
}

fn words_for(line: Line, place: Placement) -> List<List<u8>> {
  line.words.filter(word => placement(word) == place).map(word => copy line.text_of(word.span))
}

fn leg_words(line: Line, move: Move, from: Position, leg: Leg) -> Text {
  var text = Text(move.motion.word)
  for axis, letter in axis_letters {
    if not line.has(letter) and not move.path.turns_on(axis) { continue }
    origin: Number = if move.modes.endpoints is :relative { from[axis] } else { 0 }
    text.add(" {length_word(letter, leg.to[axis] - origin)}")
  }

  if leg.centre is some([first, second]) {
    text.add(" {length_word(centre_letters[move.modes.plane.first], first)}")
    text.add(" {length_word(centre_letters[move.modes.plane.second], second)}")
  }

  "{text} {feed_word(leg.feed)}"
}

// This always has a decimal point, since some controllers read X95 as 95 thousandths.
fn length_word(letter: u8, value: Number) -> Text {
  digits = value.text().without_trailing_zeros()
  "{Char(letter)}{digits}{if digits.has('.') { "" } else { ".0" }}"
}

fn feed_word(feed: Number) -> Text { "F{feed.text().without_trailing_zeros()}" }
