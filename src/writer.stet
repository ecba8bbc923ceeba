// Writes the revised program, and changes each line as little as it can.
import ./codes
import ./legs { Leg, make_up }
import ./machine { Move, Position, axis_letters, centre_letters, is_given_by, keeps_idle_axes }
import ./meaning { bytes_of, feed_after, goes, measure_in, moves_axis }
import ./numbers { Coordinate, Decimals, Number }
import ./paths { Plane }
import ./shortening
import ./words { Line, Word, has_g, value_of }

// Lines that go out as they came in. Any number may have to wait behind a move, so this keeps only
// their bytes, and the last feed that they set.
pub type Passage {
  bytes: List<u8> = [],
  feed: Number? = none,
  pub readonly lines: ProofOnly<List<Line>> = proof_only([]),
}
  claim @bytes == bytes_of(@lines) and @feed == feed_after(@lines)

pub fn Passage.new() -> Passage {
  claim result.lines.is_empty()

  Passage {}
}

pub fn Passage.add(edit self, line: Line) {
  claim @lines == old @lines + [line]

  if line.word('F') is some(word) { @feed = word.value }
  @bytes.extend(line.text)
  @bytes.extend(line.ending.text)
  @lines = proof_only(@lines + [line])
}

// A line of the original program, and its move if it cuts.
pub data Original { line: Line, move: Move? }

pub spec fn without_moves(lines: [Line]) -> [Original] {
  lines.map(line => Original { line, move: none })
}

pub type Writer {
  decimals: Decimals?,
  output: List<u8> = [],

  // The feed that the output has set so far. After a slowdown, it's not the one that the input has.
  feed: Number? = none,

  // The lines that it's been given, those that it sent for them, and the bytes that were taken.
  pub readonly given: ProofOnly<List<Original>> = proof_only([]),
  pub readonly sent: ProofOnly<List<Line>> = proof_only([]),
  pub readonly taken: ProofOnly<List<u8>> = proof_only([]),
}
  // The output is the lines that were sent, and nothing else.
  claim @taken + @output == bytes_of(@sent)
  claim @feed == feed_after(@sent)

pub fn Writer.new(decimals: Decimals? = none) -> Writer {
  claim result.given.is_empty() and result.sent.is_empty()

  Writer { decimals }
}

// Returns what's been written since the last call.
pub fn Writer.take_output(edit self) -> List<u8> {
  claim @sent == old @sent and identical(@given, old @given)
  claim @taken == old @taken + result and @taken == bytes_of(@sent)

  @taken = proof_only(@taken + @output)
  replace(edit @output, [])
}

pub fn Writer.write_unchanged(edit self, line: Line) {
  claim @sent == old @sent + [line]
  claim identical(@given, old @given + [Original { line, move: none }])

  @given = proof_only(@given + [Original { line, move: none }])
  @send(line)
}

pub fn Writer.write_passage(edit self, passage: Passage) {
  claim @sent == old @sent + passage.lines
  claim identical(@given, old @given + without_moves(passage.lines))

  @given = proof_only(@given + without_moves(passage.lines))
  proof meaning.feed_carries_over(@sent, passage.lines)
  if passage.feed is some(feed) { @feed = feed }
  @output.extend(passage.bytes)
  @sent = proof_only(@sent + passage.lines)
}

// allow(slow-guard): it looks only at the words of one line, and only with --decimals.
fn Writer.send(edit self, line: Line) {
  // If a number were ever too long, this stops the program before its line is sent.
  require shortening.is_short(line, @decimals)

  claim @sent == old @sent + [line]

  if line.word('F') is some(word) { @feed = word.value }
  @output.extend(line.text)
  @output.extend(line.ending.text)
  @sent = proof_only(@sent + [line])
}

// Whether the last of these lines has a controller cut leg `i` of a move: to exactly its end, and
// at its feed. If the move's line switches between absolute and relative, the first leg's does.
pub spec fn cuts_leg(sent: [Line], line: Line, move: Move, legs: [Leg], i: Int) -> Bool {
  0 <= i < legs.size
    and sent.last() is some(last)
    and goes(
      last,
      if i == 0 { move.from } else { legs[i - 1].to },
      legs[i].to,
      move.modes.endpoints,
    )
    and measure_in(last) == (if i == 0 { measure_in(line) } else { none })
    and feed_after(sent) == legs[i].feed
}

// Whether what's been added to `before` is one line for each leg, which cuts it.
pub spec fn cuts(before: [Line], after: [Line], line: Line, move: Move, legs: [Leg]) -> Bool {
  before.is_prefix_of(after)
    and after.size == before.size + legs.size
    and every i in 0..legs.size { cuts_leg(after[..before.size + i + 1], line, move, legs, i) }
}

pub fn Writer.write_move(edit self, line: Line, move: Move, legs: [Leg]) {
  proved require is_given_by(move, line) and make_up(legs, move)

  // No cutting move gets faster.
  proved require every leg in legs { leg.feed <= move.feed }

  claim cuts(old @sent, @sent, line, move, legs)
  claim identical(@given, old @given + [Original { line, move }])

  @given = proof_only(@given + [Original { line, move }])
  if legs is [only] {
    has_feed = (line.word('F')?.value else @feed) == only.feed
    if has_feed { @send(line) } else { @send(line.with_feed(only.feed)) }
    return
  }

  spec before = @sent
  for i, leg in legs {
    invariant before.is_prefix_of(@sent) and @sent.size == before.size + i
    invariant every done in 0..i {
      cuts_leg(@sent[..before.size + done + 1], line, move, legs, done)
    }

    from = if i == 0 { move.from } else { legs[i - 1].to }
    @send(leg_line(line, move, from, leg, is_first: i == 0, is_last: i == legs.size - 1))
  }
}

fn leg_line(
  line: Line,
  move: Move,
  from: Position,
  leg: Leg,
  is_first: Bool,
  is_last: Bool,
) -> Line {
  proved require is_given_by(move, line)
  proved require keeps_idle_axes(from, move) and keeps_idle_axes(leg.to, move)

  claim goes(result, from, leg.to, move.modes.endpoints) and value_of(result, 'F') == leg.feed
  claim measure_in(result) == if is_first { measure_in(line) } else { none }

  var written = Line.blank(line.ending)
  if is_first { copy_words(edit written, line, :first_leg) }
  written.add_word('G', move.motion.g_number)
  add_endpoint(edit written, line, move, from, leg.to)
  if leg.centre is some(centre) { add_centre(edit written, move.modes.plane, centre) }
  written.add_word('F', leg.feed)
  if is_last { copy_words(edit written, line, :last_leg) }
  if is_first { written.copy_comments(line) }
  written
}

fn add_endpoint(edit written: Line, line: Line, move: Move, from: Position, to: Position) {
  proved require is_given_by(move, line)
    and keeps_idle_axes(from, move)
    and keeps_idle_axes(to, move)
  proved require every letter in axis_letters { value_of(written, letter) is none }

  claim goes(written, from, to, move.modes.endpoints)
  claim value_of(written, 'F') == value_of(old written, 'F')
  claim measure_in(written) == measure_in(old written)

  for axis, letter in axis_letters {
    invariant every left in axis..3 { value_of(written, axis_letters[left]) is none }
    invariant every done in 0..axis {
      moves_axis(value_of(written, axis_letters[done]), from[done], to[done], move.modes.endpoints)
    }

    if not line.has(letter) and not move.path.turns_on(axis) { continue }
    origin: Number = if move.modes.endpoints is :relative { from[axis] } else { 0 }
    written.add_word(letter, to[axis] - origin)
  }
}

fn add_centre(edit written: Line, plane: Plane, centre: [Coordinate; 2]) {
  claim keeps_move_words(old written, written) and measure_in(written) == measure_in(old written)

  written.add_word(centre_letters[plane.first], centre[0])
  written.add_word(centre_letters[plane.second], centre[1])
}

spec fn keeps_move_words(before: Line, after: Line) -> Bool {
  value_of(after, 'X') == value_of(before, 'X')
    and value_of(after, 'Y') == value_of(before, 'Y')
    and value_of(after, 'Z') == value_of(before, 'Z')
    and value_of(after, 'F') == value_of(before, 'F')
}

// Where a word goes when its line is split.
type Placement = first_leg | last_leg | rewritten

// What stops the machine, the spindle or the water waits until the whole move has been cut.
fn placement(word: Word) -> Placement {
  if word.letter is 'X' | 'Y' | 'Z' | 'I' | 'J' | 'K' | 'R' | 'F' { return :rewritten }
  match codes.of_word(word) {
    some(:pause_or_switch_off | :end) => :last_leg
    some(:motion(_)) => :rewritten
    else => :first_leg
  }
}

fn copy_words(edit written: Line, line: Line, place: Placement) {
  require place is not :rewritten

  claim keeps_move_words(old written, written)
  claim every number: Number {
    if number == 90 or number == 91 {
      has_g(written, number)
        == (has_g(old written, number) or (place is :first_leg and has_g(line, number)))
    }
  }

  for word in line.words {
    if placement(word) == place { written.copy_word(line, word) }
  }
}
