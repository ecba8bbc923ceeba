// Follows a program as the controller would, to learn what each line does.
import vectors { Axis, vec2, vec3 }
import ./codes { Code, Measure, Motion }
import ./meaning
import ./numbers { Coordinate, Feed, Number, Units }
import ./paths { FlatPoint, Path, Plane, Point }
import ./refusal { because }
import ./words { Line, Word, value_of }

// X, Y and Z, in the program's own units.
pub type Position = [Coordinate; 3]

pub const axis_letters: [u8; 3] = ['X', 'Y', 'Z']
pub const centre_letters: [u8; 3] = ['I', 'J', 'K']

// The settings that say how a move's numbers are read.
pub data Modes {
  units: Units = :mm,
  plane: Plane = :xy,
  endpoints: Measure = :absolute,
  centres: Measure = :relative,
}

pub fn Modes.point(self, position: Position) -> Point {
  vec3(F64(position[0]), F64(position[1]), F64(position[2])) * @units.millimetres
}

fn Modes.known_part(self, position: [Coordinate?; 3]) -> [F64?; 3] {
  var place: [F64?; 3] = [none; 3]
  for axis in 0..3 {
    place[axis] = position[axis].map(value => F64(value) * @units.millimetres)
  }

  place
}

// A move at a feed: G1, G2 or G3.
pub data Move { from: Position, to: Position, path: Path, motion: Motion, feed: Feed, modes: Modes }

pub spec fn is_given_by(move: Move, line: Line) -> Bool {
  meaning.goes(line, move.from, move.to, move.modes.endpoints)
}

// Whether a position is where the move started, on each axis that the move leaves alone.
pub spec fn keeps_idle_axes(position: Position, move: Move) -> Bool {
  every axis in 0..3 {
    move.from[axis] != move.to[axis]
      or move.path.turns_on(axis)
      or position[axis] == move.from[axis]
  }
}

// Whether the path, which is what's searched for hazards, has the move's own ends and kind.
spec fn has_own_path(move: Move) -> Bool {
  identical(move.path.from, move.modes.point(move.from))
    and identical(move.path.to, move.modes.point(move.to))
    and (move.path.arc is none) == (move.motion is :straight)
}

spec fn is_at(tracked: [Coordinate?; 3], position: Position) -> Bool {
  every axis in 0..3 { tracked[axis] == position[axis] }
}

spec fn only_forgets(before: [Coordinate?; 3], after: [Coordinate?; 3]) -> Bool {
  every axis in 0..3 { after[axis] is none or after[axis] == before[axis] }
}

// A move at full speed. Its ends are in millimetres, on the axes that are known there.
pub data Rapid { from: [F64?; 3], to: [F64?; 3], is_sideways: Bool }

pub type Action =
  | stay
  | feed(Move)
  | travel(List<Rapid>)  // There are none if the tool is changed, or just its coordinates are.

pub type Machine {
  tolerance: F64,
  pub readonly modes: Modes = Modes {},
  position: [Coordinate?; 3] = [none; 3],

  // A new tool length leaves the tool where it is, which still matters to a rapid. But the
  // controller has another Z for that place, so a cut has to wait for an absolute one.
  is_z_stale: Bool = false,
  motion: Motion? = none,
  feed: Feed? = none,
  work_offset: Number = 54,
  has_cut: Bool = false,
  has_ended: Bool = false,
}

pub fn Machine.new(tolerance: F64) -> Machine { Machine { tolerance } }

pub fn Machine.run(edit self, line: Line) -> Action {
  // A cut starts where the last line left the tool, and ends where its own words say.
  claim if succeeds and result is :feed(move) {
    is_at(old @position, move.from) and is_at(@position, move.to) and is_given_by(move, line)
  }

  claim if succeeds and result is :feed(move) { has_own_path(move) }

  // It has the feed, the measure and the units that were given last.
  claim if succeeds and result is :feed(move) { @feed == move.feed and @modes == move.modes }
  claim if succeeds {
    if value_of(line, 'F') is some(given) { (@feed else 0) == given } else { @feed == old @feed }
  }

  claim if succeeds {
    @modes.endpoints == (meaning.measure_in(line) else old @modes.endpoints)
  }

  claim if succeeds {
    @modes.units == (meaning.units_in(line) else old @modes.units)
  }

  given = codes.of_line(line)
  was_tracked = @tracked_position() is not none

  // G80 comes first, so that a G0 on the same line still counts.
  if given.has(:no_motion) { @motion = none }
  for i, code in given {
    invariant @feed == old @feed and only_forgets(old @position, @position)
    invariant if given[..i].has(:endpoints(:relative)) { @modes.endpoints is :relative }
    invariant if given[..i].has(:endpoints(:absolute)) { @modes.endpoints is :absolute }
    invariant given[..i].any(done => done is :endpoints(_))
      or @modes.endpoints == old @modes.endpoints
    invariant if given[..i].has(:units(:inch)) { @modes.units is :inch }
    invariant if given[..i].has(:units(:mm)) { @modes.units is :mm }
    invariant given[..i].any(done => done is :units(_)) or @modes.units == old @modes.units

    @apply(code)
  }

  if line.word('F') is some(word) { @feed = feed_in(word) }
  is_lost = was_tracked and @tracked_position() is none

  action = @move(line, given)
  if given.has(:end) { @has_ended = true }
  if action is :stay and is_lost { :travel([]) } else { action }
}

// The tool's Z in millimetres, if it's known. A new tool length doesn't change it.
pub fn Machine.height(self) -> F64? { @position[2].map(z => F64(z) * @modes.units.millimetres) }

fn Machine.tracked_position(self) -> Position? {
  if @is_z_stale { return none }
  [try @position[0], try @position[1], try @position[2]]
}

fn Machine.apply(edit self, code: Code) {
  claim @feed == old @feed and only_forgets(old @position, @position)
  claim @modes.endpoints == if code is :endpoints(measure) { measure } else { old @modes.endpoints }
  claim if succeeds {
    @modes.units == if code is :units(units) { units } else { old @modes.units }
  }

  match code {
    :motion(motion) => @motion = motion
    :plane(plane) => @modes.plane = plane
    :endpoints(measure) => @modes.endpoints = measure
    :centres(measure) => @modes.centres = measure
    :units(units) => if units != @modes.units {
      if @has_cut or @feed is not none or @position.any(axis => axis is not none) {
        fail because("the units can't change once a position or a feed has been given")
      }

      @modes.units = units
    }
    :work_offset(offset) => if offset != @work_offset {
      if @has_cut {
        fail because("the slab is in one work offset, which can't change after a cut")
      }

      @work_offset = offset
      @position = [none; 3]
    }
    :tool_length => @is_z_stale = true
    :tool_change => @position = [none; 3]
    :no_motion | :dwell | :go_home | :machine_coordinates => {}
    :pause_or_switch_off | :end | :harmless | :custom => {}
  }
}

fn Machine.move(edit self, line: Line, given: [Code]) -> Action {
  claim @feed == old @feed and @modes == old @modes
  claim if succeeds and result is :feed(move) {
    is_at(old @position, move.from) and is_at(@position, move.to) and is_given_by(move, line)
  }

  claim if succeeds and result is :feed(move) { @feed == move.feed and @modes == move.modes }
  claim if succeeds and result is :feed(move) { has_own_path(move) }

  has_axes = axis_letters.any(letter => line.has(letter))
  has_centre = centre_letters.any(letter => line.has(letter)) or line.has('R')
  if not has_axes and not has_centre and not given.has(:go_home) { return :stay }
  if given.has(:dwell) {
    fail because("G4 takes its time in P, on a line with no move")
  }

  if given.has(:custom) {
    fail because("one of the machine's own M codes can't share a move's line")
  }

  if given.has(:go_home) {
    // The tool goes home by way of the point that the line gives.
    by_way_of = @rapid(line)
    return :travel([by_way_of, @lose_track(letter => line.has(letter) or not has_axes)])
  }

  motion = @motion else fail because("a move needs G0, G1, G2 or G3")
  if has_centre and motion is :rapid | :straight { fail because("I, J, K and R are only for arcs") }
  if given.has(:machine_coordinates) {
    if motion is not :rapid { fail because("G53 is only supported with G0") }
    return :travel([@lose_track(letter => line.has(letter))])
  }

  if motion is :rapid {
    rapid = @rapid(line)
    is_still = @tracked_position() is not none and rapid.from == rapid.to
    return if is_still { :stay } else { :travel([rapid]) }
  }

  start = @tracked_position()
  @advance(line)
  (some(from), some(to)) = (start, @tracked_position())
    else fail because("it isn't known where this cut starts: give X, Y and Z by G0 first")

  straight = Path { from: @modes.point(from), to: @modes.point(to) }
  if straight.from == straight.to and motion is :straight { return :stay }

  if @has_ended { fail because("there's a cut after the end of the program") }
  feed = @feed else fail because("a cut needs a feed above zero")
  path = if motion is :straight { straight } else { @arc(line, straight, motion is :clockwise) }
  @has_cut = true
  :feed(Move { from, to, path, motion, feed, modes: @modes })
}

fn Machine.rapid(edit self, line: Line) -> Rapid {
  start = @position
  @advance(line)
  @rapid_from(start, letter => line.has(letter))
}

// Moves some of the axes to a place that the program doesn't give.
fn Machine.lose_track(edit self, is_moved: fn(u8) -> Bool) -> Rapid {
  start = @position
  for axis, letter in axis_letters {
    if is_moved(letter) { @position[axis] = none }
  }

  @rapid_from(start, is_moved)
}

fn Machine.rapid_from(self, start: [Coordinate?; 3], is_moved: fn(u8) -> Bool) -> Rapid {
  Rapid {
    from: @modes.known_part(start),
    to: @modes.known_part(@position),
    is_sideways: [0, 1].any(axis => {
      is_moved(axis_letters[axis]) and (start[axis] is none or start[axis] != @position[axis])
    }),
  }
}

fn Machine.advance(edit self, line: Line) {
  for axis in 0..3 { @advance_axis(axis, line) }
}

fn Machine.advance_axis(edit self, axis: Axis, line: Line) {
  word = line.word(axis_letters[axis]) else return
  value = coordinate_in(word)
  if @modes.endpoints is :absolute {
    @position[axis] = value
    if axis == 2 { @is_z_stale = false }
  } else if @position[axis] is some(current) {
    @position[axis] = Coordinate.of(current + value) else fail out_of_range(word)
  }
}

pub fn Machine.arc(self, line: Line, ends: Path, is_clockwise: Bool) -> Path {
  claim if succeeds {
    identical(result.from, ends.from) and identical(result.to, ends.to) and result.arc is not none
  }

  plane = @modes.plane
  (from, to) = (plane.flatten(ends.from), plane.flatten(ends.to))
  if line.has('P') { fail because("an arc with P turns isn't supported") }
  if line.word(centre_letters[plane.normal]) is some(word) and word.value != 0 {
    fail because("{word.name()} isn't in the arc's plane")
  }

  has_offsets = line.has(centre_letters[plane.first]) or line.has(centre_letters[plane.second])
  if has_offsets == line.has('R') { fail because("an arc needs either a centre or a radius") }

  (centre, radius) = if line.word('R') is some(word) {
    if from == to {
      fail because("a full circle needs a centre, and not a radius")
    }

    signed = @millimetres_in(word)
    (paths.centre_by_radius(from, to, signed, is_clockwise), signed.abs())
  } else {
    given = vec2(@centre_on(plane.first, line, from.x), @centre_on(plane.second, line, from.y))
    (given, (from - given).length())
  }

  if radius == 0.0 or centre == from or centre == to { fail because("an arc has no radius") }

  // Controllers differ on how they close this gap, so past the tolerance there's no one path.
  gap = ((to - centre).length() - radius).abs()
  if gap > @tolerance {
    fail because("the arc misses its endpoint by {gap.to_fixed(4)} mm, which is over --tolerance")
  }

  path = paths.arc(ends.from, ends.to, plane, centre, is_clockwise)
  if path.is_ambiguous() {
    fail because("the arc's ends are too close to tell it from a full circle")
  }

  path
}

fn Machine.centre_on(self, axis: Axis, line: Line, start: F64) -> F64 {
  match (line.word(centre_letters[axis]), @modes.centres) {
    (some(word), :relative) => start + @millimetres_in(word)
    (some(word), :absolute) => @millimetres_in(word)
    (none, :relative) => start
    (none, :absolute) => fail because("after G90.1, an arc needs both coordinates of its centre")
  }
}

fn Machine.millimetres_in(self, word: Word) -> F64 {
  F64(coordinate_in(word)) * @modes.units.millimetres
}

fn coordinate_in(word: Word) -> Coordinate {
  Coordinate.of(word.value) else fail out_of_range(word)
}

// Some programs begin with F0, which leaves no feed in force.
fn feed_in(word: Word) -> Feed? {
  if word.value == 0 { return none }
  Feed.of(word.value) else fail out_of_range(word)
}

pub fn out_of_range(word: Word) -> refusal.Refusal { because("{word.name()} is out of range") }
