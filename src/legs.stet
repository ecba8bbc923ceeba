// Turns the pieces of a move into legs, which are the shorter moves that replace it, with their
// numbers rounded as they'll be written.
import vectors { vec2 }
import ./feeds { Distance, Stretch }
import ./hazards { Hazard }
import ./limits { Limits }
import ./machine { Move, Position }
import ./numbers { Coordinate, Decimals, Feed }
import ./paths { Arc, FlatPoint, Path }

// For a part of an arc, `centre` has the values of its two centre words, such as I and J.
pub data Leg {
  to: Position,
  length: Distance,
  feed: Feed,
  centre: [Coordinate; 2]? = none,
  excess: Int = 0,  // The nanometres that rounding to `decimals` adds to its length, or takes off.
}

// If an arc's ends were closer than this, in millimetres, a controller that rounds them more
// coarsely could take it for a full circle.
const least_arc_opening = 0.02

// If the move can't be split without straying from its path, all of it runs at its slowest feed.
// `excess` is that of the move's own line, for when it isn't split. No new point is rounded back
// into one of the `places`.
pub fn of_move(
  move: Move,
  pieces: [Stretch],
  limits: Limits,
  excess: Int = 0,
  places: [Hazard] = [],
) -> List<Leg> {
  require pieces.size > 0
  proved require are_joined(pieces)

  claim make_up(result, move)
  claim has_feeds_of(result, pieces)
    or (result.size == 1 and every piece in pieces { result[0].feed <= piece.feed })

  // A move is only split if each leg has passed the check against its path.
  claim result.size == 1 or were_checked(result, move, pieces, limits)

  // The legs are as long as the pieces, and obey whatever they do.
  claim length_of(result) == pieces[pieces.size - 1].to - pieces[0].from
  claim every slowdowns: List<Stretch> {
    if every piece in pieces { feeds.obeys(piece, slowdowns) } {
      obey(result, pieces[0].from, slowdowns)
    }
  }

  if pieces.size > 1 and split(move, pieces, places, limits) is some(legs) {
    proof start_together(legs, pieces)
    return legs
  }

  proof fill_their_span(pieces)
  slowest = pieces.min_by(piece => piece.feed) else panic("there's at least one piece")
  length = pieces.sum(piece => piece.to - piece.from)
  [Leg { to: move.to, length, feed: slowest.feed, excess }]
}

// Whether the legs end at the move's endpoint, and none shifts an axis that the move leaves alone.
pub spec fn make_up(legs: [Leg], move: Move) -> Bool {
  legs.size > 0
    and legs[legs.size - 1].to == move.to
    and every leg in legs { keeps_idle_axes(leg.to, move) }
}

pub spec fn keeps_idle_axes(position: Position, move: Move) -> Bool {
  every axis in 0..3 {
    move.from[axis] != move.to[axis]
      or move.path.turns_on(axis)
      or position[axis] == move.from[axis]
  }
}

pub spec fn are_joined(pieces: [Stretch]) -> Bool {
  every i in 1..pieces.size { pieces[i - 1].to == pieces[i].from }
}

spec fn has_feeds_of(legs: [Leg], pieces: [Stretch]) -> Bool {
  legs.size == pieces.size and every i in 0..legs.size { legs[i].feed == pieces[i].feed }
}

spec fn has_lengths_of(legs: [Leg], pieces: [Stretch]) -> Bool {
  legs.size == pieces.size
    and every i in 0..legs.size { legs[i].length == pieces[i].to - pieces[i].from }
}

pub spec fn length_of(legs: [Leg]) -> Int { legs.sum(leg => leg.length) }

// Whether the legs, laid end to end from `start`, are slow enough wherever they meet a slowdown.
pub spec fn obey(legs: [Leg], start: Int, slowdowns: [Stretch]) -> Bool {
  every i, leg in legs {
    every slowdown in slowdowns {
      from = start + length_of(legs[..i])
      if slowdown.from < from + leg.length and from < slowdown.to { leg.feed <= slowdown.feed }
    }
  }
}

spec fn were_checked(legs: [Leg], move: Move, pieces: [Stretch], limits: Limits) -> Bool {
  legs.size <= pieces.size and every i, leg in legs {
    from = if i == 0 { move.from } else { legs[i - 1].to }
    (first, last) = (fraction_at(pieces[i].from, pieces), fraction_at(pieces[i].to, pieces))
    path_of(move, from, leg) is some(path) and follows(path, move.path, first, last, limits)
  }
}

fn fraction_at(place: Distance, pieces: [Stretch]) -> F64 {
  F64(place - pieces[0].from) / F64(pieces[pieces.size - 1].to - pieces[0].from)
}

fn split(move: Move, pieces: [Stretch], places: [Hazard], limits: Limits) -> List<Leg>? {
  require pieces.size > 0

  claim if result is some(legs) {
    has_feeds_of(legs, pieces) and has_lengths_of(legs, pieces) and make_up(legs, move)
  }

  claim if result is some(legs) { were_checked(legs, move, pieces, limits) }

  var legs = List<Leg>(), from = move.from
  for i, piece in pieces {
    invariant legs.size == i and from == if i == 0 { move.from } else { legs[i - 1].to }

    (first, last) = (fraction_at(piece.from, pieces), fraction_at(piece.to, pieces))
    to = if i == pieces.size - 1 {
      move.to
    } else {
      try end_of(i, move, pieces, places, limits.decimals)
    }

    var leg = Leg { to, length: piece.to - piece.from, feed: piece.feed }
    if move.path.arc is some(arc) {
      leg.centre = try centre_words(move, arc, from, limits.decimals)
    }

    path = try path_of(move, from, leg)
    if not follows(path, move.path, first, last, limits) { return none }
    if limits.decimals is not none { leg.excess = feeds.distance(path.length()) - leg.length }
    legs.push(leg)
    from = to
  }

  legs
}

// The new point after piece `i`. It's the nearest, unless that leaves part of a place too fast.
fn end_of(
  i: Int,
  move: Move,
  pieces: [Stretch],
  places: [Hazard],
  decimals: Decimals?,
) -> Position? {
  claim if result is some(position) { keeps_idle_axes(position, move) }

  (piece, next) = (pieces[i], pieces[i + 1])
  var position = try position_at(move, fraction_at(piece.to, pieces), decimals)
  axis = move.path.only_axis() else return position
  reached = pieces[0].from + feeds.distance((move.modes.point(position) - move.path.from).length())
  falls_short = places.any(place => {
    place.from <= piece.to
      and reached < min(place.to, piece.to)
      and move.modes.units.feed(place.limit, decimals) < next.feed
  })

  step = numbers.last_place(decimals)
  if falls_short and move.to[axis] > move.from[axis] { position[axis] += step }
  if falls_short and move.to[axis] < move.from[axis] { position[axis] -= step }
  position
}

fn position_at(move: Move, fraction: F64, decimals: Decimals?) -> Position? {
  claim if result is some(position) { keeps_idle_axes(position, move) }

  point = move.path.point_at(fraction)
  var position = move.from
  for axis in 0..3 {
    if move.from[axis] != move.to[axis] or move.path.turns_on(axis) {
      position[axis] = try move.modes.units.round(point.component(axis), decimals)
    }
  }

  position
}

// The point that an arc's centre words are measured from.
fn centre_origin(move: Move, from: Position) -> FlatPoint {
  match move.modes.centres {
    :relative => move.modes.plane.flatten(move.modes.point(from))
    :absolute => vec2(0.0, 0.0)
  }
}

fn centre_words(move: Move, arc: Arc, from: Position, decimals: Decimals?) -> [Coordinate; 2]? {
  offset = arc.centre - centre_origin(move, from)
  [try move.modes.units.round(offset.x, decimals), try move.modes.units.round(offset.y, decimals)]
}

// The path that a controller will make of the leg, or none if it might be misread.
fn path_of(move: Move, from: Position, leg: Leg) -> Path? {
  ends = Path { from: move.modes.point(from), to: move.modes.point(leg.to) }
  [first, second] = leg.centre else return ends
  plane = move.modes.plane
  if plane.flatten(ends.to - ends.from).length() < least_arc_opening { return none }

  centre = centre_origin(move, from) + vec2(F64(first), F64(second)) * move.modes.units.millimetres
  path = paths.arc(ends.from, ends.to, plane, centre, move.motion is :clockwise)
  if path.is_ambiguous() { none } else { path }
}

// Compares a leg with its part of the original.
fn follows(leg: Path, original: Path, first: F64, last: F64, limits: Limits) -> Bool {
  if limits.decimals is none {
    return leg.is_well_within(limits.tolerance, original, first, last)
  }

  // A wide tolerance mustn't let rounding swallow a lead or a short leg, or put a corner in a move.
  most_shift = min(limits.lead, original.length() * (last - first)) / 10.0

  // Along one axis, a new point stays on the path however far it shifts.
  if original.only_axis() is not none {
    return leg.is_near_at_steps(8, most_shift + 1e-9, original, first, last)
  }

  room = min(limits.room_to_round(is_arc: original.arc is not none), most_shift)
  (leg.arc?.widening else 0.0).abs() <= limits.tolerance
    and leg.is_within(room, original, first, last)
}

proof fn start_together(legs: [Leg], pieces: [Stretch]) {
  require pieces.size > 0, are_joined(pieces), has_lengths_of(legs, pieces)

  claim every i in 0..legs.size { pieces[0].from + length_of(legs[..i]) == pieces[i].from }
  claim pieces[0].from + length_of(legs) == pieces[pieces.size - 1].to

  if legs.size > 1 {
    start_together(legs[..legs.size - 1], pieces[..legs.size - 1])
  }
}

proof fn fill_their_span(pieces: [Stretch]) {
  require pieces.size > 0, are_joined(pieces)

  claim pieces.sum(piece => piece.to - piece.from) == pieces[pieces.size - 1].to - pieces[0].from
  claim every other: Stretch {
    if other.from < pieces[pieces.size - 1].to and pieces[0].from < other.to {
      any piece in pieces { other.from < piece.to and piece.from < other.to }
    }
  }

  if pieces.size > 1 { fill_their_span(pieces[..pieces.size - 1]) }
}
