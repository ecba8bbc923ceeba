// Turns the pieces of a move into legs, which are the shorter moves that replace it, with their
// numbers rounded as they'll be written.
import vectors { vec2 }
import ./feeds { Distance, Stretch }
import ./limits { Limits }
import ./machine { Move, Position, keeps_idle_axes }
import ./numbers { Coordinate, Decimals, Feed }
import ./paths { Arc, FlatPoint, Path }
import ./rounding { Comparison, Rounding, excess_of_leg }

// For a part of an arc, `centre` has the values of its two centre words, such as I and J.
pub data Leg {
  to: Position,
  length: Distance,
  feed: Feed,
  centre: [Coordinate; 2]? = none,
  excess: Int = 0,  // The nanometres that rounding to `decimals` adds to its length, or takes off.
}

// If an arc's ends were closer than this, in millimetres, a controller that rounds them more
// coarsely could take it for a full circle.
const least_arc_opening = 0.02

// If the move can't be split without straying from its path, all of it runs at its slowest feed.
pub fn of_move(move: Move, rounding: Rounding, pieces: [Stretch], limits: Limits) -> List<Leg> {
  require pieces.size > 0
  proved require are_joined(pieces) and rounding.is_for(move.path)

  claim make_up(result, move)
  claim has_feeds_of(result, pieces)
    or (result.size == 1 and every piece in pieces { result[0].feed <= piece.feed })

  // A move is only split if each leg has passed the check against its path.
  claim result.size == 1 or were_checked(result, move, rounding, pieces, limits)

  // The legs are as long as the pieces, and obey whatever they do.
  claim length_of(result) == pieces[pieces.size - 1].to - pieces[0].from
  claim every slowdowns: List<Stretch> {
    if every piece in pieces { feeds.obeys(piece, slowdowns) } {
      obey(result, pieces[0].from, slowdowns)
    }
  }

  if pieces.size > 1 and split(move, rounding, pieces, limits) is some(legs) {
    proof start_together(legs, pieces)
    return legs
  }

  proof fill_their_span(pieces)
  slowest = pieces.min_by(piece => piece.feed) else panic("there's at least one piece")
  length = pieces.sum(piece => piece.to - piece.from)
  [Leg { to: move.to, length, feed: slowest.feed, excess: rounding.excess }]
}

// Whether the legs end at the move's endpoint, and none shifts an axis that the move leaves alone.
pub spec fn make_up(legs: [Leg], move: Move) -> Bool {
  legs.size > 0
    and legs[legs.size - 1].to == move.to
    and every leg in legs { keeps_idle_axes(leg.to, move) }
}

pub spec fn are_joined(pieces: [Stretch]) -> Bool {
  every i in 1..pieces.size { pieces[i - 1].to == pieces[i].from }
}

spec fn has_feeds_of(legs: [Leg], pieces: [Stretch]) -> Bool {
  legs.size == pieces.size and every i in 0..legs.size { legs[i].feed == pieces[i].feed }
}

spec fn has_lengths_of(legs: [Leg], pieces: [Stretch]) -> Bool {
  legs.size == pieces.size
    and every i in 0..legs.size { legs[i].length == pieces[i].to - pieces[i].from }
}

pub spec fn length_of(legs: [Leg]) -> Int { legs.sum(leg => leg.length) }

// Whether the legs, laid end to end from `start`, are slow enough wherever they meet a slowdown.
pub spec fn obey(legs: [Leg], start: Int, slowdowns: [Stretch]) -> Bool {
  every i, leg in legs {
    every slowdown in slowdowns {
      from = start + length_of(legs[..i])
      if slowdown.from < from + leg.length and from < slowdown.to { leg.feed <= slowdown.feed }
    }
  }
}

spec fn were_checked(
  legs: [Leg],
  move: Move,
  rounding: Rounding,
  pieces: [Stretch],
  limits: Limits,
) -> Bool {
  legs.size <= pieces.size and every i, leg in legs {
    from = if i == 0 { move.from } else { legs[i - 1].to }
    (first, last) = (fraction_at(pieces[i].from, pieces), fraction_at(pieces[i].to, pieces))
    path_of(move, from, leg) is some(written)
      and rounding.allows(Comparison { written, programmed: move.path, first, last }, limits)
  }
}

fn fraction_at(place: Distance, pieces: [Stretch]) -> F64 {
  F64(place - pieces[0].from) / F64(pieces[pieces.size - 1].to - pieces[0].from)
}

fn split(move: Move, rounding: Rounding, pieces: [Stretch], limits: Limits) -> List<Leg>? {
  require pieces.size > 0

  claim if result is some(legs) {
    has_feeds_of(legs, pieces) and has_lengths_of(legs, pieces) and make_up(legs, move)
  }

  claim if result is some(legs) { were_checked(legs, move, rounding, pieces, limits) }

  var legs = List<Leg>(), from = move.from
  for i, piece in pieces {
    invariant legs.size == i and from == if i == 0 { move.from } else { legs[i - 1].to }

    (first, last) = (fraction_at(piece.from, pieces), fraction_at(piece.to, pieces))
    to = if i == pieces.size - 1 {
      move.to
    } else {
      try rounding.new_point(move, last, pieces[0].from, pieces[i + 1], limits.decimals)
    }

    var leg = Leg { to, length: piece.to - piece.from, feed: piece.feed }
    if move.path.arc is some(arc) {
      leg.centre = try centre_words(move, arc, from, limits.decimals)
    }

    written = try path_of(move, from, leg)
    comparison = Comparison { written, programmed: move.path, first, last }
    if not rounding.allows(comparison, limits) { return none }
    leg.excess = excess_of_leg(written, leg.length, limits.decimals)
    legs.push(leg)
    from = to
  }

  legs
}

// The point that an arc's centre words are measured from.
fn centre_origin(move: Move, from: Position) -> FlatPoint {
  match move.modes.centres {
    :relative => move.modes.plane.flatten(move.modes.point(from))
    :absolute => vec2(0.0, 0.0)
  }
}

fn centre_words(move: Move, arc: Arc, from: Position, decimals: Decimals?) -> [Coordinate; 2]? {
  offset = arc.centre - centre_origin(move, from)
  [try move.modes.units.round(offset.x, decimals), try move.modes.units.round(offset.y, decimals)]
}

// The path that a controller will make of the leg, or none if it might be misread.
fn path_of(move: Move, from: Position, leg: Leg) -> Path? {
  ends = Path { from: move.modes.point(from), to: move.modes.point(leg.to) }
  [first, second] = leg.centre else return ends
  plane = move.modes.plane
  if plane.flatten(ends.to - ends.from).length() < least_arc_opening { return none }

  centre = centre_origin(move, from) + vec2(F64(first), F64(second)) * move.modes.units.millimetres
  path = paths.arc(ends.from, ends.to, plane, centre, move.motion is :clockwise)
  if path.is_ambiguous() { none } else { path }
}

proof fn start_together(legs: [Leg], pieces: [Stretch]) {
  require pieces.size > 0, are_joined(pieces), has_lengths_of(legs, pieces)

  claim every i in 0..legs.size { pieces[0].from + length_of(legs[..i]) == pieces[i].from }
  claim pieces[0].from + length_of(legs) == pieces[pieces.size - 1].to

  if legs.size > 1 {
    start_together(legs[..legs.size - 1], pieces[..legs.size - 1])
  }
}

proof fn fill_their_span(pieces: [Stretch]) {
  require pieces.size > 0, are_joined(pieces)

  claim pieces.sum(piece => piece.to - piece.from) == pieces[pieces.size - 1].to - pieces[0].from
  claim every other: Stretch {
    if other.from < pieces[pieces.size - 1].to and pieces[0].from < other.to {
      any piece in pieces { other.from < piece.to and piece.from < other.to }
    }
  }

  if pieces.size > 1 { fill_their_span(pieces[..pieces.size - 1]) }
}
