// Decides where a move is split, and how fast each piece runs. This knows nothing of shapes: a
// place is just a distance along the cut, in whole nanometres.
import ./numbers { Feed }

pub type Distance = Int where 0 <= it <= 1 << 62

// A length along the cut, which is never negative. For a coordinate, use `clearance.nanometres`.
pub fn distance(millimetres: F64) -> Distance {
  (millimetres * 1e6).round().to_int(0, 1 << 62)
    else panic("a length is bounded by its coordinates")
}

// A split never leaves a piece under 0.1 mm. A sliver would stall the controller, and a sliver of
// an arc could round to a full circle.
pub const shortest_piece = 100_000

// A part of the cut, with the feed that it runs at or mustn't exceed.
pub data Stretch { from: Distance, to: Distance, feed: Feed } where from < to

pub fn Stretch.overlaps(self, from: Int, to: Int) -> Bool { @from < to and from < @to }

// The distance after this many of `count` equal steps.
pub fn Stretch.at_step(self, step: Int, count: Int) -> Distance {
  require 0 <= step <= count and count > 0

  @from + Int(i128(@to - @from) * step / count)
}

// Whether the slowdown is the reason for running at this feed here. It may be a little way off,
// since what would have been a sliver is slowed too.
spec fn explains(slowdown: Stretch, at: Int, feed: Feed) -> Bool {
  slowdown.feed == feed
    and slowdown.from - 2 * shortest_piece < at < slowdown.to + 2 * shortest_piece
}

spec fn is_needed(piece: Stretch, programmed: Feed, slowdowns: [Stretch]) -> Bool {
  piece.feed == programmed or every at in piece.from..piece.to {
    any slowdown in slowdowns { explains(slowdown, at, piece.feed) }
  }
}

pub spec fn obeys(piece: Stretch, slowdowns: [Stretch]) -> Bool {
  every slowdown in slowdowns {
    if slowdown.from < piece.to and piece.from < slowdown.to { piece.feed <= slowdown.feed }
  }
}

// Whether the pieces run from one distance to the other, with no gap and no overlap.
pub spec fn joins(pieces: [Stretch], from: Int, to: Int) -> Bool {
  pieces.size > 0
    and pieces[0].from == from
    and pieces[pieces.size - 1].to == to
    and every i in 1..pieces.size { pieces[i - 1].to == pieces[i].from }
}

// Returns the first piece of what's left of a move.
fn first_piece(rest: Stretch, slowdowns: [Stretch]) -> Stretch {
  claim result.from == rest.from and result.to <= rest.to and result.feed <= rest.feed
  claim result.to == rest.to or rest.from + shortest_piece <= result.to <= rest.to - shortest_piece
  claim obeys(result, slowdowns)
  claim is_needed(result, rest.feed, slowdowns)

  to = piece_end(rest, next_change(rest, slowdowns))
  var feed = rest.feed
  for slowdown in slowdowns {
    if slowdown.overlaps(rest.from, to) and slowdown.feed < feed { feed = slowdown.feed }
  }

  Stretch { from: rest.from, to, feed }
}

// Returns where a slowdown next starts or ends, or else the end of the move.
fn next_change(rest: Stretch, slowdowns: [Stretch]) -> Distance {
  claim rest.from < result <= rest.to
  claim every slowdown in slowdowns {
    not (rest.from < slowdown.from < result) and not (rest.from < slowdown.to < result)
  }

  var change = rest.to
  for slowdown in slowdowns {
    if rest.from < slowdown.from < change { change = slowdown.from }
    if rest.from < slowdown.to < change { change = slowdown.to }
  }

  change
}

// Moves a split away from either end, so that it leaves no sliver.
fn piece_end(rest: Stretch, change: Distance) -> Distance {
  if change >= rest.to or rest.to - rest.from < 2 * shortest_piece { return rest.to }
  change.clamp(rest.from + shortest_piece, rest.to - shortest_piece)
}

// Splits a move, whose feed is the programmed one, wherever the slowdowns change its feed.
pub fn pieces(move: Stretch, slowdowns: [Stretch]) -> List<Stretch> {
  claim joins(result, move.from, move.to)
  claim every piece in result { piece.feed <= move.feed }
  claim every piece in result { obeys(piece, slowdowns) }
  claim every piece in result { is_needed(piece, move.feed, slowdowns) }
  claim result.size == 1 or every piece in result { piece.to - piece.from >= shortest_piece }

  var done = List<Stretch>(), open = first_piece(move, slowdowns)
  while open.to < move.to {
    // What follows the open piece isn't a sliver.
    invariant open.to == move.to or open.to <= move.to - shortest_piece

    // Nor is the open piece, unless the whole move is.
    invariant open.to - open.from >= shortest_piece or (done.is_empty() and open.to == move.to)

    next = first_piece(Stretch { ..move, from: open.to }, slowdowns)
    if next.feed == open.feed {
      open = Stretch { ..open, to: next.to }
    } else {
      done.push(open)
      open = next
    }
  }

  done.push(open)
  done
}
