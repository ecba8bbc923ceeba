// Remembers the slowdowns along one cut, from when they're found until their moves are released.
import ./feeds { Distance, Stretch }
import ./numbers { Feed }

pub type Schedule {
  // The moves before this distance have gone to the cutter, so it's too late to slow them.
  pub readonly released: Distance = 0,

  // This stays short however long the cut is: it merges slowdowns, and drops those that are past.
  ahead: List<Stretch> = [],
  pub readonly requested: ProofOnly<List<Stretch>> = proof_only([]),
}
  claim every slowdown in @requested {
    slowdown.to <= @released or any kept in @ahead { includes(kept, slowdown) }
  }

spec fn includes(outer: Stretch, inner: Stretch) -> Bool {
  outer.feed == inner.feed and outer.from <= inner.from and inner.to <= outer.to
}

// Whether one slowdown that's been requested covers this part of the cut, at this feed or lower.
pub spec fn Schedule.covers(self, from: Int, to: Int, feed: Feed) -> Bool {
  from >= to or any slowdown in @requested {
    slowdown.from <= from and to <= slowdown.to and slowdown.feed <= feed
  }
}

pub fn Schedule.new() -> Schedule { Schedule {} }

pub fn Schedule.slow(edit self, slowdown: Stretch) {
  // If the look-ahead were ever too short, this stops the program before the move at fault is sent.
  require slowdown.from >= @released

  claim @requested == old @requested + [slowdown] and @released == old @released

  add_merging(edit @ahead, slowdown)
  @requested = proof_only(@requested + [slowdown])
}

fn add_merging(edit slowdowns: List<Stretch>, new: Stretch) {
  claim any kept in slowdowns { includes(kept, new) }
  claim slowdowns.size >= (old slowdowns).size
  claim every i in 0..(old slowdowns).size { includes(slowdowns[i], (old slowdowns)[i]) }

  found = slowdowns.find_last_where(
    other => other.feed == new.feed and other.from <= new.to and new.from <= other.to
  )
  if found is some(i) {
    other = slowdowns[i]
    slowdowns[i] = Stretch { ..new, from: min(other.from, new.from), to: max(other.to, new.to) }
  } else {
    slowdowns.push(new)
  }
}

// Returns the pieces of the next move in the cut.
pub fn Schedule.release(edit self, move: Stretch) -> List<Stretch> {
  require move.from == @released

  claim feeds.joins(result, move.from, move.to)
  claim every piece in result { piece.feed <= move.feed }

  // No piece runs faster than any slowdown that was ever requested for any part of it.
  claim every piece in result { feeds.obeys(piece, @requested) }
  claim @requested == old @requested and @released == move.to

  pieces = feeds.pieces(move, @ahead)
  @ahead.retain(slowdown => slowdown.to > move.to)
  @released = move.to
  pieces
}
