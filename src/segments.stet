// Works out in floats where a straight move is near a side. No claim relies on these answers.
import ./paths { FlatPoint }

// A part of a straight move, in fractions of the way along it.
pub data Fractions { from: F64, to: F64 }

const whole = Fractions { from: 0.0, to: 1.0 }

fn Fractions.shared_with(self, other: Fractions) -> Fractions? {
  common = Fractions { from: max(@from, other.from), to: min(@to, other.to) }
  if common.from <= common.to { common } else { none }
}

// The part of a move where a value that changes steadily, from `start` to `end`, is in a range.
fn part_between(start: F64, end: F64, low: F64, high: F64) -> Fractions? {
  if start == end {
    return if low <= start <= high { whole } else { none }
  }

  (a, b) = ((low - start) / (end - start), (high - start) / (end - start))
  whole.shared_with(Fractions { from: min(a, b), to: max(a, b) })
}

pub data Segment { from: FlatPoint, to: FlatPoint }

pub fn Segment.point_at(self, fraction: F64) -> FlatPoint { @from + (@to - @from) * fraction }

// What's near a side is convex, so a move is near it in one part at most.
pub fn Segment.part_near(self, side: Segment, reach: F64) -> Fractions? {
  ends = hull(@part_near_point(side.from, reach), @part_near_point(side.to, reach))
  hull(ends, @part_beside(side, reach))
}

fn hull(first: Fractions?, second: Fractions?) -> Fractions? {
  (some(a), some(b)) = (first, second) else return first else second
  Fractions { from: min(a.from, b.from), to: max(a.to, b.to) }
}

fn Segment.part_near_point(self, point: FlatPoint, reach: F64) -> Fractions? {
  (along, offset) = (@to - @from, point - @from)
  length = along.length()
  if length == 0.0 {
    return if offset.length() <= reach { whole } else { none }
  }

  (ahead, aside) = (along.dot(offset) / length, along.cross(offset) / length)
  if aside.abs() > reach { return none }
  half = (reach * reach - aside * aside).sqrt()
  part_between(0.0, length, ahead - half, ahead + half)
}

// This leaves out what's beyond the ends of the side.
fn Segment.part_beside(self, side: Segment, reach: F64) -> Fractions? {
  along = try (side.to - side.from).normalize()
  (start, end) = (@from - side.from, @to - side.from)
  level = try part_between(along.dot(start), along.dot(end), 0.0, (side.to - side.from).length())
  level.shared_with(try part_between(along.cross(start), along.cross(end), -reach, reach))
}

// The shortest way to this segment from a side that it doesn't cross.
pub fn Segment.gap_from(self, side: Segment) -> FlatPoint {
  var gap = side.gap_to(@from)
  for other in [side.gap_to(@to), -@gap_to(side.from), -@gap_to(side.to)] {
    if other.length_squared() < gap.length_squared() { gap = other }
  }

  gap
}

fn Segment.gap_to(self, point: FlatPoint) -> FlatPoint {
  (along, offset) = (@to - @from, point - @from)
  if along.length_squared() == 0.0 { return offset }
  offset - along * (along.dot(offset) / along.length_squared()).clamp(0.0, 1.0)
}
