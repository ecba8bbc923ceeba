// Finds which parts of a straight move are near a shape on the slab, as seen from above.
import ./boxes { BoxTree }
import ./clearance { Spot, spot }
import ./feeds
import ./paths { FlatPoint }

// A part of a straight move, in fractions of the way along it.
pub data Part { from: F64, to: F64 }

pub const whole = Part { from: 0.0, to: 1.0 }

pub fn Part.shared_with(self, other: Part) -> Part? {
  common = Part { from: max(@from, other.from), to: min(@to, other.to) }
  if common.from <= common.to { common } else { none }
}

// The part of a move where a value that changes steadily, from `start` to `end`, is in a range.
pub fn part_between(start: F64, end: F64, low: F64, high: F64) -> Part? {
  if start == end {
    return if low <= start <= high { whole } else { none }
  }

  (a, b) = ((low - start) / (end - start), (high - start) / (end - start))
  whole.shared_with(Part { from: min(a, b), to: max(a, b) })
}

pub data Segment { from: FlatPoint, to: FlatPoint }

fn Segment.point_at(self, fraction: F64) -> FlatPoint { @from + (@to - @from) * fraction }

fn Segment.part_near_point(self, point: FlatPoint, reach: F64) -> Part? {
  (along, offset) = (@to - @from, point - @from)
  length = along.length()
  if length == 0.0 {
    return if offset.length() <= reach { whole } else { none }
  }

  (ahead, aside) = (along.dot(offset) / length, along.cross(offset) / length)
  if aside.abs() > reach { return none }
  half = (reach * reach - aside * aside).sqrt()
  part_between(0.0, length, ahead - half, ahead + half)
}

// This leaves out what's beyond the ends of the side.
fn Segment.part_beside(self, side: Segment, reach: F64) -> Part? {
  along = try (side.to - side.from).normalize()
  (start, end) = (@from - side.from, @to - side.from)
  level = try part_between(along.dot(start), along.dot(end), 0.0, (side.to - side.from).length())
  level.shared_with(try part_between(along.cross(start), along.cross(end), -reach, reach))
}

// One or more closed loops of sides.
pub type Polygon { sides: List<Segment>, tree: BoxTree }

// The last corner joins the first.
pub fn Polygon.new(corners: [FlatPoint]) -> Polygon {
  var sides = List<Segment>()
  for i, from in corners {
    sides.push(Segment { from, to: corners[(i + 1) % corners.size] })
  }

  with_sides(sides)
}

pub fn joined(polygons: [Polygon]) -> Polygon {
  with_sides(polygons.flat_map(polygon => polygon.sides))
}

fn with_sides(take sides: List<Segment>) -> Polygon {
  tree = BoxTree(sides.map(side => boxes.around(spot(side.from), spot(side.to))))
  Polygon { sides, tree }
}

// The parts of the move that are within reach of a side, in order. None of them touch.
pub fn Polygon.parts_near(self, move: Segment, reach: F64) -> List<Part> {
  var parts = List<Part>()
  swept = boxes.around(spot(move.from), spot(move.to), Size(feeds.nanometres(reach)))
  for i in @tree.overlapping(swept) {
    if move.part_near_point(@sides[i].from, reach) is some(part) { parts.push(part) }
    if move.part_beside(@sides[i], reach) is some(part) { parts.push(part) }
  }

  merged(parts)
}

// The same, along with the parts that are inside the shape.
pub fn Polygon.parts_near_or_inside(self, move: Segment, reach: F64) -> List<Part> {
  near = @parts_near(move, reach)

  // A gap between those parts crosses no side, so its middle speaks for all of it.
  var parts = copy near
  for i in 0..=near.size {
    from = if i == 0 { 0.0 } else { near[i - 1].to }
    to = if i == near.size { 1.0 } else { near[i].from }
    if from < to and @encloses(move.point_at((from + to) / 2.0)) { parts.push(Part { from, to }) }
  }

  merged(parts)
}

// This counts windings, so that a shape that crosses itself has no gap where it overlaps.
fn Polygon.encloses(self, point: FlatPoint) -> Bool {
  var windings = 0
  from = spot(point)
  for i in @tree.overlapping(boxes.around(from, Spot { ..from, x: 1 << 50 })) {
    side = @sides[i]
    is_left = (side.to - side.from).cross(point - side.from) > 0.0
    if side.from.y <= point.y < side.to.y and is_left { windings += 1 }
    if side.to.y <= point.y < side.from.y and not is_left { windings -= 1 }
  }

  windings != 0
}

fn merged(take parts: List<Part>) -> List<Part> {
  parts.sort_by(part => part.from)
  var result = List<Part>()
  for part in parts {
    if edit result.last() is some(last) and part.from <= last.to {
      last.to = max(last.to, part.to)
    } else {
      result.push(part)
    }
  }

  result
}
