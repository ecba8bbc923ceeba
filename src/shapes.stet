// Finds which parts of a straight move are near a shape on the slab, as seen from above.
import vectors { vec2 }
import ./boxes { Bounds, BoxTree }
import ./clearance { Direction, Part, Pass, Side, Spot }
import ./paths { FlatPoint }
import ./segments { Fractions, Segment }

pub spec fn covers(parts: [Part], at: Int) -> Bool {
  any part in parts { part.has(at) }
}

// The nearest steps to these fractions of a pass.
fn in_steps(fractions: Fractions, pass: Pass) -> Part {
  Part { from: step_at(fractions.from, pass), to: step_at(fractions.to, pass) }
}

fn step_at(fraction: F64, pass: Pass) -> Int {
  (F64(pass.steps) * fraction).round().to_int() else panic("a fraction is from 0 to 1")
}

fn segment(from: Spot, to: Spot) -> Segment { Segment { from: from.point(), to: to.point() } }

// One or more closed loops of sides.
pub type Polygon { pub readonly sides: List<Side>, tree: BoxTree }
  claim @tree.boxes == @sides.map(side => boxes.around(side.from, side.to))

// The last corner joins the first.
pub fn Polygon.new(corners: [FlatPoint]) -> Polygon {
  var sides = List<Side>()
  for i, from in corners {
    to = corners[(i + 1) % corners.size]
    sides.push(Side { from: clearance.spot(from), to: clearance.spot(to) })
  }

  with_sides(sides)
}

pub fn joined(polygons: [Polygon]) -> Polygon {
  with_sides(polygons.flat_map(polygon => polygon.sides))
}

fn with_sides(take sides: List<Side>) -> Polygon {
  tree = BoxTree(sides.map(side => boxes.around(side.from, side.to)))
  Polygon { sides, tree }
}

pub spec fn Polygon.is_near(self, pass: Pass, at: Int, reach: Int) -> Bool {
  any side in @sides { clearance.is_near(pass, at, side, reach) }
}

// The box around the shape. One with no sides has nothing to be near, so any box will do.
pub fn Polygon.bounds(self) -> Bounds {
  claim every side in @sides { result.contains(boxes.around(side.from, side.to)) }

  @tree.bounds() else Bounds { west: 0, east: 0, south: 0, north: 0 }
}

pub proof fn is_near_only_in_bounds(
  shape: Polygon,
  pass: Pass,
  at: Int,
  reach: Size,
  area: Bounds,
) {
  require 0 <= at <= pass.steps, area.contains(boxes.around(pass.from, pass.to, reach))

  claim if shape.is_near(pass, at, reach) { shape.bounds().overlaps(area) }

  prove every side in shape.sides {
    if clearance.is_near(pass, at, side, reach) { boxes.around(side.from, side.to).overlaps(area) }
  } by {
    clearance.is_near_only_in_box(pass, at, side, reach)
  }
}

// The parts of the pass that are within reach of a side, widened by the margin. They're in order,
// and none of them touch.
pub fn Polygon.parts_near(self, pass: Pass, reach: Size, margin: Size) -> List<Part> {
  claim every at in 0..=pass.steps { not @is_near(pass, at, reach) or covers(result, at) }

  area = boxes.around(pass.from, pass.to, reach + margin)
  nearby = @tree.overlapping(area)
  prove every at in 0..=pass.steps {
    every item, side in @sides {
      if clearance.is_near(pass, at, side, reach) { nearby.has(item) }
    }
  } by {
    clearance.is_near_only_in_box(pass, at, side, reach)
  }

  if nearby.is_empty() { return [] }

  // Most of the sides in a long pass's box are well off to its left or its right.
  travel = pass.to.point() - pass.from.point()
  aside = clearance.direction(vec2(-travel.y, travel.x))
  var parts = List<Part>()
  for i, item in nearby {
    invariant every at in 0..=pass.steps {
      every done in nearby[..i] {
        if 0 <= done < @sides.size and clearance.is_near(pass, at, @sides[done], reach) {
          covers(parts, at)
        }
      }
    }

    side = @sides[item]
    if aside is some(left) and is_aside(pass, side, reach + margin, left) { continue }
    if part_near(pass, side, reach, margin) is some(part) { parts.push(part) }
  }

  merged(parts)
}

fn is_aside(pass: Pass, side: Side, reach: Size, left: Direction) -> Bool {
  clearance.is_clear(pass, pass.whole(), side, reach, left)
    or clearance.is_clear(pass, pass.whole(), side, reach, Direction { x: -left.x, y: -left.y })
}

// Floats find the part, and the margin leaves room to check exactly that the rest is clear. If that
// check ever fails, the whole pass counts as near.
pub fn part_near(pass: Pass, side: Side, reach: Size, margin: Size) -> Part? {
  claim every at in 0..=pass.steps {
    if clearance.is_near(pass, at, side, reach) { result is some(part) and part.has(at) }
  }

  whole = pass.whole()
  found = segment(pass.from, pass.to).part_near(segment(side.from, side.to), F64(reach + margin))
  fractions = found else return if is_clear(pass, whole, side, reach) { none } else { whole }
  part = in_steps(fractions, pass)
  if part.from > 0 and not is_clear(pass, Part { ..whole, to: part.from }, side, reach) {
    return whole
  }

  if part.to < whole.to and not is_clear(pass, Part { ..whole, from: part.to }, side, reach) {
    return whole
  }

  part
}

fn is_clear(pass: Pass, part: Part, side: Side, reach: Size) -> Bool {
  claim if result {
    every at in part.from..=part.to { not clearance.is_near(pass, at, side, reach) }
  }

  along = Segment { from: point_at(pass, part.from), to: point_at(pass, part.to) }
  away = clearance.direction(along.gap_from(segment(side.from, side.to))) else return false
  clearance.is_clear(pass, part, side, reach, away)
}

pub fn point_at(pass: Pass, at: Int) -> FlatPoint {
  segment(pass.from, pass.to).point_at(F64(at) / F64(pass.steps))
}

// The same as `parts_near`, along with the parts that are inside the shape.
pub fn Polygon.parts_near_or_inside(self, pass: Pass, reach: Size, margin: Size) -> List<Part> {
  claim every at in 0..=pass.steps { not @is_near(pass, at, reach) or covers(result, at) }

  near = @parts_near(pass, reach, margin)

  // A gap between those parts crosses no side, so its middle speaks for all of it.
  var parts = copy near
  for i in 0..=near.size {
    from = if i == 0 { 0 } else { near[i - 1].to }
    to = if i == near.size { pass.steps } else { near[i].from }
    if from < to and @encloses(point_at(pass, (from + to) / 2)) { parts.push(Part { from, to }) }
  }

  merged(parts)
}

// This counts windings, so that a shape that goes round twice has no gap where it overlaps.
fn Polygon.encloses(self, point: FlatPoint) -> Bool {
  var windings = 0
  for i in @tree.overlapping(boxes.east_of(clearance.spot(point / 1e6))) {
    side = segment(@sides[i].from, @sides[i].to)
    is_left = (side.to - side.from).cross(point - side.from) > 0.0
    if side.from.y <= point.y < side.to.y and is_left { windings += 1 }
    if side.to.y <= point.y < side.from.y and not is_left { windings -= 1 }
  }

  windings != 0
}

pub fn merged(take parts: List<Part>) -> List<Part> {
  claim every at: Int { not covers(old parts, at) or covers(result, at) }

  parts.sort_by_int(part => part.from)
  var result = List<Part>()
  for i, part in parts {
    invariant every at: Int { not covers(parts[..i], at) or covers(result, at) }
    invariant every later in parts[i..] {
      if result.last() is some(last) { last.from <= later.from }
    }

    if edit result.last() is some(last) and part.from <= last.to {
      last.to = max(last.to, part.to)
    } else {
      result.push(part)
    }
  }

  result
}
