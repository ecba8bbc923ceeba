// Says exactly when the tool is near a side of a shape, and checks that a part of a move isn't. It
// works in whole nanometres, so that no answer depends on rounding.
import vectors { vec2 }
import ./paths { FlatPoint }

// This is over 1,000 km, which is beyond any point of any arc.
pub type Nanometres = Int where -(1 << 50) <= it <= 1 << 50

pub fn nanometres(millimetres: F64) -> Nanometres {
  (millimetres * 1e6).round().to_int(-(1 << 50), 1 << 50)
    else panic("a point is bounded by its coordinates")
}

// A place on the slab, as seen from above.
pub data Spot { x: Nanometres, y: Nanometres }

pub fn spot(point: FlatPoint) -> Spot { Spot { x: nanometres(point.x), y: nanometres(point.y) } }

pub fn Spot.point(self) -> FlatPoint { vec2(F64(@x), F64(@y)) }

pub data Side { from: Spot, to: Spot }

// A straight move, in equal steps. The tool is at `from` after none, and at `to` after them all.
pub data Pass { from: Spot, to: Spot, steps: Int } where steps > 0

// The steps of a pass from one to another, including both.
pub data Part { from: Int, to: Int }

pub spec fn Part.has(self, at: Int) -> Bool { @from <= at <= @to }

pub fn Pass.whole(self) -> Part { Part { from: 0, to: @steps } }

pub fn Part.shared_with(self, other: Part) -> Part? {
  common = Part { from: max(@from, other.from), to: min(@to, other.to) }
  if common.from <= common.to { common } else { none }
}

// The part of a pass where a height that changes steadily, from `start` to `end`, is at or below
// a level.
pub fn Pass.part_below(self, start: Nanometres, end: Nanometres, level: Int) -> Part? {
  claim every at in 0..=@steps {
    (mix(start, end, at, @steps) <= level * @steps) == (result is some(part) and part.has(at))
  }

  match (start <= level, end <= level) {
    (true, true) => @whole()
    (false, false) => none
    (true, false) => Part { from: 0, to: Int(i128(level - start) * @steps / (end - start)) }
    (false, true) => {
      Part { from: @steps - Int(i128(level - end) * @steps / (start - end)), to: @steps }
    }
  }
}

// The value that's `part / whole` of the way from one to another, times `whole`.
pub spec fn mix(from: Int, to: Int, part: Int, whole: Int) -> Int {
  from * (whole - part) + to * part
}

pub spec data Fraction { part: Int, whole: Int }

// Whether the tool, after `at` steps, is within reach of the point that's this far along the side.
// All lengths are multiplied by both denominators.
pub spec fn touches(pass: Pass, at: Int, side: Side, along: Fraction, reach: Int) -> Bool {
  x = mix(pass.from.x, pass.to.x, at, pass.steps) * along.whole
    - mix(side.from.x, side.to.x, along.part, along.whole) * pass.steps
  y = mix(pass.from.y, pass.to.y, at, pass.steps) * along.whole
    - mix(side.from.y, side.to.y, along.part, along.whole) * pass.steps
  most = reach * pass.steps * along.whole
  0 <= along.part <= along.whole and along.whole > 0 and x * x + y * y <= most * most
}

// Whether it's within reach of any point of the side.
pub spec fn is_near(pass: Pass, at: Int, side: Side, reach: Int) -> Bool {
  opaque

  any along: Fraction { touches(pass, at, side, along, reach) }
}

// A check on those definitions: a tool that's 3 east and 4 north of a corner is within 5 of it.
pub proof fn a_corner_is_near(pass: Pass, side: Side) {
  require pass.to.x == side.to.x + 3, pass.to.y == side.to.y + 4

  claim is_near(pass, pass.steps, side, 5)

  prove touches(pass, pass.steps, side, Fraction { part: 1, whole: 1 }, 5)
}

// A direction's length is about this, and never more.
const unit = 1 << 32

pub data Direction { x: Int, y: Int } where i128(x) * x + i128(y) * y <= i128(unit) * unit

pub fn direction(vector: FlatPoint) -> Direction? {
  scaled = (try vector.normalize()) * F64(unit - 1)
  Direction { x: try scaled.x.round().to_int(), y: try scaled.y.round().to_int() }
}

fn Direction.height_of(self, place: Spot) -> i128 { i128(@x) * place.x + i128(@y) * place.y }

// Whether both ends of the part are more than `reach` past the whole side, in this direction. Any
// direction is safe to try, and the one from the side to the nearest point of the part works best.
pub fn is_clear(pass: Pass, part: Part, side: Side, reach: Size, away: Direction) -> Bool {
  claim if result {
    every at in part.from..=part.to { not is_near(pass, at, side, reach) }
  }

  corner = if away.height_of(side.from) > away.height_of(side.to) { side.from } else { side.to }
  is_past(pass, part, corner, reach, away)
}

pub spec fn is_behind(side: Side, corner: Spot, away: Direction) -> Bool {
  height(away, side.from) <= height(away, corner) and height(away, side.to) <= height(away, corner)
}

// The same for all the sides that reach no further than this corner, in this direction.
pub fn is_past(pass: Pass, part: Part, corner: Spot, reach: Size, away: Direction) -> Bool {
  claim if result {
    every side: Side {
      every at in part.from..=part.to {
        if is_behind(side, corner, away) { not is_near(pass, at, side, reach) }
      }
    }
  }

  wall = away.height_of(corner) + i128(reach) * unit
  (start, end) = (away.height_of(pass.from) - wall, away.height_of(pass.to) - wall)
  if start * (pass.steps - part.from) + end * part.from <= 0 { return false }
  if start * (pass.steps - part.to) + end * part.to <= 0 { return false }

  prove every side: Side {
    every at in part.from..=part.to {
      if is_behind(side, corner, away) { not is_near(pass, at, side, reach) }
    }
  } by {
    // A pass is straight, so it's past the wall between any two places where it is.
    stays_positive(start, end, pass.steps, part, at)
    is_far_past_wall(pass, at, side, reach, away, wall)
  }

  true
}

pub proof fn is_near_only_in_box(pass: Pass, at: Int, side: Side, reach: Int) {
  require 0 <= at <= pass.steps, reach >= 0

  claim if is_near(pass, at, side, reach) {
    min(side.from.x, side.to.x) - reach <= max(pass.from.x, pass.to.x)
      and min(pass.from.x, pass.to.x) <= max(side.from.x, side.to.x) + reach
      and min(side.from.y, side.to.y) - reach <= max(pass.from.y, pass.to.y)
      and min(pass.from.y, pass.to.y) <= max(side.from.y, side.to.y) + reach
  }

  is_near_only_before_wall(pass, at, side, reach, Direction { x: unit, y: 0 })
  is_near_only_before_wall(pass, at, side, reach, Direction { x: -unit, y: 0 })
  is_near_only_before_wall(pass, at, side, reach, Direction { x: 0, y: unit })
  is_near_only_before_wall(pass, at, side, reach, Direction { x: 0, y: -unit })
}

proof fn is_near_only_before_wall(pass: Pass, at: Int, side: Side, reach: Int, away: Direction) {
  require 0 <= at <= pass.steps, reach >= 0

  claim if is_near(pass, at, side, reach) {
    min(height(away, pass.from), height(away, pass.to))
      <= max(height(away, side.from), height(away, side.to)) + reach * unit
  }

  wall = max(height(away, side.from), height(away, side.to)) + reach * unit
  (start, end) = (height(away, pass.from) - wall, height(away, pass.to) - wall)
  if start > 0 and end > 0 { is_far_past_wall(pass, at, side, reach, away, wall) }
}

proof fn stays_positive(start: Int, end: Int, steps: Int, part: Part, at: Int) {
  require part.has(at), mix(start, end, part.from, steps) > 0, mix(start, end, part.to, steps) > 0

  claim mix(start, end, at, steps) > 0
}

spec fn height(away: Direction, place: Spot) -> Int { away.x * place.x + away.y * place.y }

// The gap from any point of the side to the tool is over `reach` in this direction alone, and the
// whole gap is no shorter than that.
proof fn is_far_past_wall(pass: Pass, at: Int, side: Side, reach: Int, away: Direction, wall: Int) {
  require reach >= 0
  require height(away, side.from) + reach * unit <= wall,
    height(away, side.to) + reach * unit <= wall
  require mix(height(away, pass.from) - wall, height(away, pass.to) - wall, at, pass.steps) > 0

  claim not is_near(pass, at, side, reach)

  prove every along: Fraction { not touches(pass, at, side, along, reach) } by {
    if touches(pass, at, side, along, reach) {
      (steps, whole) = (pass.steps, along.whole)
      x = mix(pass.from.x, pass.to.x, at, steps) * whole
        - mix(side.from.x, side.to.x, along.part, whole) * steps
      y = mix(pass.from.y, pass.to.y, at, steps) * whole
        - mix(side.from.y, side.to.y, along.part, whole) * steps
      tool = mix(height(away, pass.from), height(away, pass.to), at, steps)
      stone = mix(height(away, side.from), height(away, side.to), along.part, whole)
      prove away.x * x + away.y * y == tool * whole - stone * steps
      prove tool > wall * steps
      mix_is_at_most(
        height(away, side.from),
        height(away, side.to),
        along.part,
        whole,
        wall - reach * unit,
      )
      shadow_is_shorter(away.x, away.y, unit, x, y, reach * steps * whole)
    }
  }
}

proof fn mix_is_at_most(from: Int, to: Int, part: Int, whole: Int, most: Int) {
  require 0 <= part <= whole, from <= most, to <= most

  claim mix(from, to, part, whole) <= most * whole
}

// The Cauchy-Schwarz inequality, for vectors that are no longer than `p` and `q`.
proof fn shadow_is_shorter(px: Int, py: Int, p: Int, qx: Int, qy: Int, q: Int) {
  require p >= 0, px * px + py * py <= p * p, q >= 0, qx * qx + qy * qy <= q * q

  claim px * qx + py * qy <= p * q

  (dot, cross) = (px * qx + py * qy, px * qy - py * qx)

  // This is Lagrange's identity.
  prove dot * dot + cross * cross == (px * px + py * py) * (qx * qx + qy * qy)

  // No square is negative, so `dot` squared is at most that product.
  square_is_not_negative(cross)

  product_grows(px * px + py * py, qx * qx + qy * qy, p * p, q * q)
  root_is_at_most(dot, p * q)
}

proof fn square_is_not_negative(n: Int) { claim n * n >= 0 }

proof fn root_is_at_most(n: Int, most: Int) {
  require most >= 0, n * n <= most * most

  claim n <= most
}
