// The shape of one move, in millimetres. A place on it is a fraction, from 0 at its start to 1.
import math { pi, tau }
import vectors { Axis, Vec2, Vec3, vec2, vec3 }

pub type Point = Vec3<F64>
pub type FlatPoint = Vec2<F64>

// The plane that an arc turns in. Counterclockwise is from the first axis toward the second.
pub table Plane | first: Axis | second: Axis | normal: Axis {
  xy            | 0           | 1            | 2
  zx            | 2           | 0            | 1
  yz            | 1           | 2            | 0
}

pub fn Plane.flatten(self, point: Point) -> FlatPoint {
  vec2(point.component(@first), point.component(@second))
}

fn Plane.lift(self, flat: FlatPoint, height: F64) -> Point {
  match self {
    :xy => vec3(flat.x, flat.y, height)
    :zx => vec3(flat.y, height, flat.x)
    :yz => vec3(height, flat.x, flat.y)
  }
}

// A program's numbers are rounded, so an arc's two ends are seldom at quite the same radius. The
// difference is its `widening`, which is spread evenly along it, as its `rise` is in a helix.
pub data Arc {
  plane: Plane,
  centre: FlatPoint,
  radius: F64,
  widening: F64,
  start_angle: F64,
  sweep: F64,  // In radians, and negative if it's clockwise.
  rise: F64,
}

pub data Path { from: Point, to: Point, arc: Arc? = none }

// An arc that ends where it starts is a full circle.
pub fn arc(from: Point, to: Point, plane: Plane, centre: FlatPoint, is_clockwise: Bool) -> Path {
  start = plane.flatten(from) - centre
  end = plane.flatten(to) - centre
  start_angle = start.y.atan2(start.x)
  direction = if is_clockwise { -1.0 } else { 1.0 }
  turn = (direction * (end.y.atan2(end.x) - start_angle)).floor_mod(tau)
  shape = Arc {
    plane,
    centre,
    radius: start.length(),
    widening: end.length() - start.length(),
    start_angle,
    sweep: direction * (if turn == 0.0 { tau } else { turn }),
    rise: (to - from).component(plane.normal),
  }

  Path { from, to, arc: shape }
}

// The centre of an arc that's given by its radius, which is negative for the long way round. If the
// radius can't span the two ends, this is halfway between them.
pub fn centre_by_radius(
  from: FlatPoint,
  to: FlatPoint,
  radius: F64,
  is_clockwise: Bool,
) -> FlatPoint {
  require from != to

  half = (to - from) / 2.0
  depth = max(radius * radius - half.length_squared(), 0.0).sqrt()
  left = vec2(-half.y, half.x) * (depth / half.length())
  if is_clockwise == (radius < 0.0) { from + half + left } else { from + half - left }
}

fn Arc.outward(self, fraction: F64) -> FlatPoint {
  angle = @start_angle + @sweep * fraction
  vec2(angle.cos(), angle.sin())
}

fn Arc.radius_at(self, fraction: F64) -> F64 { @radius + @widening * fraction }

pub fn Path.point_at(self, fraction: F64) -> Point {
  straight = @from + (@to - @from) * fraction
  curve = @arc else return straight
  flat = curve.centre + curve.outward(fraction) * curve.radius_at(fraction)
  curve.plane.lift(flat, straight.component(curve.plane.normal))
}

// The point after this many of `count` equal steps.
pub fn Path.at_step(self, step: Int, count: Int) -> Point { @point_at(F64(step) / F64(count)) }

fn Path.velocity_at(self, fraction: F64) -> Point {
  curve = @arc else return @to - @from
  outward = curve.outward(fraction)
  around = vec2(-outward.y, outward.x) * (curve.sweep * curve.radius_at(fraction))
  curve.plane.lift(around + outward * curve.widening, curve.rise)
}

// The direction of travel, with a length of 1.
pub fn Path.heading_at(self, fraction: F64) -> Point {
  @velocity_at(fraction).normalize() else panic("a move that goes nowhere has no heading")
}

pub fn Path.length(self) -> F64 { @velocity_at(0.5).length() }

// The least dot product of two headings within this distance of each other, if the path went on for
// that long. Only the part of a helix's heading that's in its plane turns.
pub fn Path.likeness_over(self, distance: F64) -> F64 {
  curve = @arc else return 1.0
  length = @length()
  upright = (curve.rise / length).powi(2)
  upright + (1.0 - upright) * min(curve.sweep.abs() * distance / length, pi).cos()
}

// The axis that a straight move runs along, if it leaves the other two alone.
pub fn Path.only_axis(self) -> Axis? {
  if @arc is not none { return none }
  match (@from.x != @to.x, @from.y != @to.y, @from.z != @to.z) {
    (true, false, false) => 0
    (false, true, false) => 1
    (false, false, true) => 2
    else => none
  }
}

pub fn Path.turns_on(self, axis: Axis) -> Bool {
  @arc is some(curve) and curve.plane.normal != axis
}

// In radians. Grbl takes an arc of under half of this for a full circle.
const least_sweep = 1e-6

// Whether an arc's ends differ, and yet are so nearly in line with its centre that rounding decides
// between a speck and a full circle.
pub fn Path.is_ambiguous(self) -> Bool {
  curve = @arc else return false
  curve.plane.flatten(@from) != curve.plane.flatten(@to)
    and not (least_sweep <= curve.sweep.abs() <= tau - least_sweep)
}

// How far a path may be from the equal chords that stand in for it.
pub const chord_error = 0.005

const widest_chord_degrees = 3.0

// How far the path can be from this many equal chords.
pub fn Path.chord_gap(self, count: Int) -> F64 {
  curve = @arc else return 0.0
  sweep = curve.sweep.abs()
  widening = curve.widening.abs()

  // A chord is off by at most an eighth of the curve's second derivative over it.
  bend = (curve.radius + widening) * sweep * sweep + 2.0 * widening * sweep
  bend / (8.0 * F64(count) * F64(count))
}

pub fn Path.chord_count(self, error: F64 = chord_error) -> Size {
  claim result >= 1 and (@arc is not none or result == 1)

  curve = @arc else return 1
  count = max((@chord_gap(1) / error).sqrt(), curve.sweep.abs().to_degrees() / widest_chord_degrees)
  Size(max(count.ceil().to_int() else panic("an arc's size is bounded by its coordinates"), 1))
}
