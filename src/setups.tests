// Makes up a slab of about 60 mm and the operator's limits, and measures how far a spot is from the
// slab's edges and zones. It shares no geometry with the filter.
import math { pi }
import random { Rng }
import ./controller { Spot, Travel }
import ./limits { Limits, Ribs }
import ./numbers { Limit }

pub type Shape = List<(F64, F64)>
pub data Marked { shape: Shape, feed: Limit? }

pub data Setup {
  top: F64,
  bottom: F64?,
  edge_width: F64,
  outline: Shape,
  holes: List<Shape>,
  zones: List<Marked>,
  limits: Limits,
}

pub const small_cutter = Limits {
  cutter: 3.0,
  edge_feed: 250,
  plunge_feed: 150,
  plunge_angle: 30.0,
  corner_feed: 400,
  turn_angle: 30.0,
  turn_span: 2.0,
  lead: 4.0,
  tolerance: 0.01,
}

// The one setup that isn't drawn.
pub const offcut = Setup {
  top: 0.0,
  bottom: -6.0,
  edge_width: 2.0,
  outline: [(0.0, 0.0), (60.0, 0.0), (60.0, 35.0), (40.0, 40.0), (38.0, 60.0), (0.0, 60.0)],
  holes: [[(15.0, 40.0), (20.0, 42.0), (16.0, 46.0)]],
  zones: [Marked { shape: [(20.0, 10.0), (45.0, 14.0), (30.0, 30.0)], feed: 120 }],
  limits: small_cutter,
}

fn one_of(edit rng: Rng, choices: [F64]) -> F64 { choices[rng.below(choices.size)] }

fn any_feed(edit rng: Rng) -> Limit { Limit(numbers.Number(50 + rng.below(600))) }

// Whether the other two corners are on opposite sides of the line through the first two.
fn divides(a: (F64, F64), b: (F64, F64), c: (F64, F64), d: (F64, F64)) -> Bool {
  (x, y) = (b.0 - a.0, b.1 - a.1)
  (x * (c.1 - a.1) - y * (c.0 - a.0)) * (x * (d.1 - a.1) - y * (d.0 - a.0)) < 0.0
}

// Reverses the corners between two sides that cross, until none do. Each time makes it shorter.
fn untangled(take shape: Shape) -> Shape {
  for i in 1..shape.size {
    for j in i + 1..shape.size {
      (a, b, c, d) = (shape[i - 1], shape[i], shape[j], shape[(j + 1) % shape.size])
      if divides(a, b, c, d) and divides(c, d, a, b) {
        shape[i..j + 1].reverse()
        return untangled(shape)
      }
    }
  }

  shape
}

// It may be concave, go either way round or touch itself.
fn any_shape(edit rng: Rng, size: Int) -> Shape {
  (x, y) = (rng.below(66 - size) - 5, rng.below(66 - size) - 5)
  count = 3 + rng.below(5)
  untangled(List.filled_by(count, _ => (F64(x + rng.below(size)), F64(y + rng.below(size)))))
}

pub fn from_seed(seed: Int) -> Setup {
  var rng = random.new(~seed)
  top = one_of(edit rng, [0.0, 3.5, 25.0, -40.0])
  thickness = one_of(edit rng, [0.5, 3.0, 6.0])
  Setup {
    top,
    bottom: if rng.chance(0.7) { top - thickness } else { none },
    edge_width: one_of(edit rng, [0.0, 0.5, 2.0, 6.0]),
    outline: if rng.chance(0.5) { offcut.outline } else { any_shape(edit rng, 65) },
    holes: List.filled_by(rng.below(3), _ => any_shape(edit rng, 8)),
    zones: List.filled_by(rng.below(4), _ => {
      shape = any_shape(edit rng, 40)
      Marked { shape, feed: if rng.chance(0.8) { any_feed(edit rng) } else { none } }
    }),
    limits: Limits {
      cutter: one_of(edit rng, [0.0, 1.0, 3.0, 10.0]),
      edge_feed: any_feed(edit rng),
      plunge_feed: any_feed(edit rng),
      plunge_angle: one_of(edit rng, [1.0, 10.0, 30.0, 60.0, 90.0]),
      corner_feed: any_feed(edit rng),
      turn_angle: one_of(edit rng, [1.0, 12.0, 30.0, 100.0, 180.0]),
      turn_span: one_of(edit rng, [0.0, 0.5, 2.0, 8.0]),
      lead: one_of(edit rng, [0.1, 1.0, 4.0, 15.0]),
      tolerance: one_of(edit rng, [0.001, 0.003, 0.01, 0.1, 1.0]),
    },
  }
}

fn corners(shape: Shape) -> Text { shape.map(((x, y)) => "{x},{y}").join(" ") }

pub fn Setup.slab_text(self) -> Text {
  var text = "top {@top}\nedge-width {@edge_width}\noutline {corners(@outline)}\n"
  if @bottom is some(z) { text += "bottom {z}\n" }
  for hole in @holes { text += "hole {corners(hole)}\n" }
  for zone in @zones {
    text += "zone {zone.feed.map(feed => "feed {feed}") else ""} {corners(zone.shape)}\n"
  }

  text
}

fn distance_to_sides(shape: Shape, spot: Spot) -> F64 {
  var nearest = F64.infinity()
  for i, (x, y) in shape {
    next = shape[(i + 1) % shape.size]
    (dx, dy, px, py) = (next.0 - x, next.1 - y, spot[0] - x, spot[1] - y)
    along = ((px * dx + py * dy) / max(dx * dx + dy * dy, 1e-9)).clamp(0.0, 1.0)
    nearest = min(nearest, (px - dx * along).hypot(py - dy * along))
  }

  nearest
}

// Adds up the angles that the sides span, as seen from the spot.
fn goes_around(shape: Shape, spot: Spot) -> Bool {
  var angle = 0.0
  for i, (x, y) in shape {
    next = shape[(i + 1) % shape.size]
    (ax, ay, bx, by) = (x - spot[0], y - spot[1], next.0 - spot[0], next.1 - spot[1])
    angle += (ax * by - ay * bx).atan2(ax * bx + ay * by)
  }

  angle.abs() > pi
}

// The limits of the edge zones that the cutter is over, or within `slack` of, at any height.
pub fn Setup.zone_limits(self, spot: Spot, slack: F64 = 0.0) -> List<Limit> {
  var found = List<Limit>()
  reach = @limits.cutter / 2.0 + slack
  if distance_to_sides(@outline, spot) <= reach + @edge_width
      or @holes.any(hole => distance_to_sides(hole, spot) <= reach + @edge_width) {
    found.push(@limits.edge_feed)
  }

  for zone in @zones {
    if distance_to_sides(zone.shape, spot) <= reach or goes_around(zone.shape, spot) {
      found.push(min(zone.feed else @limits.edge_feed, @limits.edge_feed))
    }
  }

  found
}

// The same, with a bottom and the limits that protect a lattice.
pub fn Setup.with_lattice_limits(self, seed: Int) -> Setup {
  var rng = random.new(seed ^ 0x5107)
  through_feed: Limit? = if rng.chance(0.7) { any_feed(edit rng) } else { none }
  ribs = Ribs { feed: any_feed(edit rng), width: one_of(edit rng, [0.0, 0.5, 3.0, 8.0]) }
  Setup {
    ..self,
    bottom: @bottom else @top - 2.0,
    limits: Limits { ..@limits, through_feed, ribs: if rng.chance(0.8) { ribs } else { none } },
  }
}

// The same, for a controller that takes only a few decimal places, and an edge feed with more.
pub fn Setup.with_decimals(self, seed: Int) -> Setup {
  var rng = random.new(seed ^ 0xDEC)
  decimals = numbers.Decimals(2 + rng.below(4))
  Setup { ..self, limits: Limits { ..@limits, decimals, edge_feed: @limits.edge_feed + 0.987654 } }
}

// The through feed, if there is one and the tool is at or below the bottom at this height.
pub fn Setup.through_limit(self, height: F64) -> Limit? {
  if height <= (try @bottom) { @limits.through_feed } else { none }
}

const trail_spacing = 0.2

// Points along a cut, wherever it's deep enough that it may leave a slot.
pub fn Setup.trail_of(self, cut: Travel) -> List<Spot> {
  (some(bottom), some(_)) = (@bottom, @limits.ribs) else return []
  steps = 1 + (cut.length() / trail_spacing).to_int_clamped(0, 10_000)
  List
    .filled_by(steps + 1, step => cut.at(F64(step) / F64(steps)))
    .filter(point => point[2] <= bottom + @limits.tolerance + trail_spacing)
}

// The rib feed, if the cutter is within the rib width of a slot on the trail, at any height. With
// any slack, this also allows for what lies between the trail's points.
pub fn Setup.rib_limit(self, spot: Spot, trail: [Spot], slack: F64 = 0.0) -> Limit? {
  (ribs, bottom) = (try @limits.ribs, try @bottom)
  extra = if slack > 0.0 { slack + trail_spacing } else { 0.0 }
  reach = @limits.cutter + ribs.width + extra
  is_near = trail.any(point => {
    (x, y) = (point[0] - spot[0], point[1] - spot[1])
    point[2] <= bottom + extra and x * x + y * y <= reach * reach
  })

  if is_near { ribs.feed } else { none }
}
