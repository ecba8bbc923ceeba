// Finds the places along a move where the stone could chip.
import vectors { vec3 }
import ./clearance { Nanometres, Part, Pass, nanometres }
import ./feeds { Distance, Stretch }
import ./limits { Limits }
import ./machine { Rapid }
import ./numbers { Limit }
import ./paths { Path, Point }
import ./slab { Slab }

// A part of the cut, or just a point on it, that the tool has to be slow for.
pub data Hazard { from: Distance, to: Distance, limit: Limit }

// A straight move, or a short part of an arc. It has a step for each nanometre of the cut, from
// `start` on.
pub data Chord { from: Point, to: Point, start: Distance, pass: Pass }

fn Chord.new(from: Point, to: Point, start: Distance, end: Distance) -> Chord {
  (first, last) = (clearance.spot(from.xy()), clearance.spot(to.xy()))
  Chord { from, to, start, pass: Pass { from: first, to: last, steps: max(end - start, 1) } }
}

fn Chord.hazard(self, part: Part, limit: Limit) -> Hazard {
  Hazard { from: @start + part.from, to: @start + part.to, limit }
}

fn Chord.part_below(self, level: Int) -> Part? {
  @pass.part_below(nanometres(@from.z), nanometres(@to.z), level)
}

fn Chord.part_above(self, level: Int) -> Part? {
  @pass.part_below(nanometres(-@from.z), nanometres(-@to.z), -level)
}

// How near the tool's centre has to be to a marked zone or to an edge. Every boundary is pushed out
// by `margin`, so that neither a chord nor a rounded split point can put the tool on the wrong
// side.
data Reach { zone: Size, edge: Size, margin: Size }

fn Reach.new(stone: Slab, limits: Limits) -> Reach {
  radius = nanometres(limits.cutter / 2.0)
  Reach {
    zone: Size(radius),
    edge: Size(radius + nanometres(stone.edge_width)),
    margin: Size(nanometres(margin(limits))),
  }
}

fn margin(limits: Limits) -> F64 { limits.tolerance + paths.chord_error }

// `stretch` says where the move is along the cut.
pub fn along(path: Path, stretch: Stretch, stone: Slab, limits: Limits) -> List<Hazard> {
  var found = List<Hazard>()
  reach = Reach(stone, limits)
  level = nanometres(stone.top) + reach.margin
  count = path.chord_count()
  var from = path.point_at(0.0)
  for index in 0..count {
    to = path.point_at(F64(index + 1) / F64(count))
    step = Chord(from, to, stretch.at_step(index, count), stretch.at_step(index + 1, count))
    from = to
    cutting = step.part_below(level) else continue
    add_zones(edit found, step, cutting, stone, reach, limits.edge_feed)
    if step.is_plunge(limits) { found.push(step.hazard(cutting, limits.plunge_feed)) }
    add_face_crossings(edit found, step, stone, reach.margin, limits)
  }

  found
}

// The allowance keeps a slope of exactly the operator's angle from being lost to rounding.
fn Chord.is_plunge(self, limits: Limits) -> Bool {
  travel = @to - @from
  travel.z < 0.0
    and (-travel.z).atan2(travel.xy().length()).to_degrees() >= limits.plunge_angle - 1e-6
}

// The tool chips a face as it passes through it, however gently it slopes.
fn add_face_crossings(
  edit found: List<Hazard>,
  step: Chord,
  stone: Slab,
  margin: Size,
  limits: Limits,
) {
  if step.to.z == step.from.z { return }
  is_descending = step.to.z < step.from.z
  if step.part_at_face(nanometres(stone.top), margin) is some(part) {
    found.push(step.hazard(part, if is_descending { limits.plunge_feed } else { limits.edge_feed }))
  }

  if is_descending
      and stone.bottom is some(bottom)
      and step.part_at_face(nanometres(bottom), margin) is some(part) {
    found.push(step.hazard(part, limits.edge_feed))
  }
}

fn Chord.part_at_face(self, height: Nanometres, margin: Size) -> Part? {
  (try @part_above(height - margin)).shared_with(try @part_below(height + margin))
}

// The tool is taken to be cutting wherever it's no higher than this, even beyond the outline.
pub fn cutting_height(stone: Slab, limits: Limits) -> F64 { stone.top + margin(limits) }

// Why a rapid earns a warning. It has no feed to lower, and it's harmless if it stays in a slot
// that's been cut, so it isn't refused.
pub type Risk = edge_zone | unknown_place

// Judges a rapid that moves sideways or down below the top. Where the tool's height isn't known,
// it's taken to be above the stone, and to come straight down from there.
pub fn risk_of(rapid: Rapid, stone: Slab, limits: Limits) -> Risk? {
  // The allowance keeps a rapid that's level with the top from being rounded below it.
  depth = stone.top - 1e-6
  (start, end) = (rapid.from[2] else F64.infinity(), rapid.to[2] else F64.infinity())
  if min(start, end) > depth or (end >= start and not rapid.is_sideways) { return none }

  from = known(if rapid.from[2] is none { rapid.to } else { rapid.from }) else return :unknown_place
  to = known(rapid.to) else return :unknown_place
  step = Chord(from, to, 0, feeds.nanometres((to - from).length()))
  var found = List<Hazard>()
  below = try step.part_below(nanometres(depth))
  add_zones(edit found, step, below, stone, Reach(stone, limits), limits.edge_feed)
  if found.is_empty() { none } else { :edge_zone }
}

fn known(place: [F64?; 3]) -> Point? { vec3(try place[0], try place[1], try place[2]) }

// Adds each place in this part of the chord where any of the cutter is over an edge zone.
fn add_zones(
  edit found: List<Hazard>,
  step: Chord,
  within: Part,
  stone: Slab,
  reach: Reach,
  edge_feed: Limit,
) {
  near_edges = stone.edges.parts_near(step.pass, reach.edge, reach.margin)
  add_parts(edit found, step, within, near_edges, edge_feed)
  for zone in stone.zones {
    parts = zone.shape.parts_near_or_inside(step.pass, reach.zone, reach.margin)
    add_parts(edit found, step, within, parts, min(zone.feed else edge_feed, edge_feed))
  }
}

fn add_parts(edit found: List<Hazard>, step: Chord, within: Part, parts: [Part], limit: Limit) {
  for part in parts {
    if part.shared_with(within) is some(shared) { found.push(step.hazard(shared, limit)) }
  }
}
