// Finds the places along a move where the stone could chip.
import vectors { vec3 }
import ./feeds { Distance, Stretch }
import ./limits { Limits }
import ./machine { Rapid }
import ./numbers { Limit }
import ./paths { Path, Point }
import ./shapes { Part, Segment }
import ./slab { Slab }

// A part of the cut, or just a point on it, that the tool has to be slow for.
pub data Hazard { from: Distance, to: Distance, limit: Limit }

// A straight move, or a short part of an arc, and how far along the cut it starts and ends.
data Chord { from: Point, to: Point, start: Distance, end: Distance }

fn chord(path: Path, stretch: Stretch, index: Int, count: Int) -> Chord {
  Chord {
    from: path.point_at(F64(index) / F64(count)),
    to: path.point_at(F64(index + 1) / F64(count)),
    start: stretch.at_step(index, count),
    end: stretch.at_step(index + 1, count),
  }
}

fn Chord.hazard(self, part: Part, limit: Limit) -> Hazard {
  length = F64(@end - @start) / 1e6
  Hazard {
    from: @start + feeds.nanometres(length * part.from),
    to: @start + feeds.nanometres(length * part.to),
    limit,
  }
}

fn Chord.part_at_height(self, low: F64, high: F64) -> Part? {
  shapes.part_between(@from.z, @to.z, low, high)
}

// Every boundary is pushed out by this much, so that neither a chord nor a rounded split point can
// put the tool on the wrong side of it.
fn margin(limits: Limits) -> F64 { limits.tolerance + paths.chord_error }

// `stretch` says where the move is along the cut.
pub fn along(path: Path, stretch: Stretch, stone: Slab, limits: Limits) -> List<Hazard> {
  var found = List<Hazard>()
  count = path.chord_count()
  for index in 0..count {
    step = chord(path, stretch, index, count)
    cutting = step.part_at_height(-F64.infinity(), cutting_height(stone, limits)) else continue
    for_each_zone(step.from, step.to, stone, limits, (part, limit) => {
      if part.shared_with(cutting) is some(inside) { found.push(step.hazard(inside, limit)) }
    })

    if step.is_plunge(limits) { found.push(step.hazard(cutting, limits.plunge_feed)) }
    add_face_crossings(edit found, step, stone, limits)
  }

  found
}

// The allowance keeps a slope of exactly the operator's angle from being lost to rounding.
fn Chord.is_plunge(self, limits: Limits) -> Bool {
  travel = @to - @from
  (-travel.z).atan2(travel.xy().length()).to_degrees() >= limits.plunge_angle - 1e-6
}

// The tool chips a face as it passes through it, however gently it slopes.
fn add_face_crossings(edit found: List<Hazard>, step: Chord, stone: Slab, limits: Limits) {
  if step.to.z == step.from.z { return }
  is_descending = step.to.z < step.from.z
  if step.part_at_face(stone.top, limits) is some(part) {
    found.push(step.hazard(part, if is_descending { limits.plunge_feed } else { limits.edge_feed }))
  }

  if is_descending
      and stone.bottom is some(bottom)
      and step.part_at_face(bottom, limits) is some(part) {
    found.push(step.hazard(part, limits.edge_feed))
  }
}

fn Chord.part_at_face(self, height: F64, limits: Limits) -> Part? {
  @part_at_height(height - margin(limits), height + margin(limits))
}

// The tool is taken to be cutting wherever it's no higher than this, even beyond the outline.
pub fn cutting_height(stone: Slab, limits: Limits) -> F64 { stone.top + margin(limits) }

// Why a rapid earns a warning. It has no feed to lower, and it's harmless if it stays in a slot
// that's been cut, so it isn't refused.
pub type Risk = edge_zone | unknown_place

// Judges a rapid that moves sideways or down below the top. Where the tool's height isn't known,
// it's taken to be above the stone, and to come straight down from there.
pub fn risk_of(rapid: Rapid, stone: Slab, limits: Limits) -> Risk? {
  // The allowance keeps a rapid that's level with the top from being rounded below it.
  depth = stone.top - 1e-6
  (start, end) = (rapid.from[2] else F64.infinity(), rapid.to[2] else F64.infinity())
  if min(start, end) > depth or (end >= start and not rapid.is_sideways) { return none }

  from = known(if rapid.from[2] is none { rapid.to } else { rapid.from }) else return :unknown_place
  to = known(rapid.to) else return :unknown_place
  below = try shapes.part_between(from.z, to.z, -F64.infinity(), depth)
  var risk: Risk? = none
  for_each_zone(from, to, stone, limits, (part, _) => {
    if part.shared_with(below) is not none { risk = :edge_zone }
  })

  risk
}

fn known(place: [F64?; 3]) -> Point? { vec3(try place[0], try place[1], try place[2]) }

// Visits each part of a straight move that has any of the cutter over an edge zone.
fn for_each_zone(from: Point, to: Point, stone: Slab, limits: Limits, visit: fn(Part, Limit)) {
  move = Segment { from: from.xy(), to: to.xy() }
  reach = limits.cutter / 2.0 + margin(limits)
  for part in stone.edges.parts_near(move, reach + stone.edge_width) {
    visit(part, limits.edge_feed)
  }

  for zone in stone.zones {
    limit = min(zone.feed else limits.edge_feed, limits.edge_feed)
    for part in zone.shape.parts_near_or_inside(move, reach) { visit(part, limit) }
  }
}
