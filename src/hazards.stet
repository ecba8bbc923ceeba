// Finds the places along a move where the stone could chip.
import ./feeds { Distance, Stretch }
import ./limits { Limits }
import ./numbers { Limit }
import ./paths { Path, Point }
import ./shapes { Part, Segment }
import ./slab { Slab }

// A part of the cut, or just a point on it, that the tool has to be slow for.
pub data Hazard { from: Distance, to: Distance, limit: Limit }

// A straight move, or a short part of an arc, and how far along the cut it starts and ends.
data Chord { from: Point, to: Point, start: Distance, end: Distance }

fn chord(path: Path, stretch: Stretch, index: Int, count: Int) -> Chord {
  Chord {
    from: path.point_at(F64(index) / F64(count)),
    to: path.point_at(F64(index + 1) / F64(count)),
    start: stretch.at_step(index, count),
    end: stretch.at_step(index + 1, count),
  }
}

fn Chord.hazard(self, part: Part, limit: Limit) -> Hazard {
  length = F64(@end - @start) / 1e6
  Hazard {
    from: @start + feeds.nanometres(length * part.from),
    to: @start + feeds.nanometres(length * part.to),
    limit,
  }
}

fn Chord.part_at_height(self, low: F64, high: F64) -> Part? {
  shapes.part_between(@from.z, @to.z, low, high)
}

// Every boundary is pushed out by this much, so that neither a chord nor a rounded split point can
// put the tool on the wrong side of it.
fn margin(limits: Limits) -> F64 { limits.tolerance + paths.chord_error }

// `stretch` says where the move is along the cut.
pub fn along(path: Path, stretch: Stretch, stone: Slab, limits: Limits) -> List<Hazard> {
  var found = List<Hazard>()
  count = path.chord_count()
  for index in 0..count {
    step = chord(path, stretch, index, count)
    cutting = step.part_at_height(-F64.infinity(), cutting_height(stone, limits)) else continue
    for_each_zone(step.from, step.to, stone, limits, (part, limit) => {
      if part.shared_with(cutting) is some(inside) { found.push(step.hazard(inside, limit)) }
    })

    if step.is_plunge(limits) { found.push(step.hazard(cutting, limits.plunge_feed)) }
    add_face_crossings(edit found, step, stone, limits)
  }

  found
}

// The allowance keeps a slope of exactly the operator's angle from being lost to rounding.
fn Chord.is_plunge(self, limits: Limits) -> Bool {
  travel = @to - @from
  (-travel.z).atan2(travel.xy().length()).to_degrees() >= limits.plunge_angle - 1e-6
}

// The tool chips a face as it passes through it, however gently it slopes.
fn add_face_crossings(edit found: List<Hazard>, step: Chord, stone: Slab, limits: Limits) {
  if step.to.z == step.from.z { return }
  is_descending = step.to.z < step.from.z
  if step.part_at_face(stone.top, limits) is some(part) {
    found.push(step.hazard(part, if is_descending { limits.plunge_feed } else { limits.edge_feed }))
  }

  if is_descending
      and stone.bottom is some(bottom)
      and step.part_at_face(bottom, limits) is some(part) {
    found.push(step.hazard(part, limits.edge_feed))
  }
}

fn Chord.part_at_face(self, height: F64, limits: Limits) -> Part? {
  @part_at_height(height - margin(limits), height + margin(limits))
}

// The tool is taken to be cutting wherever it's no higher than this, even beyond the outline.
pub fn cutting_height(stone: Slab, limits: Limits) -> F64 { stone.top + margin(limits) }

// Whether a rapid moves sideways or down in an edge zone, below the top. A rapid has no feed to
// lower, and it's harmless if it stays in a slot that's been cut, so this only earns a warning.
pub fn is_risky_rapid(path: Path, stone: Slab, limits: Limits) -> Bool {
  if path.from.xy() == path.to.xy() and path.to.z > path.from.z { return false }
  below = shapes.part_between(path.from.z, path.to.z, -F64.infinity(), stone.top - margin(limits))
    else return false

  var is_risky = false
  for_each_zone(path.from, path.to, stone, limits, (part, _) => {
    if part.shared_with(below) is not none { is_risky = true }
  })

  is_risky
}

// Visits each part of a straight move that has any of the cutter over an edge zone.
fn for_each_zone(from: Point, to: Point, stone: Slab, limits: Limits, visit: fn(Part, Limit)) {
  move = Segment { from: from.xy(), to: to.xy() }
  reach = limits.cutter / 2.0 + margin(limits)
  for part in stone.edges.parts_near(move, reach + stone.edge_width) {
    visit(part, limits.edge_feed)
  }

  for zone in stone.zones {
    limit = min(zone.feed else limits.edge_feed, limits.edge_feed)
    for part in zone.shape.parts_near_or_inside(move, reach) { visit(part, limit) }
  }
}
