// Remembers where the slab has been cut through. A slot is kept as its centre line, and only counts
// once it's finished, so that a cut isn't slowed by its own trail.
import ./batches { Batch }
import ./clearance { Part, Pass, Side, nanometres }
import ./limits { Limits }
import ./paths { Path, Point }
import ./shapes
import ./slab { Slab }

pub type Slots {
  open: List<Side> = [],

  // A batch's tree can't grow, so new slots get their own. Each is over twice the size of the next,
  // which keeps them few, and means that a slot is seldom sorted into a new one.
  finished: List<Batch> = [],
  pub readonly has_reached_bottom: Bool = false,
}

pub fn Slots.new() -> Slots { Slots {} }

pub fn Slots.add_cut(edit self, path: Path, stone: Slab, limits: Limits) {
  if not limits.needs_bottom() { return }
  sides = left_by(path, stone, limits)
  if not sides.is_empty() { @has_reached_bottom = true }
  if limits.ribs is not none { @open.append(sides) }
}

// Takes the tool's height between moves. If that isn't known, it's taken to be above the stone.
pub fn Slots.finish_if_lifted(edit self, height: F64?, stone: Slab) {
  if @open.is_empty() or (height is some(z) and nanometres(z) < nanometres(stone.top)) { return }
  @finish()
}

pub fn Slots.finish(edit self) {
  if @open.is_empty() { return }

  var sides = replace(edit @open, [])
  while @finished.last() is some(last) and last.sides.size <= 2 * sides.size {
    sides.extend(last.sides)
    _ = @finished.pop()
  }

  @finished.push(Batch(sides))
}

// The parts of the pass that are within reach of a finished slot's centre line, and the margin.
pub fn Slots.parts_near(self, pass: Pass, reach: Size, margin: Size) -> List<Part> {
  var parts = List<Part>()
  for batch in @finished { parts.append(batch.parts_near(pass, reach, margin)) }
  shapes.merged(parts)
}

// The centre lines of the slots that a cutting move leaves. A plunge's is just a point.
fn left_by(path: Path, stone: Slab, limits: Limits) -> List<Side> {
  bottom = stone.bottom else return []
  level = nanometres(bottom) + nanometres(limits.margin())

  // The margin allows for the chords of the move that's being slowed, so a slot's have to fit in
  // the tolerance. Half of that is for the split.
  count = path.chord_count(min(limits.tolerance / 2.0, paths.chord_error))
  var sides = List<Side>(), from = path.from
  for step in 1..=count {
    to = path.at_step(step, count)
    if side_below(from, to, level) is some(side) { sides.push(side) }
    from = to
  }

  sides
}

// The part of a straight line that's at or below a level, as seen from above.
fn side_below(from: Point, to: Point, level: Int) -> Side? {
  (start, end) = (nanometres(from.z), nanometres(to.z))
  if start > level and end > level { return none }

  var side = Side { from: clearance.spot(from.xy()), to: clearance.spot(to.xy()) }
  if start > level or end > level {
    crossing = clearance.spot((from + (to - from) * (F64(level - start) / F64(end - start))).xy())
    if start > level { side.from = crossing } else { side.to = crossing }
  }

  side
}
