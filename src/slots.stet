// Remembers where the slab has been cut through. A slot is kept as its centre line, and only counts
// once it's finished, so that a cut isn't slowed by its own trail.
import ./batches { Batch, Leeway, Slot }
import ./clearance { Part, Pass, Side, nanometres }
import ./limits { Limits }
import ./paths { Path, Point }
import ./shapes
import ./slab { Slab }

pub type Slots {
  open: List<Slot> = [],

  // A batch can't grow, so it's rebuilt to take in a later one. Each is kept over twice the size of
  // the next, so that there are few to search, and a slot is only in a few rebuilds.
  finished: List<Batch> = [],
  pub readonly has_reached_bottom: Bool = false,
}

pub spec fn Slots.is_open(self, slot: Slot) -> Bool { @open.has(slot) }

pub spec fn Slots.is_finished(self, slot: Slot) -> Bool {
  any batch in @finished { batch.slots.has(slot) }
}

pub spec fn Slots.has(self, slot: Slot) -> Bool { @is_open(slot) or @is_finished(slot) }

pub spec fn Slots.keeps(self, before: Slots) -> Bool {
  every slot: Slot {
    (@has(slot) or not before.has(slot)) and (@is_finished(slot) or not before.is_finished(slot))
  }
}

// Whether the tool, after `at` steps, is within reach of a finished slot's centre line.
pub spec fn Slots.is_near(self, pass: Pass, at: Int, reach: Int) -> Bool {
  any slot: Slot {
    @is_finished(slot) and clearance.is_near(pass, at, slot.side, reach)
  }
}

pub fn Slots.new() -> Slots { Slots {} }

// `drift` is how far from its chords the cut may be written.
pub fn Slots.add_cut(edit self, path: Path, drift: Size, stone: Slab, limits: Limits) {
  claim identical(@finished, old @finished) and (old @open).is_prefix_of(@open)
  claim if limits.ribs is not none { @open == old @open + left_by(path, drift, stone, limits) }

  if not limits.needs_bottom() { return }
  slots = left_by(path, drift, stone, limits)
  if not slots.is_empty() { @has_reached_bottom = true }
  if limits.ribs is not none { @open.append(slots) }
}

pub spec fn is_lifted(height: F64?, stone: Slab) -> Bool {
  if height is some(z) { nanometres(z) >= nanometres(stone.top) } else { true }
}

// Takes the tool's height between moves. If that isn't known, it's taken to be above the stone.
pub fn Slots.finish_if_lifted(edit self, height: F64?, stone: Slab) {
  claim if is_lifted(height, stone) { @has_finished(old self) } else { identical(self, old self) }

  if height is some(z) and nanometres(z) < nanometres(stone.top) { return }
  @finish()
}

// Whether just the slots that there were before, open or not, are finished.
pub spec fn Slots.has_finished(self, before: Slots) -> Bool {
  @open.is_empty() and every slot: Slot { @is_finished(slot) == before.has(slot) }
}

pub fn Slots.finish(edit self) {
  claim @has_finished(old self)

  if @open.is_empty() { return }

  var slots = replace(edit @open, [])
  while @finished.last() is some(last) and last.slots.size <= 2 * slots.size {
    invariant every slot: Slot {
      (@is_finished(slot) or slots.has(slot)) == (old self).has(slot)
    }

    slots.extend(last.slots)
    _ = @finished.pop()
  }

  @finished.push(Batch(slots))
}

// The parts of the pass that are within reach of a finished slot's centre line, and the margin.
pub fn Slots.parts_near(self, pass: Pass, reach: Size, leeway: Leeway) -> List<Part> {
  claim every at in 0..=pass.steps { not @is_near(pass, at, reach) or shapes.covers(result, at) }

  var parts = List<Part>()
  for i, batch in @finished {
    invariant every at in 0..=pass.steps {
      every done in @finished[..i] {
        every slot in done.slots {
          not clearance.is_near(pass, at, slot.side, reach) or shapes.covers(parts, at)
        }
      }
    }

    parts.append(batch.parts_near(pass, reach, leeway))
  }

  shapes.merged(parts)
}

// The slots that a cutting move leaves. A plunge's is just a point.
pub fn left_by(path: Path, drift: Size, stone: Slab, limits: Limits) -> List<Slot> {
  claim if stone.bottom is some(bottom) and chord_count(path, limits) returns count {
    every index in 0..count { has_slot_of(result, path, index, count, bottom) }
  }

  bottom = stone.bottom else return []
  level = nanometres(bottom) + Size(nanometres(limits.margin()))
  count = chord_count(path, limits)
  var slots = List<Slot>(), from = path.at_step(0, count)
  for index in 0..count {
    invariant identical(from, path.at_step(index, count))
    invariant every done in 0..index { has_slot_of(slots, path, done, count, bottom) }

    to = path.at_step(index + 1, count)
    if side_below(from, to, level) is some(side) { slots.push(Slot { side, drift }) }
    from = to
  }

  slots
}

// Whether this chord of the path is among the slots, if all of it is at or below the bottom.
spec fn has_slot_of(slots: [Slot], path: Path, index: Int, count: Int, bottom: F64) -> Bool {
  (from, to) = (path.at_step(index, count), path.at_step(index + 1, count))
  side = Side { from: clearance.spot(from.xy()), to: clearance.spot(to.xy()) }
  max(nanometres(from.z), nanometres(to.z)) > nanometres(bottom)
    or any slot in slots { slot.side == side }
}

// The margin allows for the chords of the move that's being slowed, so a slot's have to fit in the
// tolerance. Half of that is for the split.
pub fn chord_count(path: Path, limits: Limits) -> Size {
  path.chord_count(min(limits.tolerance / 2.0, paths.chord_error))
}

// The part of a straight line that's at or below a level, as seen from above.
fn side_below(from: Point, to: Point, level: Int) -> Side? {
  (start, end) = (nanometres(from.z), nanometres(to.z))
  if start > level and end > level { return none }

  var side = Side { from: clearance.spot(from.xy()), to: clearance.spot(to.xy()) }
  if start > level or end > level {
    crossing = clearance.spot((from + (to - from) * (F64(level - start) / F64(end - start))).xy())
    if start > level { side.from = crossing } else { side.to = crossing }
  }

  side
}
