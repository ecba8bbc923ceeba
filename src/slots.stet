// Remembers where the slab has been cut through.
import ./clearance { Side, nanometres }
import ./limits { Limits }
import ./paths { Path, Point }
import ./slab { Slab }

pub type Slots { pub readonly has_reached_bottom: Bool = false }

pub fn Slots.new() -> Slots { Slots {} }

pub fn Slots.add_cut(edit self, path: Path, stone: Slab, limits: Limits) {
  if not limits.needs_bottom() { return }
  if not left_by(path, stone, limits).is_empty() { @has_reached_bottom = true }
}

// The centre lines of the slots that a cutting move leaves. A plunge's is just a point.
fn left_by(path: Path, stone: Slab, limits: Limits) -> List<Side> {
  bottom = stone.bottom else return []
  level = nanometres(bottom) + nanometres(limits.margin())
  count = path.chord_count()
  var sides = List<Side>(), from = path.from
  for step in 1..=count {
    to = path.at_step(step, count)
    if side_below(from, to, level) is some(side) { sides.push(side) }
    from = to
  }

  sides
}

// The part of a straight line that's at or below a level, as seen from above.
fn side_below(from: Point, to: Point, level: Int) -> Side? {
  (start, end) = (nanometres(from.z), nanometres(to.z))
  if start > level and end > level { return none }

  var side = Side { from: clearance.spot(from.xy()), to: clearance.spot(to.xy()) }
  if start > level or end > level {
    crossing = clearance.spot((from + (to - from) * (F64(level - start) / F64(end - start))).xy())
    if start > level { side.from = crossing } else { side.to = crossing }
  }

  side
}
