// Finds sharp turns. A turn is sharp if the heading changes by the operator's angle within a short
// span of travel. So a corner counts whether it's one junction, a tight arc or many tiny moves.
import ./feeds { Distance, Stretch }
import ./hazards { Hazard }
import ./limits { Limits }
import ./paths { Path, Point }
import ./slab { Slab }

// Which way the tool is going at a place along the cut.
data Bearing { at: Distance, heading: Point, is_cutting: Bool }

pub type Turns { recent: Deque<Bearing> = Deque() }

pub fn Turns.new() -> Turns { Turns {} }

// Takes the next move of the cut, and returns the sharp turns that it completes.
pub fn Turns.follow(
  edit self,
  path: Path,
  stretch: Stretch,
  stone: Slab,
  limits: Limits,
) -> List<Hazard> {
  var found = List<Hazard>()
  count = path.chord_count()
  for step in 0..=count {
    fraction = F64(step) / F64(count)
    bearing = Bearing {
      at: stretch.at_step(step, count),
      heading: path.heading_at(fraction),
      is_cutting: path.point_at(fraction).z <= hazards.cutting_height(stone, limits),
    }

    if @add(bearing, limits) is some(turn) { found.push(turn) }
  }

  found
}

// Returns the sharp turn that this bearing completes, unless both its ends are above the stone.
fn Turns.add(edit self, now: Bearing, limits: Limits) -> Hazard? {
  earliest = now.at - feeds.nanometres(limits.turn_span)
  while @recent.first() is some(first) and first.at < earliest { _ = @recent.pop_front() }
  if @recent.last() is some(last) and last.heading == now.heading { _ = @recent.pop_back() }
  start = @take_start_of_turn(now.heading, limits)
  @recent.push_back(now)

  before = try start
  if not before.is_cutting and not now.is_cutting { return none }
  Hazard { from: before.at, to: now.at, limit: limits.corner_feed }
}

// Finds the latest bearing that's sharply different. It's dropped, along with those before it, so
// that a turn isn't found again by the moves after it.
fn Turns.take_start_of_turn(edit self, heading: Point, limits: Limits) -> Bearing? {
  // The allowance keeps a turn of exactly the operator's angle from being lost to rounding.
  sharp = limits.turn_angle.to_radians().cos() + 1e-9
  for i in reverse 0..@recent.size {
    if @recent[i].heading.dot(heading) > sharp { continue }
    for _ in 0..i { _ = @recent.pop_front() }
    return @recent.pop_front()
  }

  none
}
