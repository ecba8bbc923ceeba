// Finds sharp turns. A turn is sharp if the heading changes by the operator's angle within a short
// span of travel. So a corner counts whether it's one junction, a tight arc or many tiny moves.
import ./feeds { Distance, Stretch }
import ./hazards { Hazard }
import ./limits { Limits }
import ./paths { Path, Point }
import ./site { Site }

// Which way the tool is going at a place along the cut.
data Bearing { at: Distance, heading: Point, is_cutting: Bool }

// A junction that's gentler than this isn't a bend.
const least_bend_degrees = 1.0

// Two headings are at least this angle apart if their dot product is no more than the result. The
// allowance keeps a turn of exactly that angle from being lost to rounding.
fn most_alike(degrees: F64) -> F64 { degrees.to_radians().cos() + 1e-9 }

// This has the bearings within the turn span. Once a turn is found, those up to its start are
// `spent`. Only a bend is compared with them, or the straight moves after it would find it again.
pub type Turns {
  spent: Deque<Bearing> = Deque(),
  recent: Deque<Bearing> = Deque(),
  slowed_to: Distance? = none,  // The end of the last turn that was found.
}

pub fn Turns.new() -> Turns { Turns {} }

// Takes the next move of the cut, and returns the sharp turns that it completes or carries on.
pub fn Turns.follow(edit self, path: Path, stretch: Stretch, site: Site) -> List<Hazard> {
  var found = List<Hazard>()
  (count, limits) = (path.chord_count(), site.limits)
  is_tight =
    path.arc is not none and path.likeness_over(limits.turn_span) <= most_alike(limits.turn_angle)
  for step in 0..=count {
    fraction = F64(step) / F64(count)
    bearing = Bearing {
      at: stretch.at_step(step, count),
      heading: path.heading_at(fraction),
      is_cutting: site.is_cutting_at(path.point_at(fraction).z),
    }

    // A tight arc goes on bending until it's next looked at.
    bend_end: Distance? = if is_tight {
      stretch.at_step(min(step + 1, count), count)
    } else if step == 0 and @bends_to(bearing.heading) {
      bearing.at
    } else {
      none
    }

    turn = @add(bearing, bend_end, limits) else continue
    found.push(turn)
    @slowed_to = turn.to
  }

  found
}

fn Turns.bends_to(self, heading: Point) -> Bool {
  @recent.last() is some(last) and last.heading.dot(heading) <= most_alike(least_bend_degrees)
}

// Returns the sharp turn that this bearing completes or carries on, unless both its ends are above
// the stone. `bend_end` is none if the bearing isn't at a bend.
fn Turns.add(edit self, now: Bearing, bend_end: Distance?, limits: Limits) -> Hazard? {
  span = feeds.distance(limits.turn_span)
  (earliest, end) = (now.at - span, bend_end else now.at)
  while @spent.first() is some(first) and first.at < earliest { _ = @spent.pop_front() }
  while @recent.first() is some(first) and first.at < earliest { _ = @recent.pop_front() }
  if @recent.last() is some(last) and last.heading == now.heading { _ = @recent.pop_back() }
  sharp = most_alike(limits.turn_angle)
  start = @spend_start_of_turn(now.heading, sharp)
  @recent.push_back(now)
  if start is some(before) and (before.is_cutting or now.is_cutting) {
    return Hazard { from: before.at, to: min(end, before.at + span), limit: limits.corner_feed }
  }

  // Above the stone, a bend can only carry on a turn that's been slowed.
  is_turning = @slowed_to is some(slowed) and slowed >= earliest
  if bend_end is none or not (now.is_cutting or is_turning) { return none }
  for i in reverse 0..@spent.size {
    before = @spent[i]
    if before.heading.dot(now.heading) <= sharp and (before.is_cutting or now.is_cutting) {
      from = max(before.at, @slowed_to else before.at)
      return Hazard { from, to: min(end, before.at + span), limit: limits.corner_feed }
    }
  }

  none
}

// Finds the latest recent bearing that's sharply different, and spends it and those before it.
fn Turns.spend_start_of_turn(edit self, heading: Point, sharp: F64) -> Bearing? {
  for i in reverse 0..@recent.size {
    start = @recent[i]
    if start.heading.dot(heading) > sharp { continue }
    for _ in 0..=i {
      @spent.push_back(@recent.pop_front() else panic("the start is recent"))
    }

    return start
  }

  none
}
