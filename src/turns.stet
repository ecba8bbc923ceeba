// Finds sharp turns. A turn is sharp if the heading changes by the operator's angle within a short
// span of travel. So a corner counts whether it's one junction, a tight arc or many tiny moves.
// Each later bend that's sharp against a heading within the span carries the turn on, so that the
// corner feed holds until the last of them.
import ./feeds { Distance, Stretch }
import ./hazards { Hazard }
import ./numbers { Limit }
import ./paths { Path, Point }
import ./site { Site }

// Which way the tool is going at a place along the cut. A tight arc goes on bending `until` it's
// next looked at. Anywhere else, that's the same place.
data Bearing { at: Distance, until: Distance, heading: Point, is_cutting: Bool }

// A junction that's gentler than this isn't a bend.
const least_bend_degrees = 1.0

// Two headings are at least this angle apart if their dot product is no more than the result. The
// allowance keeps a turn of exactly that angle from being lost to rounding.
fn most_alike(degrees: F64) -> F64 { degrees.to_radians().cos() + 1e-9 }

// The operator's limits for a turn, in the form that they're compared in.
data Rule { span: Distance, most_alike: F64, feed: Limit }

fn Rule.is_sharp(self, start: Bearing, end: Bearing) -> Bool {
  start.heading.dot(end.heading) <= @most_alike
}

// A sharp turn is slowed, for no longer than the span, unless both its ends are above the stone.
fn Rule.hazard(self, start: Bearing, end: Bearing) -> Hazard? {
  if not start.is_cutting and not end.is_cutting { return none }
  Hazard { from: start.at, to: min(end.until, start.at + @span), limit: @feed }
}

// This has the bearings within the turn span. Once a turn is found, those up to its start are
// `spent`. Only a bend is compared with them, or the straight moves after it would find it again.
pub type Turns {
  spent: Deque<Bearing> = Deque(),
  recent: Deque<Bearing> = Deque(),
  slowed_to: Distance? = none,  // The end of the last turn that was found.
}

pub fn Turns.new() -> Turns { Turns {} }

// Takes the next move of the cut, and returns the sharp turns that it completes or carries on.
pub fn Turns.follow(edit self, path: Path, stretch: Stretch, site: Site) -> List<Hazard> {
  rule = Rule {
    span: feeds.distance(site.limits.turn_span),
    most_alike: most_alike(site.limits.turn_angle),
    feed: site.limits.corner_feed,
  }

  var found = List<Hazard>()
  count = path.chord_count()
  is_tight = path.arc is not none and path.likeness_over(site.limits.turn_span) <= rule.most_alike
  for step in 0..=count {
    (fraction, at) = (F64(step) / F64(count), stretch.at_step(step, count))
    now = Bearing {
      at,
      until: if is_tight { stretch.at_step(min(step + 1, count), count) } else { at },
      heading: path.heading_at(fraction),
      is_cutting: site.is_cutting_at(path.point_at(fraction).z),
    }

    // A bend is any part of a tight arc, or a junction that isn't too gentle.
    is_bend = is_tight or (step == 0 and @bends_to(now.heading))
    @make_way_for(now, rule)
    var turn = @completed_by(now, rule)
    if turn is none and is_bend { turn = @carried_on_by(now, rule) }
    @recent.push_back(now)
    if turn is some(hazard) {
      found.push(hazard)
      @slowed_to = hazard.to
    }
  }

  found
}

fn Turns.bends_to(self, heading: Point) -> Bool {
  @recent.last() is some(last) and last.heading.dot(heading) <= most_alike(least_bend_degrees)
}

// Drops the bearings that are over a span behind this one, and the last if this one just repeats
// it.
fn Turns.make_way_for(edit self, now: Bearing, rule: Rule) {
  earliest = now.at - rule.span
  while @spent.first() is some(first) and first.at < earliest { @spent.pop_front() }
  while @recent.first() is some(first) and first.at < earliest { @recent.pop_front() }
  if @recent.last() is some(last) and last.heading == now.heading { @recent.pop_back() }
}

// A new turn starts at the latest recent bearing that's sharply different. This spends that one and
// those before it, even if the turn is above the stone.
fn Turns.completed_by(edit self, now: Bearing, rule: Rule) -> Hazard? {
  for i in reverse 0..@recent.size {
    start = @recent[i]
    if not rule.is_sharp(start, now) { continue }
    for _ in 0..=i {
      @spent.push_back(@recent.pop_front() else panic("the start is recent"))
    }

    return rule.hazard(start, now)
  }

  none
}

// A bend carries a turn on, from where that was last slowed, if it's sharp against a spent bearing.
fn Turns.carried_on_by(self, bend: Bearing, rule: Rule) -> Hazard? {
  // Above the stone, a bend can only carry on a turn that's been slowed.
  is_turning = @slowed_to is some(slowed) and slowed >= bend.at - rule.span
  if not bend.is_cutting and not is_turning { return none }

  for i in reverse 0..@spent.size {
    if rule.is_sharp(@spent[i], bend) and rule.hazard(@spent[i], bend) is some(turn) {
      return Hazard { ..turn, from: max(turn.from, @slowed_to else turn.from) }
    }
  }

  none
}
