// Says what rounding may do to a move, and holds it to that. Two things are rounded: the new points
// and centres of a move that's split and, with --decimals, an arc's own centre or radius.
import vectors { Axis }
import ./batches { Leeway }
import ./clearance { nanometres }
import ./feeds { Distance, Stretch }
import ./hazards { Hazard }
import ./limits { Limits }
import ./machine { Machine, Move, Position, keeps_idle_axes }
import ./numbers { Decimals }
import ./paths { Path }
import ./refusal { because }
import ./search
import ./site { Site }
import ./slots
import ./words { Line }

type Effect =
  | slides(Slide)  // A move along one axis stays on its path, and its new points slide along it.
  | strays         // Any other move leaves its path, but only as far as `room_to_stray`.

// A point may slide further than the margin around a hazard has to spare, and so leave some of the
// hazard itself too fast. `hazards` has those at risk, without their margin.
type Slide { axis: Axis, hazards: List<Hazard> = [] }

// These lengths are nanometres. A drift is how far the move, as it's written, may be from some
// chords that stand in for it, even if it's split.
pub type Rounding {
  effect: Effect,
  pub readonly excess: Int = 0,       // How much longer it is if it isn't split. It may be shorter.
  pub readonly cut_drift: Size = 0,   // From the chords that are searched for hazards.
  pub readonly slot_drift: Size = 0,  // From the chords that are remembered as its slot.
}

// Whether a point is taken to slide on just the paths that it can't leave.
pub spec fn Rounding.is_for(self, path: Path) -> Bool {
  match @effect {
    :slides(slide) => path.only_axis() == slide.axis
    :strays => path.only_axis() is none
  }
}

// `line` is the move's, once it's been shortened, and the controller has just run that move. An arc
// is refused if its rounded centre or radius would take it off its path.
pub fn Rounding.new(line: Line, move: Move, controller: Machine, limits: Limits) -> Rounding {
  claim if succeeds { result.is_for(move.path) }

  path = move.path
  if path.only_axis() is some(axis) { return Rounding { effect: :slides(Slide { axis }) } }

  rounded = rounded_arc(line, move, controller, limits)
  stray = min(furthest_stray(move, rounded, limits.decimals), room_to_stray(path, limits))
  Rounding {
    effect: :strays,
    excess: rounded.map(arc => feeds.distance(arc.length()) - feeds.distance(path.length())) else 0,
    cut_drift: drift(path, path.chord_count(), stray),
    slot_drift: drift(path, slots.chord_count(path, limits), stray),
  }
}

// The drift of a slot that an earlier program cut. Nothing of that was rounded here.
pub fn earlier_slot_drift(path: Path, limits: Limits) -> Size {
  drift(path, slots.chord_count(path, limits), stray: 0.0)
}

// The written move is within `stray` of the path, and that in turn is near its chords.
fn drift(path: Path, chord_count: Int, stray: F64) -> Size {
  Size(nanometres(stray + path.chord_gap(chord_count)))
}

// How far rounding to --decimals may take a move from its path. A slot and a cut can move toward
// each other, so with ribs each has less.
fn room_to_stray(path: Path, limits: Limits) -> F64 {
  if limits.ribs is none { return limits.tolerance }
  if path.arc is not none { return limits.tolerance / 2.0 }
  min(limits.tolerance, limits.margin() / 2.0)
}

// How far rounding could take a move from its path, if what strays too far weren't turned down.
fn furthest_stray(move: Move, rounded: Path?, decimals: Decimals?) -> F64 {
  // A new point or centre moves by up to half of this on each axis, and so by under all of it.
  spacing = move.modes.units.spacing(decimals)
  arc = move.path.arc else return spacing

  // In an arc's plane there are two axes, which make 0.71 of the spacing. Rounding that up to 0.75
  // leaves room for a helix's third axis, where nothing is magnified.
  shift = max(0.75 * spacing, ((rounded?.arc?.centre else arc.centre) - arc.centre).length())

  // An arc moves with its ends, and twice as far as its centre. One that widens magnifies that.
  (start, end) = (arc.radius, arc.radius + arc.widening)
  3.0 * shift * max(start, end) / min(start, end)
}

// The path that the controller makes of a shortened line, if its move is an arc. A centre or a
// radius that's rounded can move an arc by far more than it changes itself.
fn rounded_arc(line: Line, move: Move, controller: Machine, limits: Limits) -> Path? {
  (some(places), some(_)) = (limits.decimals, move.path.arc) else return none
  written = controller.arc(line, move.path, move.motion is :clockwise) catch e {
    fail because("with {places} decimal places, {e.reason}")
  }

  whole = Comparison { written, programmed: move.path, first: 0.0, last: 1.0 }
  if not whole.keeps_within_nearly_all_of(room_to_stray(move.path, limits)) {
    fail because("with {places} decimal places, the arc strays too far for --tolerance")
  }

  written
}

// It keeps a hazard's border inside it, and lets a search confirm where a part ends.
const least_leeway = Leeway { margin: 10, drift: 10 }

// The same, but it knows the hazards that a new point could slide back into. Call this as the move
// is read, since its own slot may be finished by the time that it's split. `found` has the move's
// hazards, with their margin.
pub fn Rounding.guarding(
  self,
  move: Move,
  stretch: Stretch,
  found: [Hazard],
  site: Site,
) -> Rounding {
  claim if @is_for(move.path) { result.is_for(move.path) }

  if @effect is :slides(slide)
      and found.any(hazard => hazard.to < stretch.to)
      and move.modes.units.spacing(site.limits.decimals) / 2.0 > paths.chord_error {
    at_risk = search.along(move.path, stretch, site, least_leeway)
    return Rounding { ..self, effect: :slides(Slide { axis: slide.axis, hazards: at_risk }) }
  }

  self
}

// The point that's written where the piece `next` begins, at this fraction of a move that starts at
// `start`. It's the nearest, unless that would slide back into a hazard.
pub fn Rounding.new_point(
  self,
  move: Move,
  fraction: F64,
  start: Distance,
  next: Stretch,
  decimals: Decimals?,
) -> Position? {
  claim if result is some(position) { keeps_idle_axes(position, move) }

  var position = try nearest_point(move, fraction, decimals)
  :slides(Slide { axis, hazards: at_risk }) = @effect else return position
  reached = start + feeds.distance((move.modes.point(position) - move.path.from).length())
  falls_short = at_risk.any(hazard => {
    hazard.from <= next.from
      and reached < min(hazard.to, next.from)
      and move.modes.units.feed(hazard.limit, decimals) < next.feed
  })

  step = numbers.last_place(decimals)
  if falls_short and move.to[axis] > move.from[axis] { position[axis] += step }
  if falls_short and move.to[axis] < move.from[axis] { position[axis] -= step }
  position
}

fn nearest_point(move: Move, fraction: F64, decimals: Decimals?) -> Position? {
  claim if result is some(position) { keeps_idle_axes(position, move) }

  point = move.path.point_at(fraction)
  var position = move.from
  for axis in 0..3 {
    if move.from[axis] != move.to[axis] or move.path.turns_on(axis) {
      position[axis] = try move.modes.units.round(point.component(axis), decimals)
    }
  }

  position
}

// Whether a leg of the split move is written closely enough. If one isn't, the move runs whole.
pub fn Rounding.allows(self, leg: Comparison, limits: Limits) -> Bool {
  if limits.decimals is none { return leg.keeps_within_half_of(limits.tolerance) }

  // A wide tolerance mustn't let rounding swallow a lead or a short leg, or put a corner in a move.
  most_shift = min(limits.lead, leg.programmed.length() * (leg.last - leg.first)) / 10.0
  match @effect {
    :slides(_) => leg.shifts_by_at_most(most_shift + 1e-9, steps: 8)
    :strays => {
      (leg.written.arc?.widening else 0.0).abs() <= limits.tolerance
        and leg.keeps_within_nearly_all_of(min(room_to_stray(leg.programmed, limits), most_shift))
    }
  }
}

// How many nanometres longer a leg is than it was planned to be. Only --decimals makes that count.
pub fn excess_of_leg(written: Path, planned: Distance, decimals: Decimals?) -> Int {
  if decimals is none { 0 } else { feeds.distance(written.length()) - planned }
}

// A path as it's written, beside the part of the programmed one from fraction `first` to `last`.
pub data Comparison { written: Path, programmed: Path, first: F64, last: F64 }

// This looks at least every 45 degrees, and keeps half of the room for what lies between.
fn Comparison.keeps_within_half_of(self, room: F64) -> Bool {
  @shifts_by_at_most(room / 2.0, steps: 8)
}

// If need be, this looks every 6 degrees, and so keeps back only a fiftieth.
fn Comparison.keeps_within_nearly_all_of(self, room: F64) -> Bool {
  @keeps_within_half_of(room) or @shifts_by_at_most(room * 0.98, steps: 64)
}

// This looks at the ends of these equal steps, and keeps nothing back for what lies between.
fn Comparison.shifts_by_at_most(self, most: F64, steps: Int) -> Bool {
  for step in 0..=steps {
    fraction = F64(step) / F64(steps)
    gap = @written.point_at(fraction) - @programmed.point_at(@first + (@last - @first) * fraction)
    if gap.length() > most { return false }
  }

  true
}
