// Finds the places along a move where the stone could chip.
import ./batches { Leeway }
import ./chords { Chord }
import ./clearance { Part, nanometres }
import ./feeds { Distance, Stretch }
import ./limits { Limits }
import ./numbers { Limit }
import ./paths { Path }
import ./shapes
import ./site { Site }

// A part of the cut, or just a point on it, that the tool has to be slow for.
pub data Hazard { from: Distance, to: Distance, limit: Limit }

pub fn Hazard.new(step: Chord, part: Part, limit: Limit) -> Hazard {
  Hazard { from: step.start + part.from, to: step.start + part.to, limit }
}

// Whether this limit applies after `at` steps of a chord. It does if the tool is at or below the
// top, and any of the cutter is in the band along an edge or over the border of a marked zone.
spec fn is_in_zone(step: Chord, at: Int, site: Site, limit: Limit) -> Bool {
  (pass, radius) = (step.pass, nanometres(site.limits.cutter / 2.0))
  is_at_edge = limit == site.limits.edge_feed
    and site.stone.edges.is_near(pass, at, radius + nanometres(site.stone.edge_width))
  is_at_mark = any zone in site.stone.zones.all {
    (limit == site.limits.edge_feed or zone.feed == limit) and zone.shape.is_near(pass, at, radius)
  }

  step.is_down_to(site.stone.top, at) and (is_at_edge or is_at_mark)
}

// Whether it applies because the tool is at or below the bottom there.
spec fn is_through(step: Chord, at: Int, site: Site, limit: Limit) -> Bool {
  site.limits.through_feed == limit
    and site.stone.bottom is some(bottom)
    and step.is_down_to(bottom, at)
}

// Whether it applies because the tool is cutting with no more than the rib width between it and a
// finished slot. Half of the cutter and half of the slot lie between their centres too.
spec fn is_at_rib(step: Chord, at: Int, site: Site, limit: Limit) -> Bool {
  site.limits.ribs is some(ribs)
    and ribs.feed == limit
    and step.is_down_to(site.stone.top, at)
    and site.slots.is_near(step.pass, at, nanometres(site.limits.cutter) + nanometres(ribs.width))
}

pub spec fn limit_applies(step: Chord, at: Int, site: Site, limit: Limit) -> Bool {
  is_in_zone(step, at, site, limit)
    or is_through(step, at, site, limit)
    or is_at_rib(step, at, site, limit)
}

// Whether a hazard covers this place along the cut, with this limit or a lower one.
pub spec fn is_found(found: [Hazard], place: Int, limit: Limit) -> Bool {
  any hazard in found { hazard.from <= place <= hazard.to and hazard.limit <= limit }
}

pub spec fn has_limits_of(found: [Hazard], step: Chord, site: Site) -> Bool {
  opaque

  every at in 0..=step.pass.steps {
    every limit: Limit {
      if limit_applies(step, at, site, limit) { is_found(found, step.start + at, limit) }
    }
  }
}

// `stretch` says where the move is along the cut, and `drift` how far from its path it may be
// written.
pub fn along(path: Path, drift: F64, stretch: Stretch, site: Site) -> List<Hazard> {
  claim every index in 0..path.chord_count() {
    has_limits_of(result, chords.of_move(path, stretch, index), site)
  }

  var found = List<Hazard>()
  count = path.chord_count()
  leeway = site.leeway(Size(nanometres(drift + path.chord_gap(count))))
  var from = path.at_step(0, count)
  for index in 0..count {
    invariant identical(from, path.at_step(index, count))
    invariant every done in 0..index {
      has_limits_of(found, chords.of_move(path, stretch, done), site)
    }

    to = path.at_step(index + 1, count)
    step = Chord(from, to, stretch.at_step(index, count), stretch.at_step(index + 1, count))
    prove identical(step, chords.of_move(path, stretch, index))
    add_hazards(edit found, step, site, leeway)
    if path.turns_on(2) {
      add_graze(edit found, step, path, index, site, leeway.margin)
    }

    from = to
  }

  found
}

// In nanometres. It keeps a place's border inside it, and lets a search confirm where a part ends.
const least_margin = 10

// The places on a straight move that's written exactly on its path, without their widening.
pub fn unwidened(path: Path, stretch: Stretch, site: Site) -> List<Hazard> {
  require path.arc is none

  var found = List<Hazard>()
  leeway = Leeway { margin: least_margin, drift: least_margin }
  step = Chord(path.from, path.to, stretch.from, stretch.to)
  add_hazards(edit found, step, site, leeway)
  found
}

fn add_hazards(edit found: List<Hazard>, step: Chord, site: Site, leeway: Leeway) {
  claim (old found).is_prefix_of(found) and has_limits_of(found, step, site)

  if site.limits.through_feed is some(feed)
      and site.stone.bottom is some(bottom)
      and step.part_below(nanometres(bottom) + leeway.margin) is some(through) {
    found.push(Hazard(step, through, feed))
  }

  cutting = step.part_below(nanometres(site.stone.top) + leeway.margin) else return
  add_zones(edit found, step, cutting, site, leeway)
  add_ribs(edit found, step, cutting, site, leeway)
  if is_plunge(step, site.limits) { found.push(Hazard(step, cutting, site.limits.plunge_feed)) }
  add_face_crossings(edit found, step, site, leeway.margin)
}

// The allowance keeps a slope of exactly the operator's angle from being lost to rounding.
fn is_plunge(step: Chord, limits: Limits) -> Bool {
  travel = step.to - step.from
  travel.z < 0.0
    and (-travel.z).atan2(travel.xy().length()).to_degrees() >= limits.plunge_angle - 1e-6
}

// The tool chips a face as it passes through it, however gently it slopes.
fn add_face_crossings(edit found: List<Hazard>, step: Chord, site: Site, margin: Size) {
  claim (old found).is_prefix_of(found)

  if step.to.z == step.from.z { return }
  is_descending = step.to.z < step.from.z
  if step.part_at_face(nanometres(site.stone.top), margin) is some(part) {
    found.push(
      Hazard(
        step,
        part,
        if is_descending { site.limits.plunge_feed } else { site.limits.edge_feed },
      )
    )
  }

  if is_descending
      and site.stone.bottom is some(bottom)
      and step.part_at_face(nanometres(bottom), margin) is some(part) {
    found.push(Hazard(step, part, site.limits.edge_feed))
  }
}

// An arc can go through a face and turn back within one chord, whose own slope then shows only one
// of those crossings at most. So this looks at each side of the turn.
fn add_graze(
  edit found: List<Hazard>,
  step: Chord,
  path: Path,
  index: Int,
  site: Site,
  margin: Size,
) {
  claim (old found).is_prefix_of(found)

  // A chord with a turn in it is nearly level, or it would be further from its arc than it may be.
  if (step.to.z - step.from.z).abs() > 5.0 * paths.chord_error { return }

  top = nanometres(site.stone.top)
  if step.part_at_face(top, margin) is some(part) {
    for (from, to) in heights_around_turn(step, path, index) {
      if from <= top < to { found.push(Hazard(step, part, site.limits.edge_feed)) }
      if to <= top < from { found.push(Hazard(step, part, site.limits.plunge_feed)) }
    }
  }

  bottom = nanometres(site.stone.bottom else return)
  if step.part_at_face(bottom, margin) is some(part)
      and heights_around_turn(step, path, index).any(((from, to)) => to < bottom <= from) {
    found.push(Hazard(step, part, site.limits.edge_feed))
  }
}

// If the path turns between rising and falling within this chord, these are the heights that it
// goes from and to, before the turn and after it.
fn heights_around_turn(step: Chord, path: Path, index: Int) -> List<(Int, Int)> {
  count = F64(path.chord_count())
  (before, after) =
    (path.heading_at(F64(index) / count).z, path.heading_at(F64(index + 1) / count).z)
  if before * after >= 0.0 { return [] }

  turn = nanometres(path.point_at((F64(index) + before / (before - after)) / count).z)
  [(nanometres(step.from.z), turn), (turn, nanometres(step.to.z))]
}

// Adds each place in this part of the chord where any of the cutter is over an edge zone.
fn add_zones(edit found: List<Hazard>, step: Chord, within: Part, site: Site, leeway: Leeway) {
  claim (old found).is_prefix_of(found)
  claim every at in max(within.from, 0)..=min(within.to, step.pass.steps) {
    if site.stone.edges.is_near(step.pass, at, site.reach.edge) {
      is_found(found, step.start + at, site.limits.edge_feed)
    }
  }

  claim every zone in site.stone.zones.all {
    every at in max(within.from, 0)..=min(within.to, step.pass.steps) {
      if zone.shape.is_near(step.pass, at, site.reach.zone) {
        edge_feed = site.limits.edge_feed
        is_found(found, step.start + at, min(zone.feed else edge_feed, edge_feed))
      }
    }
  }

  edge_feed = site.limits.edge_feed
  add_parts(edit found, step, within, site.parts_at_edges(step.pass, leeway), edge_feed)
  for index in site.zones_around(step.pass, leeway) {
    limit = min(site.stone.zones.all[index].feed else edge_feed, edge_feed)
    add_parts(edit found, step, within, site.parts_over_zone(index, step.pass, leeway), limit)
  }
}

// Adds each place in this part of the chord where the cutter is within the rib width of a finished
// slot.
fn add_ribs(edit found: List<Hazard>, step: Chord, within: Part, site: Site, leeway: Leeway) {
  claim (old found).is_prefix_of(found)
  claim every at in max(within.from, 0)..=min(within.to, step.pass.steps) {
    if site.limits.ribs is some(ribs) and site.slots.is_near(step.pass, at, site.reach.rib) {
      is_found(found, step.start + at, ribs.feed)
    }
  }

  ribs = site.limits.ribs else return
  add_parts(edit found, step, within, site.parts_at_ribs(step.pass, leeway), ribs.feed)
}

fn add_parts(edit found: List<Hazard>, step: Chord, within: Part, parts: [Part], limit: Limit) {
  claim (old found).is_prefix_of(found)
  claim every at in within.from..=within.to {
    if shapes.covers(parts, at) { is_found(found, step.start + at, limit) }
  }

  for part in parts {
    if part.shared_with(within) is some(shared) { found.push(Hazard(step, shared, limit)) }
  }
}
