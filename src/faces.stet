// Finds the hazards that depend on the tool's height and slope: a through cut, a plunge, and a
// crossing of the slab's top or its bottom.
import ./chords { Chord }
import ./clearance { Part, nanometres }
import ./hazards { Hazard }
import ./paths { Path }
import ./site { Site }

pub fn add_through_cut(edit found: List<Hazard>, step: Chord, site: Site, margin: Size) {
  claim (old found).is_prefix_of(found)

  if site.limits.through_feed is some(feed)
      and site.stone.bottom is some(bottom)
      and step.part_below(nanometres(bottom) + margin) is some(part) {
    found.push(Hazard(step, part, feed))
  }
}

// `cutting` is the part of the chord that's in the stone.
pub fn add_plunge(edit found: List<Hazard>, step: Chord, cutting: Part, site: Site) {
  claim (old found).is_prefix_of(found)

  if is_plunge(step, site.limits.plunge_angle) {
    found.push(Hazard(step, cutting, site.limits.plunge_feed))
  }
}

// The allowance keeps a slope of exactly the operator's angle from being lost to rounding.
fn is_plunge(step: Chord, angle: F64) -> Bool {
  travel = step.to - step.from
  travel.z < 0.0 and (-travel.z).atan2(travel.xy().length()).to_degrees() >= angle - 1e-6
}

// The tool chips a face as it passes through it, however gently it slopes.
pub fn add_crossings(edit found: List<Hazard>, step: Chord, site: Site, margin: Size) {
  claim (old found).is_prefix_of(found)

  if step.to.z == step.from.z { return }
  is_descending = step.to.z < step.from.z
  if step.part_at_face(nanometres(site.stone.top), margin) is some(part) {
    limit = if is_descending { site.limits.plunge_feed } else { site.limits.edge_feed }
    found.push(Hazard(step, part, limit))
  }

  if is_descending
      and site.stone.bottom is some(bottom)
      and step.part_at_face(nanometres(bottom), margin) is some(part) {
    found.push(Hazard(step, part, site.limits.edge_feed))
  }
}

// An arc can go through a face and turn back within one chord, whose own slope then shows only one
// of those crossings at most. So this looks at each side of the turn.
pub fn add_graze(
  edit found: List<Hazard>,
  step: Chord,
  path: Path,
  index: Int,
  site: Site,
  margin: Size,
) {
  claim (old found).is_prefix_of(found)

  // A chord with a turn in it is nearly level, or it would be further from its arc than it may be.
  if (step.to.z - step.from.z).abs() > 5.0 * paths.chord_error { return }

  top = nanometres(site.stone.top)
  if step.part_at_face(top, margin) is some(part) {
    for (from, to) in heights_around_turn(step, path, index) {
      if from <= top < to { found.push(Hazard(step, part, site.limits.edge_feed)) }
      if to <= top < from { found.push(Hazard(step, part, site.limits.plunge_feed)) }
    }
  }

  bottom = nanometres(site.stone.bottom else return)
  if step.part_at_face(bottom, margin) is some(part)
      and heights_around_turn(step, path, index).any(((from, to)) => to < bottom <= from) {
    found.push(Hazard(step, part, site.limits.edge_feed))
  }
}

// If the path turns between rising and falling within this chord, these are the heights that it
// goes from and to, before the turn and after it.
fn heights_around_turn(step: Chord, path: Path, index: Int) -> List<(Int, Int)> {
  count = F64(path.chord_count())
  (before, after) =
    (path.heading_at(F64(index) / count).z, path.heading_at(F64(index + 1) / count).z)
  if before * after >= 0.0 { return [] }

  turn = nanometres(path.point_at((F64(index) + before / (before - after)) / count).z)
  [(nanometres(step.from.z), turn), (turn, nanometres(step.to.z))]
}
