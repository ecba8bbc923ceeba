// Searches a move for hazards, a chord at a time. Only a turn can span moves, and turns.stet finds
// those.
import ./bands
import ./batches { Leeway }
import ./chords { Chord }
import ./clearance { nanometres }
import ./faces
import ./feeds { Stretch }
import ./hazards { Hazard, has_limits_of }
import ./paths { Path }
import ./site { Site }

// `stretch` says where the move is along the cut.
pub fn along(path: Path, stretch: Stretch, site: Site, leeway: Leeway) -> List<Hazard> {
  claim every index in 0..path.chord_count() {
    has_limits_of(result, chords.of_move(path, stretch, index), site)
  }

  var found = List<Hazard>()
  count = path.chord_count()
  var from = path.at_step(0, count)
  for index in 0..count {
    invariant identical(from, path.at_step(index, count))
    invariant every done in 0..index {
      has_limits_of(found, chords.of_move(path, stretch, done), site)
    }

    to = path.at_step(index + 1, count)
    step = Chord(from, to, stretch.at_step(index, count), stretch.at_step(index + 1, count))
    prove identical(step, chords.of_move(path, stretch, index))
    add_hazards(edit found, step, site, leeway)
    if path.turns_on(2) {
      faces.add_graze(edit found, step, path, index, site, leeway.margin)
    }

    from = to
  }

  found
}

fn add_hazards(edit found: List<Hazard>, step: Chord, site: Site, leeway: Leeway) {
  claim (old found).is_prefix_of(found) and has_limits_of(found, step, site)

  faces.add_through_cut(edit found, step, site, leeway.margin)
  cutting = step.part_below(nanometres(site.stone.top) + leeway.margin) else return
  bands.add_zones(edit found, step, cutting, site, leeway)
  bands.add_ribs(edit found, step, cutting, site, leeway)
  faces.add_plunge(edit found, step, cutting, site)
  faces.add_crossings(edit found, step, site, leeway.margin)
}
