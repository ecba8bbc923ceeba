// Finds the hazards that depend on where the cutter is, as seen from above: the band along an edge,
// a marked zone, and the band beside a finished slot.
import ./batches { Leeway }
import ./chords { Chord }
import ./clearance { Part }
import ./hazards { Hazard, is_found }
import ./numbers { Limit }
import ./shapes
import ./site { Site }

// Adds each place in this part of the chord where any of the cutter is over an edge zone.
pub fn add_zones(edit found: List<Hazard>, step: Chord, within: Part, site: Site, leeway: Leeway) {
  claim (old found).is_prefix_of(found)
  claim every at in max(within.from, 0)..=min(within.to, step.pass.steps) {
    if site.stone.edges.is_near(step.pass, at, site.reach.edge) {
      is_found(found, step.start + at, site.limits.edge_feed)
    }
  }

  claim every zone in site.stone.zones.all {
    every at in max(within.from, 0)..=min(within.to, step.pass.steps) {
      if zone.shape.is_near(step.pass, at, site.reach.zone) {
        edge_feed = site.limits.edge_feed
        is_found(found, step.start + at, min(zone.feed else edge_feed, edge_feed))
      }
    }
  }

  edge_feed = site.limits.edge_feed
  add_parts(edit found, step, within, site.parts_at_edges(step.pass, leeway), edge_feed)
  for index in site.zones_around(step.pass, leeway) {
    limit = min(site.stone.zones.all[index].feed else edge_feed, edge_feed)
    add_parts(edit found, step, within, site.parts_over_zone(index, step.pass, leeway), limit)
  }
}

// Adds each place in this part of the chord where the cutter is within the rib width of a finished
// slot.
pub fn add_ribs(edit found: List<Hazard>, step: Chord, within: Part, site: Site, leeway: Leeway) {
  claim (old found).is_prefix_of(found)
  claim every at in max(within.from, 0)..=min(within.to, step.pass.steps) {
    if site.limits.ribs is some(ribs) and site.slots.is_near(step.pass, at, site.reach.rib) {
      is_found(found, step.start + at, ribs.feed)
    }
  }

  ribs = site.limits.ribs else return
  add_parts(edit found, step, within, site.parts_at_ribs(step.pass, leeway), ribs.feed)
}

fn add_parts(edit found: List<Hazard>, step: Chord, within: Part, parts: [Part], limit: Limit) {
  claim (old found).is_prefix_of(found)
  claim every at in within.from..=within.to {
    if shapes.covers(parts, at) { is_found(found, step.start + at, limit) }
  }

  for part in parts {
    if part.shared_with(within) is some(shared) { found.push(Hazard(step, shared, limit)) }
  }
}
