// The places along a cut where the stone could chip. The spec functions say which of them a search
// is proved to find, and no code uses them.
import ./chords { Chord }
import ./clearance { Part, nanometres }
import ./feeds { Distance }
import ./numbers { Limit }
import ./site { Site }

// A part of the cut, or just a point on it, that the tool has to be slow for.
pub data Hazard { from: Distance, to: Distance, limit: Limit }

pub fn Hazard.new(step: Chord, part: Part, limit: Limit) -> Hazard {
  Hazard { from: step.start + part.from, to: step.start + part.to, limit }
}

// Whether this limit applies after `at` steps of a chord. It does if the tool is at or below the
// top, and any of the cutter is in the band along an edge or over the border of a marked zone.
spec fn is_in_zone(step: Chord, at: Int, site: Site, limit: Limit) -> Bool {
  (pass, radius) = (step.pass, nanometres(site.limits.cutter / 2.0))
  is_at_edge = limit == site.limits.edge_feed
    and site.stone.edges.is_near(pass, at, radius + nanometres(site.stone.edge_width))
  is_at_mark = any zone in site.stone.zones.all {
    (limit == site.limits.edge_feed or zone.feed == limit) and zone.shape.is_near(pass, at, radius)
  }

  step.is_down_to(site.stone.top, at) and (is_at_edge or is_at_mark)
}

// Whether it applies because the tool is at or below the bottom there.
spec fn is_through(step: Chord, at: Int, site: Site, limit: Limit) -> Bool {
  site.limits.through_feed == limit
    and site.stone.bottom is some(bottom)
    and step.is_down_to(bottom, at)
}

// Whether it applies because the tool is cutting with no more than the rib width between it and a
// finished slot. Half of the cutter and half of the slot lie between their centres too.
spec fn is_at_rib(step: Chord, at: Int, site: Site, limit: Limit) -> Bool {
  site.limits.ribs is some(ribs)
    and ribs.feed == limit
    and step.is_down_to(site.stone.top, at)
    and site.slots.is_near(step.pass, at, nanometres(site.limits.cutter) + nanometres(ribs.width))
}

pub spec fn limit_applies(step: Chord, at: Int, site: Site, limit: Limit) -> Bool {
  is_in_zone(step, at, site, limit)
    or is_through(step, at, site, limit)
    or is_at_rib(step, at, site, limit)
}

// Whether a hazard covers this place along the cut, with this limit or a lower one.
pub spec fn is_found(found: [Hazard], place: Int, limit: Limit) -> Bool {
  any hazard in found { hazard.from <= place <= hazard.to and hazard.limit <= limit }
}

pub spec fn has_limits_of(found: [Hazard], step: Chord, site: Site) -> Bool {
  opaque

  every at in 0..=step.pass.steps {
    every limit: Limit {
      if limit_applies(step, at, site, limit) { is_found(found, step.start + at, limit) }
    }
  }
}
