// Judges whether a rapid earns a warning. It has no feed to lower, and it's harmless if it stays in
// a slot that's been cut, so it isn't refused.
import vectors { vec3 }
import ./chords { Chord }
import ./clearance { Part, Pass, nanometres }
import ./feeds
import ./machine { Rapid }
import ./paths { Point }
import ./site { Site }

// The band around a finished slot counts as an edge zone.
pub type Risk = edge_zone | unknown_place

// Judges a rapid that moves sideways or down below the top. Where the tool's height isn't known,
// it's taken to be above the stone, and to come straight down from there.
pub fn risk_of(rapid: Rapid, site: Site) -> Risk? {
  // The allowance keeps a rapid that's level with the top from being rounded below it.
  depth = site.stone.top - 1e-6
  (start, end) = (rapid.from[2] else F64.infinity(), rapid.to[2] else F64.infinity())
  if min(start, end) > depth or (end >= start and not rapid.is_sideways) { return none }

  from = known(if rapid.from[2] is none { rapid.to } else { rapid.from }) else return :unknown_place
  to = known(rapid.to) else return :unknown_place
  step = Chord(from, to, 0, feeds.distance((to - from).length()))
  below = try step.part_below(nanometres(depth))
  if meets_edge_zone(step.pass, below, site) { :edge_zone } else { none }
}

fn known(place: [F64?; 3]) -> Point? { vec3(try place[0], try place[1], try place[2]) }

fn meets_edge_zone(pass: Pass, below: Part, site: Site) -> Bool {
  leeway = site.leeway(drift: 0)
  meets(below, site.parts_at_edges(pass, leeway))
    or site.zones_around(pass, leeway)
      .any(index => { meets(below, site.parts_over_zone(index, pass, leeway)) })
    or meets(below, site.parts_at_ribs(pass, leeway))
}

fn meets(part: Part, others: [Part]) -> Bool {
  others.any(other => other.shared_with(part) is not none)
}
