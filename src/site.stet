// What a move is judged against: the stone, the slots that have been cut in it so far, and the
// operator's limits.
import ./batches { Leeway }
import ./clearance { Part, Pass, nanometres }
import ./limits { Limits }
import ./paths { Path }
import ./shapes
import ./slab { Slab }
import ./slots { Slots }

// How near the tool's centre has to be, in nanometres, to a marked zone, to an edge or to a slot's
// centre line. Half of the cutter and half of the slot lie between those centres, as well as a rib.
pub data Reach { zone: Size, edge: Size, rib: Size }

pub type Site {
  pub readonly stone: Slab,
  pub readonly slots: Slots = Slots.new(),
  pub readonly limits: Limits,
  pub readonly reach: Reach,
  margin: Size,
}
  claim @reach.zone == nanometres(@limits.cutter / 2.0)
  claim @reach.edge == @reach.zone + nanometres(@stone.edge_width)
  claim if @limits.ribs is some(ribs) {
    @reach.rib == nanometres(@limits.cutter) + nanometres(ribs.width)
  }

pub fn Site.new(take stone: Slab, limits: Limits) -> Site {
  claim identical(result.stone, old stone) and identical(result.limits, limits)

  radius = nanometres(limits.cutter / 2.0)
  reach = Reach {
    zone: Size(radius),
    edge: Size(radius + nanometres(stone.edge_width)),
    rib: Size(nanometres(limits.cutter) + nanometres(limits.ribs?.width else 0.0)),
  }

  Site { stone, limits, reach, margin: Size(nanometres(limits.margin())) }
}

// The usual leeway, for a move that may be written this far from the chords that are searched.
pub fn Site.leeway(self, drift: Size) -> Leeway { Leeway { margin: @margin, drift } }

// The tool is taken to be cutting at such a height, even beyond the outline.
pub fn Site.is_cutting_at(self, height: F64) -> Bool { height <= @stone.top + @limits.margin() }

// The parts of a pass where any of the cutter is in the band along an edge, at any height.
pub fn Site.parts_at_edges(self, pass: Pass, leeway: Leeway) -> List<Part> {
  @stone.edges.parts_near(pass, @reach.edge, leeway.margin)
}

// The index of each marked zone that the cutter may be over.
pub fn Site.zones_around(self, pass: Pass, leeway: Leeway) -> List<Int> {
  claim every at in 0..=pass.steps {
    every index, zone in @stone.zones.all {
      if zone.shape.is_near(pass, at, @reach.zone) { result.has(index) }
    }
  }

  @stone.zones.around(pass, @reach.zone, leeway.margin)
}

pub fn Site.parts_over_zone(self, index: Int, pass: Pass, leeway: Leeway) -> List<Part> {
  claim every at in 0..=pass.steps {
    if @stone.zones.all[index].shape.is_near(pass, at, @reach.zone) { shapes.covers(result, at) }
  }

  @stone.zones.all[index].shape.parts_near_or_inside(pass, @reach.zone, leeway.margin)
}

// The parts where the cutter is within the rib width of a finished slot.
pub fn Site.parts_at_ribs(self, pass: Pass, leeway: Leeway) -> List<Part> {
  @slots.parts_near(pass, @reach.rib, leeway)
}

pub fn Site.add_cut(edit self, path: Path, drift: Size) {
  @slots.add_cut(path, drift, @stone, @limits)
}

pub fn Site.finish_slots(edit self) { @slots.finish() }

pub fn Site.finish_slots_if_lifted(edit self, height: F64?) {
  @slots.finish_if_lifted(height, @stone)
}

// Whether a limit was given for through cuts or ribs, and yet no cut has gone that deep.
pub fn Site.misses_bottom(self) -> Bool { @limits.needs_bottom() and not @slots.has_reached_bottom }
