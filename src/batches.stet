// Finds which parts of a straight move are near a batch of slots. Hundreds of short slots can be
// within reach of one move, so unlike a shape's search, this stops looking where it has found one.
import vectors { vec2 }
import ./boxes { Bounds, BoxTree }
import ./clearance { Direction, Part, Pass, Side, Spot }
import ./paths { FlatPoint }
import ./shapes

// A slot's centre line, and how far from it the real one may be, for a chord and for rounding.
pub data Slot { side: Side, drift: Size }

fn Slot.bounds(self) -> Bounds { boxes.around(@side.from, @side.to) }

// What a search allows for, so that neither a chord nor a rounded point can put the tool on the
// wrong side of a border. Every border is pushed out by `margin`. `drift` is how far the move can
// really be from the chord that's searched.
pub data Leeway { margin: Size, drift: Size }

// The margin beside a slot, which may have drifted toward the move as the move did toward it.
fn Leeway.beside(self, slot_drift: Size) -> Size { max(@margin, @drift + slot_drift) }

pub type Batch { pub readonly slots: List<Slot>, tree: BoxTree, most_drift: Size }
  claim @tree.boxes == @slots.map(slot => slot.bounds())

pub fn Batch.new(take slots: List<Slot>) -> Batch {
  claim result.slots == old slots

  tree = BoxTree(slots.map(slot => slot.bounds()))
  most_drift = slots.max_by(slot => slot.drift)?.drift else 0
  Batch { slots, tree, most_drift }
}

// A part of the pass that isn't near any slot in the tree's nodes before `node`.
data Gap { part: Part, node: Size }

// Whether, after `at` steps, the tool is within reach of a slot in the nodes from this one on.
spec fn Batch.is_near_from(self, node: Int, pass: Pass, at: Int, reach: Int) -> Bool {
  any leaf in node..@tree.nodes.size { @is_near_leaf(leaf, pass, at, reach) }
}

spec fn Batch.is_near_leaf(self, leaf: Int, pass: Pass, at: Int, reach: Int) -> Bool {
  @tree.nodes.get(leaf)?.item is some(item)
    and 0 <= item < @slots.size
    and clearance.is_near(pass, at, @slots[item].side, reach)
}

// The parts of the pass that are within reach of a slot, widened by the margin. They may overlap.
pub fn Batch.parts_near(self, pass: Pass, reach: Size, leeway: Leeway) -> List<Part> {
  claim every at in 0..=pass.steps {
    every slot in @slots {
      not clearance.is_near(pass, at, slot.side, reach) or shapes.covers(result, at)
    }
  }

  area = boxes.around(pass.from, pass.to, reach + leeway.beside(@most_drift))
  prove every at in 0..=pass.steps {
    every slot in @slots {
      if clearance.is_near(pass, at, slot.side, reach) { slot.bounds().overlaps(area) }
    }
  } by {
    clearance.is_near_only_in_box(pass, at, slot.side, reach)
  }

  if @tree.bounds() is some(all) and not all.overlaps(area) { return [] }

  var parts = List<Part>(), gaps: List<Gap> = [Gap { part: pass.whole(), node: 0 }]
  while gaps.pop() is some(gap) {
    invariant every left in gaps { 0 <= left.part.from and left.part.to <= pass.steps }
    invariant every at in 0..=pass.steps {
      not @is_near_from(0, pass, at, reach) or shapes.covers(parts, at) or any left in gaps {
        left.part.has(at) and @is_near_from(left.node, pass, at, reach)
      }
    }

    (near, node) = @first_near(pass, gap, reach, leeway) else continue
    parts.push(near)
    if gap.part.from < near.from {
      gaps.push(Gap { part: Part { ..gap.part, to: near.from - 1 }, node })
    }

    if near.to < gap.part.to {
      gaps.push(Gap { part: Part { ..gap.part, from: near.to + 1 }, node })
    }
  }

  parts
}

// Finds the next slot that's near any of the gap. Returns where the pass is near it, and the node
// to go on from.
fn Batch.first_near(self, pass: Pass, gap: Gap, reach: Size, leeway: Leeway) -> (Part, Size)? {
  proved require 0 <= gap.part.from and gap.part.to <= pass.steps

  claim every at in gap.part.from..=gap.part.to {
    if @is_near_from(gap.node, pass, at, reach) {
      result is some((near, next)) and (near.has(at) or @is_near_from(next, pass, at, reach))
    }
  }

  probe = Probe(pass, gap.part, reach)
  widest = leeway.beside(@most_drift)
  area = boxes.around(pass.from, pass.to, reach + widest)
  prove every at in 0..=pass.steps {
    every slot in @slots {
      if clearance.is_near(pass, at, slot.side, reach) { slot.bounds().overlaps(area) }
    }
  } by {
    clearance.is_near_only_in_box(pass, at, slot.side, reach)
  }

  var next = gap.node
  while next < @tree.nodes.size {
    invariant every at in gap.part.from..=gap.part.to {
      every passed in gap.node..next { not @is_near_leaf(passed, pass, at, reach) }
    }

    node = @tree.nodes[next]
    if not node.bounds.overlaps(area) or probe.is_clear_of(node.bounds, reach, widest) {
      next = node.end
      continue
    }

    next += 1
    if node.item is some(item)
        and shapes.part_near(pass, @slots[item].side, reach, leeway.beside(@slots[item].drift))
          is some(near)
        and near.shared_with(gap.part) is not none {
      return (near, next)
    }
  }

  none
}

// A part of a pass, with the corners of the box around it. A short part fills its box well enough,
// so only a long one has the direction to its left.
data Probe { pass: Pass, part: Part, low: FlatPoint, high: FlatPoint, left: Direction? }

fn Probe.new(pass: Pass, part: Part, reach: Size) -> Probe {
  (a, b) = (shapes.point_at(pass, part.from), shapes.point_at(pass, part.to))
  is_long = (b - a).length_squared() > F64(reach) * F64(reach)
  Probe {
    pass,
    part,
    low: vec2(min(a.x, b.x), min(a.y, b.y)),
    high: vec2(max(a.x, b.x), max(a.y, b.y)),
    left: if is_long { clearance.direction(vec2(a.y - b.y, b.x - a.x)) } else { none },
  }
}

spec fn Probe.misses(self, box: Bounds, reach: Int) -> Bool {
  every side: Side {
    every at in @part.from..=@part.to {
      if box.contains(boxes.around(side.from, side.to)) {
        not clearance.is_near(@pass, at, side, reach)
      }
    }
  }
}

// Floats choose the direction to try: from one box to the other, or else across the pass.
fn Probe.is_clear_of(self, box: Bounds, least: Size, margin: Size) -> Bool {
  claim if result { @misses(box, least) }

  reach = least + margin
  apart = vec2(
    max(@low.x - F64(box.east), 0.0) - max(F64(box.west) - @high.x, 0.0),
    max(@low.y - F64(box.north), 0.0) - max(F64(box.south) - @high.y, 0.0),
  )

  if apart.length_squared() > F64(reach) * F64(reach) {
    return clearance.direction(apart) is some(away) and @is_past(box, reach, away)
  }

  @left is some(left)
    and (@is_past(box, reach, left) or @is_past(box, reach, Direction { x: -left.x, y: -left.y }))
}

// No point of a box is further in a direction than one of its corners.
fn Probe.is_past(self, box: Bounds, reach: Size, away: Direction) -> Bool {
  claim if result { @misses(box, reach) }

  corner = Spot {
    x: if away.x > 0 { box.east } else { box.west },
    y: if away.y > 0 { box.north } else { box.south },
  }

  prove every side: Side {
    if box.contains(boxes.around(side.from, side.to)) { clearance.is_behind(side, corner, away) }
  }

  clearance.is_past(@pass, @part, corner, reach, away)
}
