// The areas that the operator has marked as fragile. A lattice can have thousands, so this finds
// the few that a move may touch without looking at them all.
import ./boxes { BoxTree }
import ./clearance { Pass }
import ./numbers { Limit }
import ./shapes { Polygon }

pub data Zone { shape: Polygon, feed: Limit? }

pub type Zones { pub readonly all: List<Zone>, tree: BoxTree }
  claim @tree.boxes == @all.map(zone => zone.shape.bounds())

pub fn Zones.new(take all: List<Zone>) -> Zones {
  claim identical(result.all, old all)

  tree = BoxTree(all.map(zone => zone.shape.bounds()))
  Zones { all, tree }
}

// Returns the index of each zone that the pass may be inside, or within reach of.
pub fn Zones.around(self, pass: Pass, reach: Size, margin: Size) -> List<Int> {
  claim every at in 0..=pass.steps {
    every item, zone in @all { not zone.shape.is_near(pass, at, reach) or result.has(item) }
  }

  area = boxes.around(pass.from, pass.to, reach + margin)
  prove every at in 0..=pass.steps {
    every zone in @all {
      if zone.shape.is_near(pass, at, reach) { zone.shape.bounds().overlaps(area) }
    }
  } by {
    shapes.is_near_only_in_bounds(zone.shape, pass, at, reach, area)
  }

  @tree.overlapping(area)
}
