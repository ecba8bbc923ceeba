// Finds the boxes that overlap a given one, without looking at them all. A traced outline can have
// thousands of sides, and a program millions of moves.
import ./paths { FlatPoint }

pub data Bounds { low: FlatPoint, high: FlatPoint }

pub fn around(a: FlatPoint, b: FlatPoint) -> Bounds { Bounds { low: a.min(b), high: a.max(b) } }

fn Bounds.overlaps(self, other: Bounds) -> Bool {
  @low.x <= other.high.x
    and other.low.x <= @high.x
    and @low.y <= other.high.y
    and other.low.y <= @high.y
}

// Each node is followed by those below it, up to `end`. Only a leaf has an item.
type Node { bounds: Bounds, end: Int, item: Int? }

pub type BoxTree { nodes: List<Node> = [] }

pub fn BoxTree.new(boxes: [Bounds]) -> BoxTree {
  var tree = BoxTree {}, items = List.filled_by(boxes.size, i => i)
  if not items.is_empty() { tree.add(edit items[..], boxes) }
  tree
}

// Halves the items across their longer direction, until each is alone.
fn BoxTree.add(edit self, edit items: [Int], boxes: [Bounds]) {
  var bounds = boxes[items[0]]
  for item in items {
    bounds = Bounds {
      low: bounds.low.min(boxes[item].low),
      high: bounds.high.max(boxes[item].high),
    }
  }

  at = @nodes.size
  @nodes.push(Node { bounds, end: at + 1, item: if items.size == 1 { items[0] } else { none } })
  if items.size == 1 { return }

  extent = bounds.high - bounds.low
  axis = if extent.x >= extent.y { 0 } else { 1 }
  items.sort_by(item => (boxes[item].low + boxes[item].high).component(axis))
  half = items.size / 2
  @add(edit items[..half], boxes)
  @add(edit items[half..], boxes)
  @nodes[at].end = @nodes.size
}

// Visits the index of each box that overlaps or touches the area.
pub fn BoxTree.for_each_overlap(self, area: Bounds, visit: fn(Int)) {
  var at = 0
  while at < @nodes.size {
    node = @nodes[at]
    if not node.bounds.overlaps(area) {
      at = node.end
      continue
    }

    if node.item is some(item) { visit(item) }
    at += 1
  }
}
