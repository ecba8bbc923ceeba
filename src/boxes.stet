// Finds the boxes that overlap a given one, without looking at them all. A traced outline can have
// thousands of sides, and a program millions of moves.
import ./clearance { Spot }

pub data Bounds { west: Int, east: Int, south: Int, north: Int }

pub fn around(a: Spot, b: Spot, margin: Size = 0) -> Bounds {
  Bounds {
    west: min(a.x, b.x) - margin,
    east: max(a.x, b.x) + margin,
    south: min(a.y, b.y) - margin,
    north: max(a.y, b.y) + margin,
  }
}

// The ray that goes east from a spot.
pub fn east_of(start: Spot) -> Bounds { Bounds { ..around(start, start), east: Int.max_value() } }

pub fn Bounds.overlaps(self, other: Bounds) -> Bool {
  @west <= other.east and other.west <= @east and @south <= other.north and other.south <= @north
}

pub spec fn Bounds.contains(self, other: Bounds) -> Bool {
  @west <= other.west and other.east <= @east and @south <= other.south and other.north <= @north
}

// Each node is followed by those below it, up to `end`. Only a leaf has an item.
pub data Node { bounds: Bounds, end: Size, item: Int? }

pub type BoxTree { pub readonly nodes: List<Node>, pub readonly boxes: ProofOnly<List<Bounds>> }
  claim every at in 0..@nodes.size { is_sound(@nodes, at, @boxes) }
  claim every item in 0..@boxes.size { has_leaf(@nodes, 0, item) }
  claim if @nodes.first() is some(root) { root.end == @nodes.size }

// Whether a node's bounds contain the box of every leaf that's below it.
spec fn is_sound(nodes: [Node], at: Int, boxes: [Bounds]) -> Bool {
  0 <= at < nodes.size and at < nodes[at].end <= nodes.size and every below in at..nodes[at].end {
    if nodes[below].item is some(item) {
      0 <= item < boxes.size and nodes[at].bounds.contains(boxes[item])
    }
  }
}

spec fn has_leaf(nodes: [Node], from: Size, item: Int) -> Bool {
  any at in from..nodes.size { nodes[at].item == item }
}

pub fn BoxTree.new(boxes: [Bounds]) -> BoxTree {
  claim result.boxes == boxes

  var nodes = List<Node>(), items = List.filled_by(boxes.size, i => i)
  if not items.is_empty() { add_nodes(edit nodes, edit items[..], boxes) }
  BoxTree { nodes, boxes: proof_only(boxes) }
}

// Halves the items across their longer direction, until each is alone.
fn add_nodes(edit nodes: List<Node>, edit items: [Int], boxes: [Bounds]) {
  require items.size > 0
  proved require every item in items { 0 <= item < boxes.size }

  claim (old nodes).is_prefix_of(nodes)
  claim nodes.get((old nodes).size)?.end == nodes.size
  claim every at in (old nodes).size..nodes.size { is_sound(nodes, at, boxes) }
  claim every item in old items { has_leaf(nodes, (old nodes).size, item) }
  claim every at in (old nodes).size..nodes.size {
    if nodes[at].item is some(item) { (old items).has(item) }
  }

  bounds = bounds_of(items, boxes)
  at = nodes.size
  nodes.push(Node { bounds, end: at + 1, item: if items.size == 1 { items[0] } else { none } })
  if items.size == 1 { return }

  is_wide = bounds.east - bounds.west >= bounds.north - bounds.south
  items.sort_by_int(item => {
    box = boxes[item]
    if is_wide { box.west + box.east } else { box.south + box.north }
  })

  half = items.size / 2
  add_nodes(edit nodes, edit items[..half], boxes)
  add_nodes(edit nodes, edit items[half..], boxes)
  nodes[at].end = nodes.size
}

fn bounds_of(items: [Int], boxes: [Bounds]) -> Bounds {
  claim every item in items { 0 <= item < boxes.size and result.contains(boxes[item]) }

  var bounds = boxes[items[0]]
  for item in items {
    box = boxes[item]
    bounds = Bounds {
      west: min(bounds.west, box.west),
      east: max(bounds.east, box.east),
      south: min(bounds.south, box.south),
      north: max(bounds.north, box.north),
    }
  }

  bounds
}

// The box around them all, or none if there are no boxes.
pub fn BoxTree.bounds(self) -> Bounds? {
  claim every box in @boxes { result is some(whole) and whole.contains(box) }

  @nodes.first()?.bounds
}

// Returns the index of each box that overlaps or touches the area.
pub fn BoxTree.overlapping(self, area: Bounds) -> List<Int> {
  claim every item, box in @boxes { not box.overlaps(area) or result.has(item) }

  var found = List<Int>(), at = 0
  while at < @nodes.size {
    invariant every passed in 0..at {
      if @nodes[passed].item is some(item) {
        0 <= item < @boxes.size and (not @boxes[item].overlaps(area) or found.has(item))
      }
    }

    node = @nodes[at]
    if not node.bounds.overlaps(area) {
      at = node.end
      continue
    }

    if node.item is some(item) { found.push(item) }
    at += 1
  }

  found
}
