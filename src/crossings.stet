// Finds two sides of a shape that cross. A traced outline has too many to compare every pair, so
// this sweeps a line from west to east, and compares the sides that become neighbours along it.
import ./numbers { Coordinate }

// This is exact, since rounding could push a corner through a side that it only touches.
pub data Corner { x: Coordinate, y: Coordinate }

Corner is Ordered

// Its ends are in the order that the sweep reaches them.
data Side { first: Corner, last: Corner }

// This is 1 if the corner is on the side's left, -1 if it's on the right, and 0 if it's in line.
fn Side.hand_of(self, corner: Corner) -> Int {
  area = i128((@last.x - @first.x).units) * (corner.y - @first.y).units
    - i128((@last.y - @first.y).units) * (corner.x - @first.x).units
  if area > 0 { 1 } else if area < 0 { -1 } else { 0 }
}

fn Side.crosses(self, other: Side) -> Bool {
  @hand_of(other.first) * @hand_of(other.last) < 0
    and other.hand_of(@first) * other.hand_of(@last) < 0
}

// Of two sides that the line is on, this is 1 if the other is further north, -1 if it's further
// south, and 0 if they run along each other. That can't change until they cross.
fn Side.order_with(self, other: Side) -> Int {
  if other.first < @first { return -other.order_with(self) }
  hand = @hand_of(other.first)
  if hand != 0 { hand } else { @hand_of(other.last) }
}

// At each corner, the sides that end there are dropped before any are added.
data Event { corner: Corner, is_start: Bool, index: u32 }

Event is Ordered

// Returns the index of the corner that each of two crossing sides leaves, the lower one first.
// Sides that only touch, or that run along each other, don't cross.
pub fn find(corners: [Corner]) -> (Int, Int)? {
  var sides = List<Side>(), events = List<Event>()
  for index, from in corners {
    to = corners[(index + 1) % corners.size]
    side = if from < to { Side { first: from, last: to } } else { Side { first: to, last: from } }
    sides.push(side)
    if from == to { continue }
    events.push(Event { corner: side.first, is_start: true, index: u32(index) })
    events.push(Event { corner: side.last, is_start: false, index: u32(index) })
  }

  events.sort()

  // The sides that the line is on, from south to north.
  var active = List<u32>()
  for event in events {
    at = active.partition_point(index => {
      order = sides[index].order_with(sides[event.index])
      order > 0 or (order == 0 and index < event.index)
    })

    if event.is_start { active.insert(at, event.index) } else { _ = active.remove(at) }
    for north in max(at, 1)..min(at + 2, active.size) {
      (a, b) = (Int(active[north - 1]), Int(active[north]))
      if sides[a].crosses(sides[b]) { return (min(a, b), max(a, b)) }
    }
  }

  none
}
