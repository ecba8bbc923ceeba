type Step = Int where 0 <= it <= 9
type Corners = (Step, Step, Step, Step)

fn box_of(corners: Corners) -> Bounds {
  around(Spot { x: corners.0, y: corners.1 }, Spot { x: corners.2, y: corners.3 })
}

test "the tree finds what looking at every box finds" (given: List<Corners>, area: Corners) {
  boxes = given.map(corners => box_of(corners))
  found = BoxTree(boxes).overlapping(box_of(area))
  var expected = List<Int>()
  for i, bounds in boxes {
    if bounds.overlaps(box_of(area)) { expected.push(i) }
  }

  expect found.sorted() == expected
}
