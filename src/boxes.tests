import vectors { vec2 }

type Step = Int where 0 <= it <= 9
type Corners = (Step, Step, Step, Step)

fn box_of(corners: Corners) -> Bounds {
  around(vec2(F64(corners.0), F64(corners.1)), vec2(F64(corners.2), F64(corners.3)))
}

test "the tree finds what looking at every box finds" (given: List<Corners>, area: Corners) {
  boxes = given.map(corners => box_of(corners))
  var found = List<Int>(), expected = List<Int>()
  BoxTree(boxes).for_each_overlap(box_of(area), i => found.push(i))
  for i, bounds in boxes {
    if bounds.overlaps(box_of(area)) { expected.push(i) }
  }

  expect found.sorted() == expected
}
