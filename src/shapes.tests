import vectors { vec2 }

fn square() -> Polygon {
  Polygon([vec2(0.0, 0.0), vec2(100.0, 0.0), vec2(100.0, 100.0), vec2(0.0, 100.0)])
}

fn segment(x1: F64, y1: F64, x2: F64, y2: F64) -> Segment {
  Segment { from: vec2(x1, y1), to: vec2(x2, y2) }
}

fn percents(parts: [Part]) -> Text {
  parts.map(part => "{(part.from * 100.0).round_to(6)}-{(part.to * 100.0).round_to(6)}").join(" ")
}

test "a move across a shape is near two sides, and inside it between them" {
  across = segment(-50.0, 50.0, 150.0, 50.0)
  expect percents(square().parts_near(across, 10.0)) == "20-30 70-80"
  expect percents(square().parts_near_or_inside(across, 10.0)) == "20-80"
}

test "a move can be near a side or a corner without crossing it" {
  expect percents(square().parts_near(segment(-50.0, -3.0, 50.0, -3.0), 5.0)) == "46-100"
  expect square().parts_near_or_inside(segment(-50.0, -6.0, 150.0, -6.0), 5.0).is_empty()
}

test "a plunge is all in or all out" {
  expect square().parts_near(segment(2.0, 50.0, 2.0, 50.0), 5.0) == [whole]
  expect square().parts_near(segment(50.0, 50.0, 50.0, 50.0), 5.0).is_empty()
  expect square().parts_near_or_inside(segment(50.0, 50.0, 50.0, 50.0), 5.0) == [whole]
}

test "a shape may repeat a corner, or go round twice" {
  corners = [vec2(0.0, 0.0), vec2(90.0, 0.0), vec2(90.0, 0.0), vec2(0.0, 90.0)]
  twice = Polygon(corners[..] + corners[..])
  expect twice.parts_near_or_inside(segment(20.0, 20.0, 30.0, 20.0), 1.0) == [whole]
}

// A small grid gives many moves that are parallel to a side, or that pass through a corner.
type Step = Int where 0 <= it <= 6

fn on_grid(steps: (Step, Step)) -> FlatPoint { vec2(F64(steps.0), F64(steps.1)) }

fn distance_to(side: Segment, point: FlatPoint) -> F64 {
  along = side.to - side.from
  if along.length() == 0.0 { return (point - side.from).length() }
  nearest = (along.dot(point - side.from) / along.length_squared()).clamp(0.0, 1.0)
  (point - side.from - along * nearest).length()
}

test "the parts agree with measuring point by point" (
  corners: List<(Step, Step)>,
  from: (Step, Step),
  to: (Step, Step),
) {
  polygon = Polygon(corners.map(corner => on_grid(corner)))
  move = Segment { from: on_grid(from), to: on_grid(to) }
  parts = polygon.parts_near(move, 0.7071)
  for step in 0..=50 {
    at = F64(step) / 50.0
    expect parts.any(part => part.from <= at <= part.to)
      == polygon.sides.any(side => distance_to(side, move.point_at(at)) <= 0.7071)
  }
}
