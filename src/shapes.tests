import vectors { vec2 }

fn square() -> Polygon {
  Polygon([vec2(0.0, 0.0), vec2(100.0, 0.0), vec2(100.0, 100.0), vec2(0.0, 100.0)])
}

const steps = 1_000_000_000
const whole = Part { from: 0, to: steps }

fn pass_between(from: FlatPoint, to: FlatPoint) -> Pass {
  Pass { from: clearance.spot(from), to: clearance.spot(to), steps }
}

fn pass(x1: F64, y1: F64, x2: F64, y2: F64) -> Pass { pass_between(vec2(x1, y1), vec2(x2, y2)) }

// These take the reach in millimetres, with the smallest margin already in it.
fn Polygon.near(self, move: Pass, reach: F64) -> List<Part> {
  @parts_near(move, Size(clearance.nanometres(reach) - 6000), 6000)
}

fn Polygon.near_or_inside(self, move: Pass, reach: F64) -> List<Part> {
  @parts_near_or_inside(move, Size(clearance.nanometres(reach) - 6000), 6000)
}

fn percents(parts: [Part]) -> Text {
  parts.map(part => "{F64(part.from) / 1e7}-{F64(part.to) / 1e7}").join(" ")
}

test "a move across a shape is near two sides, and inside it between them" {
  across = pass(-50.0, 50.0, 150.0, 50.0)
  expect percents(square().near(across, 10.0)) == "20-30 70-80"
  expect percents(square().near_or_inside(across, 10.0)) == "20-80"
}

test "a move can be near a side or a corner without crossing it" {
  expect percents(square().near(pass(-50.0, -3.0, 50.0, -3.0), 5.0)) == "46-100"
  expect square().near_or_inside(pass(-50.0, -6.0, 150.0, -6.0), 5.0).is_empty()
}

test "a plunge is all in or all out" {
  expect square().near(pass(2.0, 50.0, 2.0, 50.0), 5.0) == [whole]
  expect square().near(pass(50.0, 50.0, 50.0, 50.0), 5.0).is_empty()
  expect square().near_or_inside(pass(50.0, 50.0, 50.0, 50.0), 5.0) == [whole]
}

test "a shape may repeat a corner, or go round twice" {
  corners = [vec2(0.0, 0.0), vec2(90.0, 0.0), vec2(90.0, 0.0), vec2(0.0, 90.0)]
  twice = Polygon(corners[..] + corners[..])
  expect twice.near_or_inside(pass(20.0, 20.0, 30.0, 20.0), 1.0) == [whole]
}

// A small grid gives many moves that are parallel to a side, or that pass through a corner.
type Step = Int where 0 <= it <= 6

fn on_grid(place: (Step, Step)) -> FlatPoint { vec2(F64(place.0), F64(place.1)) }

fn distance_to(side: Segment, point: FlatPoint) -> F64 {
  along = side.to - side.from
  if along.length() == 0.0 { return (point - side.from).length() }
  nearest = (along.dot(point - side.from) / along.length_squared()).clamp(0.0, 1.0)
  (point - side.from - along * nearest).length()
}

test "the parts agree with measuring point by point" (
  corners: List<(Step, Step)>,
  from: (Step, Step),
  to: (Step, Step),
) {
  polygon = Polygon(corners.map(corner => on_grid(corner)))
  move = Segment { from: on_grid(from), to: on_grid(to) }
  parts = polygon.near(pass_between(move.from, move.to), 0.7071)
  sides =
    polygon.sides.map(side => Segment { from: side.from.point() / 1e6, to: side.to.point() / 1e6 })
  for step in 0..=50 {
    expect parts.any(part => part.from <= step * steps / 50 <= part.to)
      == sides.any(side => distance_to(side, move.point_at(F64(step) / 50.0)) <= 0.7071)
  }
}

test "with no margin to check a part by, the whole move counts as near" {
  expect square().parts_near(pass(-50.0, 50.0, 50.0, 50.0), 10_000_000, 0) == [whole]
}
