import math { pi }

fn is_near(a: Point, b: Point) -> Bool { (a - b).length() < 1e-9 }

const origin = vec2(0.0, 0.0)
const east = vec3(10.0, 0.0, 0.0)
const north = vec3(0.0, 10.0, 0.0)
const up = vec3(0.0, 0.0, 10.0)

test "a straight move" {
  path = Path { from: vec3(1.0, 1.0, 0.0), to: vec3(4.0, 1.0, -4.0) }
  expect path.length() == 5.0 and path.chord_count() == 1
  expect is_near(path.point_at(0.5), vec3(2.5, 1.0, -2.0))
  expect is_near(path.heading_at(0.0), vec3(0.6, 0.0, -0.8))
}

test "an arc goes the way that it's told" {
  short = arc(east, north, :xy, origin, is_clockwise: false)
  long = arc(east, north, :xy, origin, is_clockwise: true)
  expect short.length().is_near(5.0 * pi, 1e-9) and long.length().is_near(15.0 * pi, 1e-9)
  expect is_near(short.heading_at(0.0), north / 10.0)
  expect is_near(long.point_at(1.0 / 3.0), -north)
}

test "counterclockwise is from Z to X in G18, and from Y to Z in G19" {
  expect is_near(arc(up, -up, :zx, origin, is_clockwise: false).point_at(0.5), east)
  expect is_near(arc(north, -north, :yz, origin, is_clockwise: false).point_at(0.5), up)
}

test "a helix that ends below its start is a full turn" {
  helix = arc(east, east - up, :xy, origin, is_clockwise: each(false, true))
  expect is_near(helix.point_at(0.5), -east - up / 2.0)
  expect helix.length().is_near((20.0 * pi).hypot(10.0), 1e-9)
}

test "a radius picks the short way round, unless it's negative" {
  (from, to) = (vec2(0.0, 0.0), vec2(8.0, 0.0))
  expect centre_by_radius(from, to, 5.0, is_clockwise: true) == vec2(4.0, -3.0)
  expect centre_by_radius(from, to, 5.0, is_clockwise: false) == vec2(4.0, 3.0)
  expect centre_by_radius(from, to, -5.0, is_clockwise: true) == vec2(4.0, 3.0)
  expect centre_by_radius(from, to, 3.999, is_clockwise: true) == vec2(4.0, 0.0)
}

test "chords stay close to their arc" (microns: u32, degrees: u16, is_clockwise: Bool) {
  radius = 0.001 * (F64(microns) + 1.0)
  angle = F64(degrees).to_radians()
  to = vec3(angle.cos(), angle.sin(), 0.0) * (radius + 0.01) - up
  path = arc(vec3(radius, 0.0, 0.0), to, :xy, origin, is_clockwise)
  step = 1.0 / F64(path.chord_count())
  for from in [0.0, 1.0 - step] {
    middle = (path.point_at(from) + path.point_at(from + step)) / 2.0
    expect (middle - path.point_at(from + step / 2.0)).length() <= chord_error + 1e-8
  }
}

test "a helix's heading turns less than that of its circle" {
  (start, distance) = (vec3(2.0, 0.0, 0.0), each(0.0, 1.0, 6.0))
  helix = arc(start, vec3(2.0, 0.0, each(0.0, -9.0, 80.0)), :xy, vec2(0.0, 0.0), each(true, false))
  (first, opposite) = (helix.heading_at(0.0), helix.heading_at(0.5))
  later = helix.heading_at(distance / helix.length())
  expect helix.likeness_over(distance).is_near(first.dot(later), 1e-9)
  expect helix.likeness_over(1000.0).is_near(first.dot(opposite), 1e-9)
}
