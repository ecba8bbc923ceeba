import vectors { vec3 }

fn below_zero(from: Point, to: Point) -> Text? {
  side = try side_below(from, to, 0)
  "{side.from.x},{side.from.y} to {side.to.x},{side.to.y}"
}

test "a line leaves a slot only where it's at or below the level" {
  (high, low) = (vec3(0.0, 0.0, 3.0), vec3(8.0, 4.0, -1.0))
  expect below_zero(high, low) == "6000000,3000000 to 8000000,4000000"
  expect below_zero(low, high) == "8000000,4000000 to 6000000,3000000"
  expect below_zero(low, vec3(1.0, 0.0, 0.0)) == "8000000,4000000 to 1000000,0"
  expect below_zero(high, vec3(0.0, 0.0, 0.0)) == "0,0 to 0,0"
  expect below_zero(high, vec3(8.0, 4.0, 0.000001)) is none
}
