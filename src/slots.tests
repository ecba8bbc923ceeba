import vectors { vec3 }

fn below_zero(from: Point, to: Point) -> Text? {
  side = try side_below(from, to, 0)
  "{side.from.x},{side.from.y} to {side.to.x},{side.to.y}"
}

test "a line leaves a slot only where it's at or below the level" {
  (high, low) = (vec3(0.0, 0.0, 3.0), vec3(8.0, 4.0, -1.0))
  expect below_zero(high, low) == "6000000,3000000 to 8000000,4000000"
  expect below_zero(low, high) == "8000000,4000000 to 6000000,3000000"
  expect below_zero(low, vec3(1.0, 0.0, 0.0)) == "8000000,4000000 to 1000000,0"
  expect below_zero(high, vec3(0.0, 0.0, 0.0)) == "0,0 to 0,0"
  expect below_zero(high, vec3(8.0, 4.0, 0.000001)) is none
}

test "slots that are finished one at a time are all kept, in few batches" {
  var slots = Slots.new()
  for i in 0..1000 {
    place = clearance.Spot { x: 100 * i, y: 0 }
    slots.open.push(Slot { side: Side { from: place, to: place }, drift: 0 })
    slots.finish()
    expect slots.finished.size <= 10
  }

  across = Pass {
    from: clearance.Spot { x: -50, y: 0 },
    to: clearance.Spot { x: 99_950, y: 0 },
    steps: 100_000,
  }

  expect slots.parts_near(across, 5, Leeway { margin: 5, drift: 0 })
    == List.filled_by(1000, i => Part { from: 100 * i + 40, to: 100 * i + 60 })
}
