const side = Side { from: Spot { x: 0, y: 0 }, to: Spot { x: 100, y: 0 } }

// Comes down to the middle of the side, from 50 away, a nanometre at a step.
const approach = Pass { from: Spot { x: 50, y: 50 }, to: Spot { x: 50, y: 0 }, steps: 50 }

fn toward(x: F64, y: F64) -> Direction { direction(vec2(x, y)) else panic("that's a direction") }

test "a part is clear until it comes within reach" {
  expect is_clear(approach, Part { from: 0, to: 39 }, side, 10, toward(0.0, 1.0))
  expect not is_clear(approach, Part { from: 0, to: 40 }, side, 10, toward(0.0, 1.0))
}

test "a poor direction shows nothing" {
  expect not is_clear(approach, Part { from: 0, to: 39 }, side, 10, toward(1.0, 1.0))
  expect direction(vec2(0.0, 0.0)) is none
}

test "the longest move can be checked against the longest side" {
  (far, corner) = (nanometres(25.4e6), nanometres(1e6))
  pass = Pass { from: Spot { x: far, y: far }, to: Spot { x: -far, y: -far }, steps: 4 * far }
  across = Side { from: Spot { x: -corner, y: corner }, to: Spot { x: corner, y: -corner } }
  expect is_clear(pass, Part { from: 0, to: far }, across, corner, toward(1.0, 1.0))
  expect not is_clear(pass, Part { from: 0, to: 4 * far }, across, corner, toward(1.0, 1.0))
}
