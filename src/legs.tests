import ./setups { small_cutter }
import ./words

// Splits the program's last move at this fraction, and slows the rest.
fn legs_of(program: Str, fraction: F64, chosen: Limits = small_cutter) -> List<Leg> {
  var follower = machine.Machine.new(0.01), action = machine.Action.stay
  lines = program.lines().map(text => words.read(text))
  for line in lines { action = follower.run(line) }
  :feed(move) = action else panic("the last line should cut")
  at = (fraction * 1e9).to_int() else panic("that's a fraction")
  pieces = [
    Stretch { from: 0, to: at, feed: 900 },
    Stretch { from: at, to: 1_000_000_000, feed: 200 },
  ]
  of_move(move, Rounding(lines[lines.size - 1], move, follower, chosen), pieces, chosen)
}

test "a new point is rounded, but an endpoint and an idle axis aren't" {
  expect legs_of("G0 X0 Y0 Z-1.23456789\nG1 X10.00000001 Y1 F900", 1.0 / 3.0) == [
    Leg { to: [3.3333, 0.3333, -1.23456789], length: 333_333_333, feed: 900 },
    Leg { to: [10.00000001, 1, -1.23456789], length: 666_666_667, feed: 200 },
  ]
}

test "each leg of a circle points to the same centre" {
  expect legs_of("G0 X15 Y5 Z0\nG3 I-10 F900", 0.25) == [
    Leg { to: [5, 15, 0], length: 250_000_000, feed: 900, centre: [-10, 0] },
    Leg { to: [15, 5, 0], length: 750_000_000, feed: 200, centre: [0, -10] },
  ]
  expect legs_of("G90.1 G0 X15 Y5 Z0\nG3 I5 J5 F900", 0.25).all(leg => leg.centre == [5, 5])
}

test "a helix too tight to split runs whole at its slowest feed" {
  expect legs_of("G0 X0 Y0 Z0\nG2 Z-50 I0.01 F900", 0.01)
    == [Leg { to: [0, 0, -50], length: 1_000_000_000, feed: 200 }]
}

test "a very wide arc isn't split into a leg that could be taken for a full circle" {
  expect legs_of("G0 X0 Y0 Z0\nG2 X100 R500000 F900", 0.002)
    == [Leg { to: [100, 0, 0], length: 1_000_000_000, feed: 200 }]
}

test "a new point has the controller's places, or the usual number if that's fewer" {
  (units, decimals, x) =
    each((21, 2, 6.67), (21, 3, 6.667), (21, 5, 6.6667), (20, 4, 6.6667), (20, 5, 6.66667))
  legs =
    legs_of("G{units} G0 X0 Y0 Z0\nG1 X10 F900", 2.0 / 3.0, Limits { ..small_cutter, decimals })
  expect legs[0].to[0].text().to_float() == x
}

const coarse = Limits { ..small_cutter, decimals: 2 }

// The point is rounded by 0.0047 mm on each axis, and so by 0.0081 mm in all.
test "rounding may use nearly all of the tolerance, unless there are ribs to share it" {
  program = "G0 X0 Y0 Z0\nG1 X10 Y10 Z10 F900"
  expect legs_of(program, 0.50047, coarse)[0].to == [5, 5, 5]
  expect legs_of(program, 0.50047, Limits { ..coarse, tolerance: 0.008 }).size == 1

  with_ribs = Limits { ..coarse, ribs: limits.Ribs { feed: 100, width: 8.0 } }
  expect legs_of(program, 0.50047, with_ribs).size == 1
  expect legs_of(program, 0.50042, with_ribs).size == 2
}

// At 0.996 inches, the point would be rounded to the move's end.
test "however wide the tolerance, rounding doesn't swallow a lead or a short leg" {
  (program, wide) = ("G20 G0 X0 Y0 Z0\nG1 X1 F900", Limits { ..coarse, tolerance: 1.0 })
  expect legs_of(program, 0.504, wide)[0].to == [0.5, 0, 0]
  expect legs_of(program, 0.504, Limits { ..wide, lead: 0.1 }).map(leg => leg.feed) == [200]
  expect legs_of(program, each(0.004, 0.996), wide).map(leg => leg.feed) == [200]
}
