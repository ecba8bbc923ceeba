import ./easing { add_lines, eased, feeds_of }
import ./samples { square, square_with_bottom, usual }

test "the feed drops a lead before the slab's edge zone, and comes back after it" {
  expect eased("G0 X100 Y100 Z-2\nG1 X300 F1000")
    == ["G1 X181.985 F1000", "G1 X213.015 F250", "G1 X295.0 F1000", "G1 X300.0 F250"]
}

test "a slowdown reaches back over earlier moves, and the lines between them" {
  expect eased("G0 X100 Y100 Z-2\nG1 X184 F1000\n(rib)\nF900\nX185\nX190")
    == ["G1 X181.985 F1000", "G1 X184.0 F250", "(rib)", "F900", "X185 F250", "X190"]
}

test "a slowdown doesn't reach back over a rapid" {
  expect eased("G0 X100 Y100 Z1\nG1 X150 F1000\nG0 X195 Z-1\nG1 X196")
    == ["G1 X150 F1000", "G0 X195 Z-1", "G1 X196 F250"]
}

test "a move above the slab, or one that's slow already, is left alone" {
  expect eased("G0 X100 Y100 Z1\nG1 X300 F1000") == ["G1 X300 F1000"]
  expect eased("G0 X100 Y100 Z-1\nG1 X300 F200") == ["G1 X300 F200"]
}

test "a marked zone is slow from when the cutter's side touches it, and never above the edge feed" {
  (own, feed) = each(("", 250), ("feed 90", 90), ("feed 600", 250))
  marked = square + "zone {own} 80,80 120,80 120,120 80,120"
  expect eased("G0 X50 Y100 Z-2\nG1 X150 F1000", marked)[..2]
    == ["G1 X71.985 F1000", "G1 X123.015 F{feed}"]
}

test "every marked zone is slowed, each to its own feed" {
  marked = square
    + "zone feed 90 40,90 50,90 50,110 40,110\n"
    + "zone 90,90 100,90 100,110 90,110\n"
    + "zone feed 60 140,90 150,90 150,110 140,110"
  expect feeds_of(eased("G0 X20 Y100 Z-2\nG1 X180 F1000", marked))
    == "1000 90 1000 250 1000 60 1000 250"
}

test "a move along an edge is slowed if it's within the margin of the band" {
  (y, feed) = each(("13.014", "250"), ("13.016", "1000 250"))
  expect feeds_of(eased("G0 X50 Y{y} Z-2\nG1 X150 F1000")) == feed
}

test "an arc that bulges into the zone is slowed there, though its ends are clear of it" {
  lines = eased("G0 X150 Y60 Z-2\nG3 Y140 J40 F1000")
  expect lines[..3].map(line => line.cut('F').1) == ["1000", "250", "1000"]
}

test "limits are in millimetres, even for a program in inches" {
  expect eased("G20 G0 X4 Y4 Z-0.1\nG1 X8 F40") == ["G1 X7.16476 F40", "G1 X8.0 F9.842"]
}

test "a move is written as soon as the look-ahead has passed it" {
  var filter = easing.start()
  add_lines(edit filter, ["G0 X50 Y50 Z-1", "G1 X60 F900", "X64"])
  expect filter.take_output() == "G0 X50 Y50 Z-1\n".bytes
  filter.add_line("X68")
  expect filter.take_output() == "G1 X60 F900\n".bytes
}

test "the lines that wait behind a move share its entry, and come out as they went in" {
  var filter = easing.start()
  waiting = "M8 (water)\nF700\r\n\nG1 X60\n".repeat(100)
  add_lines(edit filter, "G0 X50 Y50 Z-1\nG1 X60 F900\n{waiting}X90".split('\n').list())
  expect filter.take_output() == "G0 X50 Y50 Z-1\nG1 X60 F900\n{waiting}".bytes
  add_lines(edit filter, waiting.replace("X60", "X90").lines())
  expect filter.held.size == 1
}

test "a plunge is slow from a lead above the stone" {
  expect eased("G0 X100 Y100 Z20\nG1 Z-3 F1000") == ["G1 Z5.015 F1000", "G1 Z-3.0 F150"]
}

test "inside the stone, a descent is a plunge from the operator's angle on" {
  ramp = "G0 X100 Y100 Z-1\nG1 X110 Z-11 F1000"
  expect eased(ramp, square, Limits { ..usual, plunge_angle: 45.0 }) == ["G1 X110 Z-11 F150"]
  expect eased(ramp, square, Limits { ..usual, plunge_angle: 46.0 })[0].ends_with("F1000")
}

test "a gentle ramp is slow only as it goes through a face" {
  through = square + "bottom -2"
  expect feeds_of(eased("G0 X20 Y100 Z1\nG1 X180 Z-3 F1000", through))
    == "1000 150 1000 250 1000 250"
  expect feeds_of(eased("G0 X20 Y100 Z-3\nG1 X180 Z1 F1000", through)) == "1000 250 1000"
}

// Each arc turns back within its first chord, having passed the face by 0.0006 mm.
test "an arc that only grazes through a face is slow for both crossings" {
  (z, arc, plunge_feed, feed) = each(
    ("0", "G3 X60.475 Z-2.6794 I0.1 K-8", 600, "F250"),
    ("0.0001", "G2 X60.475 Z2.6795 I0.1 K8", 150, "F150"),
    ("-12", "G2 X60.475 Z-9.3206 I0.1 K8", 600, "F250"),
  )
  chosen = Limits { ..usual, plunge_feed: Limit(numbers.Number(plunge_feed)), lead: 0.1 }
  program = "G0 X54.4 Y100 Z{z}\nG18 {arc} F1000"
  expect eased(program, square_with_bottom, chosen)[0].ends_with(feed)
}

test "the top needn't be at zero" {
  raised = "top 20\noutline 0,0 200,0 200,200 0,200"
  expect eased("G0 X100 Y100 Z10\nG1 Z40 F1000", raised)
    == ["G1 Z14.985 F1000", "G1 Z20.015 F250", "G1 Z40.0 F1000"]
}

test "the bottom is a Z of its own, and not a depth below the top" {
  raised = "top 20\nbottom 5\noutline 0,0 200,0 200,200 0,200"
  steep_only = Limits { ..usual, plunge_angle: 90.0 }
  expect eased("G0 X50 Y100 Z17\nG1 X82 Z-7 F1000", raised, steep_only)[..2]
    == ["G1 X61.98 Z8.015 F1000", "G1 X66.02 Z4.985 F250"]
}

test "a cut that ends in the stone slows before the tool is lifted out" {
  lift = each("G0 Z5", "G28", "M6 T2", "M30")
  expect eased("G0 X100 Y100 Z-2\nG1 X150 F1000\n{lift}")
    == ["G1 X145.0 F1000", "G1 X150.0 F250", lift]
}

test "the feed drops a lead before a corner, and comes back after it" {
  expect eased("G0 X50 Y50 Z-2\nG1 X100 F1000\nY100")[..3]
    == ["G1 X95.0 F1000", "G1 X100.0 F400", "G1 Y95.0 F1000"]
}

// Goes east to 100,100, and then on by these lines. The last slowdown is for lifting out.
fn feeds_turning(lines: Str, chosen: Limits = usual) -> Text {
  feeds_of(eased("G0 X50 Y100 Z-2\nG1 X100 F1000\n{lines}", square, chosen))
}

test "a turn is sharp from the operator's angle on" {
  expect feeds_turning("X130 Y130", Limits { ..usual, turn_angle: 45.0 }) == "1000 400 1000 250"
  expect feeds_turning("X130 Y130", Limits { ..usual, turn_angle: 45.1 }) == "1000 1000 250"
  expect feeds_turning("X50", Limits { ..usual, turn_angle: 180.0 }) == "1000 400 1000 250"
}

test "a corner isn't hidden by a repeated point, a pause or a tiny move" {
  expect feeds_turning("{each("X100", "G4 P1", "G0 Z-2", "X100.000000001")}\nG1 Y150")
    == "1000 400 1000 250"
}

test "a rounded corner is sharp only if it's tight" {
  expect feeds_turning("G3 X101 Y101 J1\nG1 Y150") == "1000 400 1000 250"
  expect feeds_turning("G3 X120 Y120 J20\nG1 Y150") == "1000 1000 250"
}

test "small turns that are close together add up" {
  steps = "X100.47 Y100.17\nX100.85 Y100.49\nX125 Y142"
  expect feeds_turning(steps) == "1000 400 1000 250"
  expect feeds_turning(steps, Limits { ..usual, turn_span: 0.0 }) == "1000 1000 250"
}

test "a rounded corner is slow from a lead before it starts to turn" {
  expect eased("G0 X50 Y100 Z-2\nG1 X100 F1000\nG3 X101 Y101 J1\nG1 Y150")[0] == "G1 X95.0 F1000"
}

test "a turn counts if either end of it is in the stone" {
  (z, first, second) = each(("-0.1", "0.1", "0.1"), ("0.1", "0.1", "-0.1"))
  gentle = Limits { ..usual, edge_feed: 900, plunge_feed: 900 }
  bends = "X100.47 Y100.17 Z{first}\nX100.85 Y100.49 Z{second}\nX125 Y142"
  expect feeds_of(eased("G0 X50 Y100 Z{z}\nG1 X100 F1000\n{bends}", square, gentle)).contains("400")
}

// Turns north at 100,100, and goes on by these lines. Returns them, up to the first at full feed.
fn held_after_corner(lines: Str) -> List<Text> {
  after = copy eased("G0 X50 Y100 Z-2\nG1 X100 F1000\n{lines}")[2..]
  copy after[..(after.find_where(line => line.ends_with("F1000")) else after.size)]
}

test "a corner's feed is held for a junction of 1 degree within the span, and nothing gentler" {
  expect held_after_corner("Y102\nX100.873 Y152") == ["Y102"]
  expect held_after_corner("Y102\nX100.872 Y152") == []
  expect held_after_corner("Y102.001\nX101 Y152") == []
}

test "a junction of under 1 degree can still complete a turn" {
  expect feeds_turning("X100.87 Y100.493\nX144.04 Y125.72") == "1000 400 1000 250"
}

test "a corner's feed isn't held for a bend that leaves the heading near all the recent ones" {
  expect held_after_corner("X100.8 Y100.6\nX140 Y115") == []
}

// A radius of 3.82 mm makes 30 degrees in 2 mm.
test "a corner's feed is held through an arc, if that's tight enough to be a turn itself" {
  expect held_after_corner("G3 X99.866 Y101 R3.81\nG1 X86.4 Y151") == ["G3 X99.866 Y101 R3.81"]
  expect held_after_corner("G3 X99.866 Y101 R3.83\nG1 X86.4 Y151") == []
}

test "a turn that starts in the stone is held for a bend above it" {
  expect eased("G0 X50 Y100 Z-0.5\nG1 X100 F1000\nZ1\nY150")[4..] == ["G1 Z1.0 F400", "Y150 F1000"]
}

test "a corner in the air is left alone" {
  expect eased("G0 X50 Y50 Z2\nG1 X100 F1000\nY100") == ["G1 X100 F1000", "Y100"]
}

test "the largest and smallest moves" {
  expect feeds_of(eased("G20 G0 X-1000000 Y4 Z-1\nG1 X1000000 F1000000"))
    == "1000000 9.842 1000000 9.842 1000000 9.842"
  crawl = "G2 I1000000 J1000000 F0.000000001"
  expect eased("G20 G0 X0 Y0 Z-1\n{crawl}") == [crawl]
  expect eased("G0 X50 Y50 Z-1\nG2 I0.000000001 F900") == ["G2 I0.000000001 F250"]
}

test "a limit is rounded down to the controller's places" {
  chosen = Limits { ..usual, edge_feed: 250.9999, corner_feed: 250.9991, decimals: 3 }
  expect eased("G0 X100 Y100 Z-2\nG1 X190 F1000\nY110", square, chosen)
    == ["G1 X181.985 F1000", "G1 X190.0 F250.999", "Y110"]
  expect eased("G20 G0 X4 Y4 Z-0.1\nG1 X4.1 F40", square, Limits { ..chosen, decimals: 2 })
    == ["G1 X4.1 F9.88"]
}

const two_places = Limits { ..usual, decimals: 2 }

// The nearest point to the end of the slowdown is X8.38, where the cutter is still in the edge
// zone.
test "a new point is rounded away from an edge zone that it would fall back into" {
  expect eased("G20 G0 X4 Y4 Z-0.1\nG1 X12 F40", square + "edge-width 9.9", two_places)
    == ["G1 X7.17 F40", "G1 X8.39 F9.84", "G1 X11.8 F40", "G1 X12.0 F9.84"]
}

test "a move runs whole at its slowest feed if its new points can't be written closely enough" {
  (end, lead) = each(("X12", 1.9), ("X12 Y4.5", 5.0))
  program = "G20 G0 X4 Y4 Z-0.1\nG1 {end} F40"
  expect eased(program, square + "edge-width 9.9", Limits { ..two_places, lead })
    == ["G1 {end} F9.84"]
}

test "a rise is slow until it's above the top, however its new point is rounded" {
  (top, z) = each(("0", "0.01"), ("0.1", "0.01"), ("-0.001", "0.0"))
  raised = square.replace("top 0", "top {top}")
  expect eased("G20 G0 X4 Y4 Z-0.15\nG1 Z1 F40", raised, two_places)
    == ["G1 Z{z} F9.84", "G1 Z1.0 F40"]
}

test "where one slowdown gives way to a milder one, rounding lengthens the slower" {
  marked = square + "zone 60,40 150,40 150,60 60,60\nzone feed 127 80,40 98.7,40 98.7,60 80,60"
  expect eased("G20 G0 X1 Y2 Z-0.1\nG1 X7 F40", marked, two_places)[1..4]
    == ["G1 X2.83 F9.84", "G1 X4.01 F5", "G1 X6.03 F9.84"]
}

// The band ends 0.0005 mm past X5.5, but that around the circle's chords ends before it.
test "a new point isn't rounded back into the band beside a curved slot" {
  chosen = Limits { ..two_places, ribs: limits.Ribs { feed: 127, width: 6.7005 } }
  program = "G20 G0 X3 Y4 Z-0.5\nG2 I1 F4\nG0 Z1\nG0 X5 Z-0.1\nG1 X7 F40"
  expect eased(program, square_with_bottom, chosen)[3] == "G1 X5.51 F5"
}

const three_places = Limits { ..usual, decimals: 3 }

test "numbers are shortened on every kind of line, even one that waits behind a move" {
  lines = "G1 X110.0000 F200.0000\nF100.0000\nX110.0000\nG0 Z5.0000\nG53 Z0.0000\nG28 X0.0000"
  expect eased("G0 X100 Y100 Z-2\n{lines}", square, three_places)
    == ["G1 X110.0 F200", "F100", "X110.0", "G0 Z5.0", "G53 Z0.0", "G28 X0.0"]
}

test "a feed that's rounded down carries over, and comes back after a slowdown" {
  expect eased("G0 X50 Y100 Z-2\nF999.9999\nG1 X100\nX300\nX400", square, three_places) == [
    "F999.999",
    "G1 X100",
    "G1 X181.985 F999.999",
    "G1 X213.015 F250",
    "G1 X300.0 F999.999",
    "G1 X395.0 F999.999",
    "G1 X400.0 F250",
  ]
}

test "a line that's too long to write is refused, and nothing is written for it" {
  var filter = easing.start(square, three_places)
  filter.add_line("G0 X50 Y50 Z5 F100")
  expect filter.add_line(each("G0 X1.0001", "G91 G1 Y1.0001", "G28 Z1.0001", "F0.0001")) fails _
  filter.end_cut()
  expect filter.take_output() == "G0 X50 Y50 Z5 F100\n".bytes
}

// Cuts the arc from 100,100, too slowly to be split. Returns its line, or else why it's refused.
fn arc_with(chosen: Limits, arc: Str) -> Text {
  eased("G0 X100 Y100 Z-2 F100\n{arc}", square, chosen)[0] catch refusal.Refusal(e) { e.reason }
}

test "an arc's centre or radius is rounded, if the arc keeps to its path" {
  expect arc_with(three_places, "G2 I3.5355 J-3.5354") == "G2 I3.536 J-3.535"
  expect arc_with(three_places, "G2 X110 R7.07107") == "G2 X110 R7.071"
  expect arc_with(three_places, "G90.1 G18 G3 Z8 I100.0004 K3.0000")
    == "G90.1 G18 G3 Z8 I100.0 K3.0"
}

// R5.0004 bulges 0.063 mm less than a half circle. A full one moves twice as far as its centre.
test "an arc is refused if rounding would take it off its path" {
  (decimals, arc, rounded) =
    each((3, "G2 X110 R5.0004", "G2 X110 R5.0"), (2, "G2 I3.5355 J3.5355", "G2 I3.54 J3.54"))
  chosen = Limits { ..usual, decimals }
  expect arc_with(chosen, arc)
    == "with {decimals} decimal places, the arc strays too far for --tolerance"
  expect arc_with(Limits { ..chosen, tolerance: 0.1 }, arc) == rounded
}

test "an arc is refused if rounding makes it one that a controller can't follow" {
  expect arc_with(three_places, "G2 I0.0004") == "with 3 decimal places, an arc has no radius"
  expect arc_with(Limits { ..usual, decimals: 2, tolerance: 0.009 }, "G2 X110.01 I5.004")
    == "with 2 decimal places, the arc misses its endpoint by 0.0100 mm, which is over --tolerance"
}

test "an arc with a long centre is split like any other" {
  expect eased("G0 X124 Y100 Z-2\nG3 X76 I-24 J0.004 F1200", square, Limits {
    ..usual,
    decimals: 2,
  }) == ["G3 X76.52 Y104.96 I-24.0 J0.0 F1200", "G3 X76.0 Y100.0 I23.48 J-4.96 F250"]
}

fn summary_of(program: Str, chosen: Limits) -> List<Text> {
  easing.run(program, square, chosen).summary.lines().map(line => Text(line))
}

// The last 5 mm become 0.2 inches, which take 400 s at F0.03, and 0.3 s at F40.
test "the added time is for the points and feeds that are written" {
  chosen = Limits { ..usual, edge_feed: 1, tolerance: 0.5, decimals: 2 }
  expect summary_of("G20 G0 X2 Y2 Z-0.1\nG1 X4 F40", chosen)[1..] == [
    "  5.1 mm at F0.03 adds 6m 39.7s",
    "Cutting time: 3.0s before, 6m 42.7s after",
    "Added time: 6m 39.7s",
  ]
  expect summary_of("G0 X50 Y50 Z5\nG1 X60 F1.009", chosen)[..2]
    == ["Slowed 1 of 1 move.", "  10.0 mm at F1 adds 5.4s"]
}

// Each circle's length changes by 0.025 mm.
test "the added time counts what a rounded centre does to an arc's length" {
  (offset, added) = each(("9.996", "1.5s"), ("10.004", "-1.5s"))
  expect summary_of("G0 X50 Y50 Z5\nG2 I{offset} F1", Limits { ..usual, decimals: 2 }).last()
    == "Added time: {added}"
}
