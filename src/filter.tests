import ./easing { add_lines, eased, feeds_of }
import ./samples { square, square_with_bottom, usual }

test "the feed drops a lead before the slab's edge zone, and comes back after it" {
  expect eased("G0 X100 Y100 Z-2\nG1 X300 F1000")
    == ["G1 X181.985 F1000", "G1 X213.015 F250", "G1 X295.0 F1000", "G1 X300.0 F250"]
}

test "a slowdown reaches back over earlier moves, and the lines between them" {
  expect eased("G0 X100 Y100 Z-2\nG1 X184 F1000\n(rib)\nF900\nX185\nX190")
    == ["G1 X181.985 F1000", "G1 X184.0 F250", "(rib)", "F900", "X185 F250", "X190"]
}

test "a slowdown doesn't reach back over a rapid" {
  expect eased("G0 X100 Y100 Z1\nG1 X150 F1000\nG0 X195 Z-1\nG1 X196")
    == ["G1 X150 F1000", "G0 X195 Z-1", "G1 X196 F250"]
}

test "a move above the slab, or one that's slow already, is left alone" {
  expect eased("G0 X100 Y100 Z1\nG1 X300 F1000") == ["G1 X300 F1000"]
  expect eased("G0 X100 Y100 Z-1\nG1 X300 F200") == ["G1 X300 F200"]
}

test "a marked zone is slow from when the cutter's side touches it, and never above the edge feed" {
  (own, feed) = each(("", 250), ("feed 90", 90), ("feed 600", 250))
  marked = square + "zone {own} 80,80 120,80 120,120 80,120"
  expect eased("G0 X50 Y100 Z-2\nG1 X150 F1000", marked)[..2]
    == ["G1 X71.985 F1000", "G1 X123.015 F{feed}"]
}

test "every marked zone is slowed, each to its own feed" {
  marked = square
    + "zone feed 90 40,90 50,90 50,110 40,110\n"
    + "zone 90,90 100,90 100,110 90,110\n"
    + "zone feed 60 140,90 150,90 150,110 140,110"
  expect feeds_of(eased("G0 X20 Y100 Z-2\nG1 X180 F1000", marked))
    == "1000 90 1000 250 1000 60 1000 250"
}

test "a move along an edge is slowed if it's within the margin of the band" {
  (y, feed) = each(("13.014", "250"), ("13.016", "1000 250"))
  expect feeds_of(eased("G0 X50 Y{y} Z-2\nG1 X150 F1000")) == feed
}

test "an arc that bulges into the zone is slowed there, though its ends are clear of it" {
  lines = eased("G0 X150 Y60 Z-2\nG3 Y140 J40 F1000")
  expect lines[..3].map(line => line.cut('F').1) == ["1000", "250", "1000"]
}

test "limits are in millimetres, even for a program in inches" {
  expect eased("G20 G0 X4 Y4 Z-0.1\nG1 X8 F40") == ["G1 X7.16476 F40", "G1 X8.0 F9.842"]
}

test "a move is written as soon as the look-ahead has passed it" {
  var filter = easing.start()
  add_lines(edit filter, ["G0 X50 Y50 Z-1", "G1 X60 F900", "X64"])
  expect filter.take_output() == "G0 X50 Y50 Z-1\n".bytes
  filter.add_line("X68")
  expect filter.take_output() == "G1 X60 F900\n".bytes
}

test "the lines that wait behind a move share its entry, and come out as they went in" {
  var filter = easing.start()
  waiting = "M8 (water)\nF700\r\n\nG1 X60\n".repeat(100)
  add_lines(edit filter, "G0 X50 Y50 Z-1\nG1 X60 F900\n{waiting}X90".split('\n').list())
  expect filter.take_output() == "G0 X50 Y50 Z-1\nG1 X60 F900\n{waiting}".bytes
  add_lines(edit filter, waiting.replace("X60", "X90").lines())
  expect filter.held.size == 1
}

test "a plunge is slow from a lead above the stone" {
  expect eased("G0 X100 Y100 Z20\nG1 Z-3 F1000") == ["G1 Z5.015 F1000", "G1 Z-3.0 F150"]
}

test "inside the stone, a descent is a plunge from the operator's angle on" {
  ramp = "G0 X100 Y100 Z-1\nG1 X110 Z-11 F1000"
  expect eased(ramp, square, Limits { ..usual, plunge_angle: 45.0 }) == ["G1 X110 Z-11 F150"]
  expect eased(ramp, square, Limits { ..usual, plunge_angle: 46.0 })[0].ends_with("F1000")
}

test "a gentle ramp is slow only as it goes through a face" {
  through = square + "bottom -2"
  expect feeds_of(eased("G0 X20 Y100 Z1\nG1 X180 Z-3 F1000", through))
    == "1000 150 1000 250 1000 250"
  expect feeds_of(eased("G0 X20 Y100 Z-3\nG1 X180 Z1 F1000", through)) == "1000 250 1000"
}

// Each arc turns back within its first chord, having passed the face by 0.0006 mm.
test "an arc that only grazes through a face is slow for both crossings" {
  (z, arc, plunge_feed, feed) = each(
    ("0", "G3 X60.475 Z-2.6794 I0.1 K-8", 600, "F250"),
    ("0.0001", "G2 X60.475 Z2.6795 I0.1 K8", 150, "F150"),
    ("-12", "G2 X60.475 Z-9.3206 I0.1 K8", 600, "F250"),
  )
  chosen = Limits { ..usual, plunge_feed: Limit(numbers.Number(plunge_feed)), lead: 0.1 }
  program = "G0 X54.4 Y100 Z{z}\nG18 {arc} F1000"
  expect eased(program, square_with_bottom, chosen)[0].ends_with(feed)
}

test "the top needn't be at zero" {
  raised = "top 20\noutline 0,0 200,0 200,200 0,200"
  expect eased("G0 X100 Y100 Z10\nG1 Z40 F1000", raised)
    == ["G1 Z14.985 F1000", "G1 Z20.015 F250", "G1 Z40.0 F1000"]
}

test "the bottom is a Z of its own, and not a depth below the top" {
  raised = "top 20\nbottom 5\noutline 0,0 200,0 200,200 0,200"
  steep_only = Limits { ..usual, plunge_angle: 90.0 }
  expect eased("G0 X50 Y100 Z17\nG1 X82 Z-7 F1000", raised, steep_only)[..2]
    == ["G1 X61.98 Z8.015 F1000", "G1 X66.02 Z4.985 F250"]
}

test "a cut that ends in the stone slows before the tool is lifted out" {
  lift = each("G0 Z5", "G28", "M6 T2", "M30")
  expect eased("G0 X100 Y100 Z-2\nG1 X150 F1000\n{lift}")
    == ["G1 X145.0 F1000", "G1 X150.0 F250", lift]
}

test "the feed drops a lead before a corner, and comes back after it" {
  expect eased("G0 X50 Y50 Z-2\nG1 X100 F1000\nY100")[..3]
    == ["G1 X95.0 F1000", "G1 X100.0 F400", "G1 Y95.0 F1000"]
}

// Goes east to 100,100, and then on by these lines. The last slowdown is for lifting out.
fn feeds_turning(lines: Str, chosen: Limits = usual) -> Text {
  feeds_of(eased("G0 X50 Y100 Z-2\nG1 X100 F1000\n{lines}", square, chosen))
}

test "a turn is sharp from the operator's angle on" {
  expect feeds_turning("X130 Y130", Limits { ..usual, turn_angle: 45.0 }) == "1000 400 1000 250"
  expect feeds_turning("X130 Y130", Limits { ..usual, turn_angle: 45.1 }) == "1000 1000 250"
  expect feeds_turning("X50", Limits { ..usual, turn_angle: 180.0 }) == "1000 400 1000 250"
}

test "a corner isn't hidden by a repeated point, a pause or a tiny move" {
  expect feeds_turning("{each("X100", "G4 P1", "G0 Z-2", "X100.000000001")}\nG1 Y150")
    == "1000 400 1000 250"
}

test "a rounded corner is sharp only if it's tight" {
  expect feeds_turning("G3 X101 Y101 J1\nG1 Y150") == "1000 400 1000 250"
  expect feeds_turning("G3 X120 Y120 J20\nG1 Y150") == "1000 1000 250"
}

test "small turns that are close together add up" {
  steps = "X100.47 Y100.17\nX100.85 Y100.49\nX125 Y142"
  expect feeds_turning(steps) == "1000 400 1000 250"
  expect feeds_turning(steps, Limits { ..usual, turn_span: 0.0 }) == "1000 1000 250"
}

test "a rounded corner is slow from a lead before it starts to turn" {
  expect eased("G0 X50 Y100 Z-2\nG1 X100 F1000\nG3 X101 Y101 J1\nG1 Y150")[0] == "G1 X95.0 F1000"
}

test "a turn counts if either end of it is in the stone" {
  (z, first, second) = each(("-0.1", "0.1", "0.1"), ("0.1", "0.1", "-0.1"))
  gentle = Limits { ..usual, edge_feed: 900, plunge_feed: 900 }
  bends = "X100.47 Y100.17 Z{first}\nX100.85 Y100.49 Z{second}\nX125 Y142"
  expect feeds_of(eased("G0 X50 Y100 Z{z}\nG1 X100 F1000\n{bends}", square, gentle)).contains("400")
}

// Turns north at 100,100, and goes on by these lines. Returns them, up to the first at full feed.
fn held_after_corner(lines: Str) -> List<Text> {
  after = copy eased("G0 X50 Y100 Z-2\nG1 X100 F1000\n{lines}")[2..]
  copy after[..(after.find_where(line => line.ends_with("F1000")) else after.size)]
}

test "a corner's feed is held for a junction of 1 degree within the span, and nothing gentler" {
  expect held_after_corner("Y102\nX100.873 Y152") == ["Y102"]
  expect held_after_corner("Y102\nX100.872 Y152") == []
  expect held_after_corner("Y102.001\nX101 Y152") == []
}

test "a junction of under 1 degree can still complete a turn" {
  expect feeds_turning("X100.87 Y100.493\nX144.04 Y125.72") == "1000 400 1000 250"
}

test "a corner's feed isn't held for a bend that leaves the heading near all the recent ones" {
  expect held_after_corner("X100.8 Y100.6\nX140 Y115") == []
}

// A radius of 3.82 mm makes 30 degrees in 2 mm.
test "a corner's feed is held through an arc, if that's tight enough to be a turn itself" {
  expect held_after_corner("G3 X99.866 Y101 R3.81\nG1 X86.4 Y151") == ["G3 X99.866 Y101 R3.81"]
  expect held_after_corner("G3 X99.866 Y101 R3.83\nG1 X86.4 Y151") == []
}

test "a turn that starts in the stone is held for a bend above it" {
  expect eased("G0 X50 Y100 Z-0.5\nG1 X100 F1000\nZ1\nY150")[4..] == ["G1 Z1.0 F400", "Y150 F1000"]
}

test "a corner in the air is left alone" {
  expect eased("G0 X50 Y50 Z2\nG1 X100 F1000\nY100") == ["G1 X100 F1000", "Y100"]
}

test "the largest and smallest moves" {
  expect feeds_of(eased("G20 G0 X-1000000 Y4 Z-1\nG1 X1000000 F1000000"))
    == "1000000 9.842 1000000 9.842 1000000 9.842"
  crawl = "G2 I1000000 J1000000 F0.000000001"
  expect eased("G20 G0 X0 Y0 Z-1\n{crawl}") == [crawl]
  expect eased("G0 X50 Y50 Z-1\nG2 I0.000000001 F900") == ["G2 I0.000000001 F250"]
}
