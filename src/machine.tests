import ./refusal { Refusal }

const placed = "G0 X0 Y0 Z0 F100\n"

fn last_action(program: Str) -> Action {
  var machine = Machine.new(0.01), action = Action.stay
  for line in program.lines() { action = machine.run(words.read(line)) }
  action
}

fn last_move(program: Str) -> Move {
  :feed(move) = last_action(program) else panic("the last line should cut")
  move
}

fn reason(program: Str) -> Text {
  _ = last_action(program) catch Refusal(refusal) { return refusal.reason }
  "accepted"
}

test "the motion, the feed and the other axes carry over" {
  move = last_move(placed + "G1 X5 F800\nY2.5")
  expect move.from == [5, 0, 0] and move.to == [5, 2.5, 0]
  expect move.feed == 800 and move.motion == :straight
}

test "relative moves add up exactly, and inches become millimetres" {
  move = last_move("G20\n" + placed + "G91 G1 X0.1\nX0.2\nX0.7")
  expect move.to == [1, 0, 0] and move.path.to.x == 25.4
}

test "three ways to give an arc agree" {
  move = last_move("G0 X1 Y1 Z0 F100\n" + each("G2 X9 I4 J-3", "G2 X9 R5", "G90.1 G2 X9 I5 J-2"))
  expect (move.path.point_at(0.5) - vec3(5.0, 3.0, 0.0)).length() < 1e-9
}

test "a line that doesn't move the tool stays" {
  expect last_action(placed + each("G1 X0", "G0 Z0", "G4 P1", "M8", "G2", "G54", "M62 P1")) == :stay
}

test "homing, a tool change or a new offset loses track of the tool" {
  line = each("G28", "G91 G28 Z0", "G53 G0 Z0", "T2 M6", "G43 H2", "G55")
  expect last_action(placed + line) is :travel(_)
  expect reason("{placed}{line}\nG90 G1 X5").starts_with("it isn't known where this cut starts")
  expect reason("{placed}{line}\nG90 G0 X1 Y1 Z1\nG1 X5") == "accepted"
}

test "a move that can't be followed is refused" {
  (lines, expected) = each(
    ("G80\nX1", "a move needs G0, G1, G2 or G3"),
    ("G1 X1 F0", "a cut needs a feed above zero"),
    ("G1 X1 F-5", "F-5 is out of range"),
    ("G91 G0 X600000\nX600000", "X600000 is out of range"),
    ("G1 X1 I1", "I, J, K and R are only for arcs"),
    ("G4 X1", "G4 takes its time in P, on a line with no move"),
    ("M92 X80", "one of the machine's own M codes can't share a move's line"),
    ("G53 G1 Z0", "G53 is only supported with G0"),
    ("G20", "the units can't change once a position or a feed has been given"),
    ("G1 X1\nG55", "the slab is in one work offset, which can't change after a cut"),
    ("M30\nG1 X1", "there's a cut after the end of the program"),
    ("G2 X1", "an arc needs either a centre or a radius"),
    ("G2 X2 I1 R1", "an arc needs either a centre or a radius"),
    ("G2 X2 I1 K1", "K1 isn't in the arc's plane"),
    ("G2 I1 P2", "an arc with P turns isn't supported"),
    ("G2 R5", "a full circle needs a centre, and not a radius"),
    ("G2 I0", "an arc has no radius"),
    ("G90.1 G2 X2 I1", "after G90.1, an arc needs both coordinates of its centre"),
    ("G2 X2.02 I1", "the arc misses its endpoint by 0.0200 mm, which is over --tolerance"),
    ("G2 X10 R4", "the arc misses its endpoint by 1.0000 mm, which is over --tolerance"),
  )
  expect reason(placed + lines) == expected
}

test "a cut is refused until each axis that was lost has been given again" {
  (line, lost) = each(
    ("G28", "XYZ"),
    ("G30 X0 Y0", "XY"),
    ("G53 G0 Y0", "Y"),
    ("M6", "XYZ"),
    ("G59", "XYZ"),
    ("G43 H1", "Z"),
    ("G49", "Z"),
  )
  (given, left_out) = each(("Y1 Z1", "X"), ("X1 Z1", "Y"), ("X1 Y1", "Z"))
  expect (reason("{placed}{line}\nG0 {given}\nG1 X5") == "accepted") == not lost.contains(left_out)
}

test "a relative Z doesn't make up for a new tool length" {
  expect reason("{placed}{each("G43 H1", "G49")}\nG91 G0 Z1\nG1 X5")
    .starts_with("it isn't known where this cut starts")
}

test "a feed or one axis is enough to fix the units, and either end code ends the program" {
  expect reason("{each("F100", "G0 Y1")}\nG20").starts_with("the units can't change")
  expect reason("{placed}{each("M2", "M30")}\nG1 X1")
    == "there's a cut after the end of the program"
}

test "an arc that could be either a speck or a full circle is refused, wherever it is" {
  arc = each(
    "G0 X68.407 Y67.462\nG2 X68.410 Y67.466 I-30 J-40",
    "G0 X64.122 Y65.604\nG2 X64.125 Y65.608 I-30 J-40",
    "G3 X0.001 R5000",
  )
  expect reason(placed + arc) == "the arc's ends are too close to tell it from a full circle"
}

test "a P word can't move the work offset from under the slab" {
  expect reason("G59 P7\n{placed}G1 X5\nG59 P8\nG1 X9") == "G59 with a P word isn't supported"
}

test "however it's written, only the offset of the first cut is accepted for the next" {
  forms = ["G#", "G# P7", "G# P8", "P9 G#", "G90 G# G0 Z1 P10"]
  first = forms[each(0..forms.size)].replace("#", each("54", "59"))
  second = forms[each(0..forms.size)].replace("#", each("54", "55", "56", "57", "58", "59"))
  expect (reason("{first}\n{placed}G1 X5\n{second}\nG1 X9") == "accepted")
    == (first == second and not first.has('P'))
}

test "a P word that belongs to G64 or G4 can share a line with the work offset" {
  expect reason("G17 G54 {each("G64 P0.01", "G4 P1")}\n{placed}G1 X5\nG54\nG1 X9") == "accepted"
}

test "a machine's own M code is refused on a homing line too" {
  expect reason(placed + "G28 M92 X80")
    == "one of the machine's own M codes can't share a move's line"
}

test "no kind of move shares its line with a code that could take its words" {
  move = each("G0 X5", "G1 X5", "G2 I5", "G3 X4 R2", "G53 G0 X5", "G28", "G28 Z5", "G91 G30 X0")
  other = each("M92", "M62 P1", "G4")
  expect reason(placed + move) == "accepted" and reason(placed + other) == "accepted"
  expect reason("{placed}{move} {other}") != "accepted"
}
