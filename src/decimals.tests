// The numbers that --decimals writes, and those that it refuses. rounding.tests has what it does to
// where a move is split and slowed, and shortening.tests has how one line is respelled.
import server/scenarios { CommandResult }
import ./easing { eased }
import ./limits { Limits }
import ./main { expect_eased, failure, result_of }
import ./refusal
import ./samples { square, three_places, to_the_edge, usual }

test "new points have the places that I give, but no more than usual" with scenarios {
  (decimals, point) = each((2, "96.46"), (3, "96.464"), (5, "96.4645"))
  input = "G0 X40 Y40 Z5\nG1 Z-2 F150\nG1 X100 Y100 F1200\nG1 X160\nG0 Z5\n"
  output = """
    G0 X40 Y40 Z5
    G1 Z-2 F150
    G1 X{point} Y{point} F1200
    G1 X100.0 Y100.0 F400
    G1 X155.0 F1200
    G1 X160.0 F250
    G0 Z5

    """
  expect_eased("--decimals {decimals}", input, output)
}

test "a split arc's centres have those places too" with scenarios {
  input = """
    G0 X124 Y100 Z5
    G1 Z-2 F150
    G3 X76 Y100 I-24 J0 F1200
    G0 Z5

    """
  output = """
    G0 X124 Y100 Z5
    G1 Z-2 F150
    G3 X76.519 Y104.964 I-24.0 J0.0 F1200
    G3 X76.0 Y100.0 I23.481 J-4.964 F250
    G0 Z5

    """
  expect_eased("--decimals 3", input, output)
}

test "places are counted in the program's own units" with scenarios {
  input = """
    G20 G90
    G0 X2 Y2 Z0.2
    G91
    G1 Z-0.3 F5
    G1 X2 F40
    G0 Z0.3

    """
  output = """
    G20 G90
    G0 X2 Y2 Z0.2
    G91
    G1 Z-0.3 F5
    G1 X1.8031 F40
    G1 X0.1969 F9.842
    G0 Z0.3

    """
  expect_eased("--decimals 4", input, output)
}

test "padded numbers are shortened, and the rest is left alone" with scenarios {
  input = """
    G21
    G0 X40.0000 Y50.1250 Z5.0000 (start at X40.0000)
    G1 Z-2.50 F150.0000
    G4 P0.2500
    G1 X100.0000 F1200.0000
    G0  z5.0000

    """
  output = """
    G21
    G0 X40.0 Y50.125 Z5.0 (start at X40.0000)
    G1 Z-2.50 F150
    G4 P0.2500
    G1 X95.0 F1200
    G1 X100.0 F250
    G0  z5.0

    """
  expect_eased("--decimals 3", input, output)
}

test "an endpoint that can't be written exactly stops the output" with scenarios {
  message = "line 2: X100.1234 can't be kept exactly with 3 decimal places"
  expect result_of("--decimals 3", "G0 Z5.0000\nG0 X100.1234\nG0 X0\n", square)
    == CommandResult { ..failure(1, message), stdout: "G0 Z5.0\n" }
}

test "a rapid's endpoint is refused too, after the lines before it are shortened" with scenarios {
  message = "line 2: X50.1234 can't be kept exactly with 3 decimal places"
  expect result_of("--decimals 3", "G0 X40.0000 Y40 Z5\nG0 X50.1234\nG0 X60\n")
    == CommandResult { ..failure(1, message), stdout: "G0 X40.0 Y40 Z5\n" }
}

test "the places have to be a whole number from 2 to 5" with scenarios {
  decimals = each("1", "6", "0", "-3", "3.5", "three")
  result = result_of("--decimals {decimals}", to_the_edge)
  expect result.exit_code == 2 and result.stdout == "" and result.stderr.contains("--decimals")
}

test "a limit is rounded down to the controller's places" {
  chosen = Limits { ..usual, edge_feed: 250.9999, corner_feed: 250.9991, decimals: 3 }
  expect eased("G0 X100 Y100 Z-2\nG1 X190 F1000\nY110", square, chosen)
    == ["G1 X181.985 F1000", "G1 X190.0 F250.999", "Y110"]
  expect eased("G20 G0 X4 Y4 Z-0.1\nG1 X4.1 F40", square, Limits { ..chosen, decimals: 2 })
    == ["G1 X4.1 F9.88"]
}

test "numbers are shortened on every kind of line, even one that waits behind a move" {
  lines = "G1 X110.0000 F200.0000\nF100.0000\nX110.0000\nG0 Z5.0000\nG53 Z0.0000\nG28 X0.0000"
  expect eased("G0 X100 Y100 Z-2\n{lines}", square, three_places)
    == ["G1 X110.0 F200", "F100", "X110.0", "G0 Z5.0", "G53 Z0.0", "G28 X0.0"]
}

test "a feed that's rounded down carries over, and comes back after a slowdown" {
  expect eased("G0 X50 Y100 Z-2\nF999.9999\nG1 X100\nX300\nX400", square, three_places) == [
    "F999.999",
    "G1 X100",
    "G1 X181.985 F999.999",
    "G1 X213.015 F250",
    "G1 X300.0 F999.999",
    "G1 X395.0 F999.999",
    "G1 X400.0 F250",
  ]
}

test "a line that's too long to write is refused, and nothing is written for it" {
  var filter = easing.start(square, three_places)
  filter.add_line("G0 X50 Y50 Z5 F100")
  expect filter.add_line(each("G0 X1.0001", "G91 G1 Y1.0001", "G28 Z1.0001", "F0.0001")) fails _
  filter.end_cut()
  expect filter.take_output() == "G0 X50 Y50 Z5 F100\n".bytes
}

// Cuts the arc from 100,100, too slowly to be split. Returns its line, or else why it's refused.
fn arc_with(chosen: Limits, arc: Str) -> Text {
  eased("G0 X100 Y100 Z-2 F100\n{arc}", square, chosen)[0] catch refusal.Refusal(e) { e.reason }
}

test "an arc's centre or radius is rounded, if the arc keeps to its path" {
  expect arc_with(three_places, "G2 I3.5355 J-3.5354") == "G2 I3.536 J-3.535"
  expect arc_with(three_places, "G2 X110 R7.07107") == "G2 X110 R7.071"
  expect arc_with(three_places, "G90.1 G18 G3 Z8 I100.0004 K3.0000")
    == "G90.1 G18 G3 Z8 I100.0 K3.0"
}

// R5.0004 bulges 0.063 mm less than a half circle. A full one moves twice as far as its centre.
test "an arc is refused if rounding would take it off its path" {
  (decimals, arc, rounded) =
    each((3, "G2 X110 R5.0004", "G2 X110 R5.0"), (2, "G2 I3.5355 J3.5355", "G2 I3.54 J3.54"))
  chosen = Limits { ..usual, decimals }
  expect arc_with(chosen, arc)
    == "with {decimals} decimal places, the arc strays too far for --tolerance"
  expect arc_with(Limits { ..chosen, tolerance: 0.1 }, arc) == rounded
}

test "an arc is refused if rounding makes it one that a controller can't follow" {
  expect arc_with(three_places, "G2 I0.0004") == "with 3 decimal places, an arc has no radius"
  expect arc_with(Limits { ..usual, decimals: 2, tolerance: 0.009 }, "G2 X110.01 I5.004")
    == "with 2 decimal places, the arc misses its endpoint by 0.0100 mm, which is over --tolerance"
}

test "an arc with a long centre is split like any other" {
  expect eased("G0 X124 Y100 Z-2\nG3 X76 I-24 J0.004 F1200", square, Limits {
    ..usual,
    decimals: 2,
  }) == ["G3 X76.52 Y104.96 I-24.0 J0.0 F1200", "G3 X76.0 Y100.0 I23.48 J-4.96 F250"]
}

fn summary_of(program: Str, chosen: Limits) -> List<Text> {
  easing.run(program, square, chosen).summary.lines().map(line => Text(line))
}

// The last 5 mm become 0.2 inches, which take 400 s at F0.03, and 0.3 s at F40.
test "the added time is for the points and feeds that are written" {
  chosen = Limits { ..usual, edge_feed: 1, tolerance: 0.5, decimals: 2 }
  expect summary_of("G20 G0 X2 Y2 Z-0.1\nG1 X4 F40", chosen)[1..] == [
    "  5.1 mm at F0.03 adds 6m 39.7s",
    "Cutting time: 3.0s before, 6m 42.7s after",
    "Added time: 6m 39.7s",
  ]
  expect summary_of("G0 X50 Y50 Z5\nG1 X60 F1.009", chosen)[..2]
    == ["Slowed 1 of 1 move.", "  10.0 mm at F1 adds 5.4s"]
}

// Each circle's length changes by 0.025 mm.
test "the added time counts what a rounded centre does to an arc's length" {
  (offset, added) = each(("9.996", "1.5s"), ("10.004", "-1.5s"))
  expect summary_of("G0 X50 Y50 Z5\nG2 I{offset} F1", Limits { ..usual, decimals: 2 }).last()
    == "Added time: {added}"
}
