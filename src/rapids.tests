// The warnings about rapids that run below the top.
import server/scenarios { CommandResult, becomes_true, start_command }
import ./easing
import ./limits { Limits }
import ./main { expect_eased, options, result_of, with_tool }
import ./samples { square, usual }

pub fn warnings(program: Str, chosen: Limits = usual, slab_text: Str = square) -> List<Text> {
  easing.run(program, slab_text, chosen).summary
    .lines()
    .filter_map(line => line.strip_prefix("Warning: ").map(s => Text(s)))
}

pub fn warning(place: Str, line_number: Int) -> Text {
  "1 rapid runs below the top {place}, starting at line {line_number}. Rapids aren't slowed."
}

test "a rapid down into an edge zone is warned of, even from a height that isn't known" {
  program = each(
    "G0 X2 Y2\nG0 Z-3",
    "G0 Z5\nG0 X2 Y2 Z5\nG43 H1 Z-3",
    "G0 X100 Y100 Z5\nM6 T2\nG0 X2 Y2 Z-3",
    "G0 X2 Y2 Z5\nG53 G0 Z0\nG0 Z-3",
    "G20 G0 X0.4 Y4\nZ-0.1",
    "G0 X2 Y2 Z5\nG28 Z-3",
  )
  expect warnings(program) == [warning("in an edge zone", program.lines().size)]
}

test "a change of tool length doesn't hide a rapid that starts in the stone" {
  (lines, place) = each(
    ("G49\nG0 X300", "in an edge zone"),
    ("G43 H2\nG91 G0 X200", "in an edge zone"),
    ("M5\nG49 G28", "to or from an unknown place"),
  )
  expect warnings("G0 X100 Y100 Z5\nG1 Z-3 F100\n{lines}") == [warning(place, 4)]
}

table Wander  | line: Str {
  lift        | "G90 G0 Z5"
  drop        | "G90 G0 Z-3"
  step_up     | "G91 G0 Z6"
  step_down   | "G91 G0 Z-6"
  to_edge     | "G90 G0 X2 Y2"
  to_middle   | "G90 G0 X100 Y100"
  slant       | "G90 G0 X100 Y100 Z-1"
  home        | "G28"
  home_up     | "G91 G28 Z0"
  park        | "G90 G53 G0 X0"
  change_tool | "M6"
}

test "a line that doesn't move the tool makes no difference to the warnings" (
  steps: List<(Wander, Bool)>,
) {
  idle = each("G43 H1", "G49", "G54", "G80", "G4 P1", "T2", "M0", "M62 P1")
  var plain = "G0 X100 Y100 Z-1\n", mixed = "G0 X100 Y100 Z-1\n"
  for (step, is_after_idle) in steps {
    plain += "\n{step.line}\n"
    mixed += "{if is_after_idle { idle } else { "" }}\n{step.line}\n"
  }

  expect warnings(mixed) == warnings(plain)
}

test "the tolerance doesn't hide a shallow rapid" {
  expect warnings("G0 X2 Y2 Z5\nZ-0.001", Limits { ..usual, tolerance: 1.0 }).size == 1
}

test "a rapid below the top is warned of if it isn't known what it crosses" {
  program = each(
    "G0 Z-3",
    "G0 Z5\nG0 X100 Y100 Z-3",
    "G0 X100 Y100 Z-3\nG28",
    "G0 X100 Y100 Z-3\nG53 G0 X0",
    "G0 X100 Y100 Z-3\nG91 G30 Y0",
  )
  expect warnings(program) == [warning("to or from an unknown place", program.lines().size)]
}

test "a homing line that earns both warnings gets the one for where it goes first" {
  expect warnings("G0 X100 Y100 Z-3\nG28 X195") == [warning("in an edge zone", 2)]
}

test "a rapid that lifts, stays above the stone or comes down clear of the edge isn't warned of" {
  expect warnings(
    each(
      "G0 X2 Y2\nG0 Z5\nG28",
      "G0 Z5\nX2 Y2",
      "G0 X100 Y100\nZ-3",
      "G0 X2 Y2 Z5\nG1 Z-3 F100\nG91 G28 Z0\nG28 X0 Y0",
      "G0 X2 Y2 Z5\nG1 Z-3 F100\nG53 G0 Z0",
      "G0 X2 Y2 Z5\nG1 Z-3 F100\nG0 X2 Y2 Z-1",
    )
  ) == []
}

test "a rapid in an edge zone is kept, with a warning unless it's lifting out" with scenarios {
  rapids = "G0 X100 Y100 Z5\nZ-2\nX195\nZ5\nX0\nZ-1\n"
  stderr = expect_eased("", rapids, rapids, square)
  expect stderr.lines().last()
    == "Warning: 2 rapids run below the top in an edge zone, starting at line 3. Rapids aren't slowed."
}

test "a rapid is judged by the slab's own top" with scenarios {
  (top, z, is_warned) = each((20, 19, true), (20, 20, false), (-20, -19, false), (-20, -21, true))
  result = result_of("", "G0 X2 Y2 Z50\nZ{z}", square.replace("top 0", "top {top}"))
  expect result.stderr.contains("Warning") == is_warned
}

test "a rapid that has gone out is warned of, though a later line is refused" with scenarios {
  rapids = "G0 X100 Y100 Z-2\nX195\n"
  expect result_of("", rapids + "G41", square) == CommandResult {
    exit_code: 1,
    stdout: rapids,
    stderr: """
      Warning: line 2 is the first rapid below the top in an edge zone. Rapids aren't slowed.
      ease-feed: line 3: G41 isn't supported

      """,
  }
}

// With the input still open, so it doesn't matter how the run ends.
test "each kind of risky rapid is warned of by the time that one goes out" with scenarios {
  edge = ("X195", "in an edge zone")
  unknown = ("G28", "to or from an unknown place")
  rapids = [each(edge, unknown), each(edge, unknown), each(edge, unknown)]
  with_tool(square, () => {
    process = start_command(options)
    var sent = "", places = Set<Text>()
    for (rapid, place) in rapids {
      lines = "G0 Z5\nX100 Y100\nG1 Z-2 F100\nG0 {rapid}\n"
      process.type_text(lines)
      sent += lines
      places.add(place)
      expect becomes_true(1s, () => process.stdout() == sent)
      expect process.stderr().contains(place) and process.stderr().lines().size == places.size
    }

    process.signal(:kill)
  })
}

test "homing from the stone ends the cut slowly, and is warned of" with scenarios {
  start = "G0 X40 Y40 Z5\nG1 Z-2 F150\n"
  output = "{start}G1 X95.0 F1200\nG1 X100.0 F250\nG28\n"
  stderr = expect_eased("", "{start}G1 X100 F1200\nG28\n", output)
  expect stderr.lines().last() == "Warning: {warning("to or from an unknown place", 4)}"
}
