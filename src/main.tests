// These tests run the real main on a simulated machine. Those of other topics use the helpers too.
import server/scenarios { CommandResult, read_file, run_command, start_command, write_file }
import ./samples { screen, square, to_the_edge }

pub const options = "--slab slab --cutter 6 --edge-feed 250 --plunge-feed 150 --corner-feed 400"
const revised = "G0 X100 Y100 Z-2\nG1 X181.985 F1000\nG1 X200.0 F250\n"

// 18.015 mm takes 4.32 s at F250, in place of 1.08 s at F1000.
const summary = """
  Slowed 1 of 1 move.
    18.0 mm at F250 adds 3.2s
  Cutting time: 6.0s before, 9.2s after
  Added time: 3.2s

  """

// For a test that needs more than one run, or that looks at files afterward.
pub fn with_tool(slab_text: Str, scene: fn()) {
  scenarios.run(main, autostart: false, files: [("slab", slab_text), ("in.nc", to_the_edge)], scene)
}

// Runs the command once, with `more` after the usual options. Each file is a name and its text.
pub fn result_of(
  more: Str,
  input: Str = "",
  slab_text: Str = screen,
  files: [(Str, Str)] = [],
) -> CommandResult {
  var result = CommandResult {}
  with_tool(slab_text, () => {
    for (name, text) in files { write_file(name, text) }
    result = run_command("{options} {more}", input)
  })

  result
}

// Expects the command to turn the input into this output, and returns its standard error.
pub fn expect_eased(
  more: Str,
  input: Str,
  output: Str,
  slab_text: Str = screen,
  files: [(Str, Str)] = [],
) -> ignorable Text {
  result = result_of(more, input, slab_text, files)
  expect result.exit_code == 0 and result.stdout == output
  result.stderr
}

// Expects the command to succeed, and returns the revised lines after its first.
pub fn lines_of(more: Str, input: Str, slab_text: Str = screen) -> Text {
  result = result_of(more, input, slab_text)
  expect result.exit_code == 0
  result.stdout.lines()[1..].join(", ")
}

pub fn failure(exit_code: u8, message: Str) -> CommandResult {
  CommandResult { exit_code, stderr: "ease-feed: {message}\n" }
}

test "it reads a file or standard input, and writes a file or standard output" with scenarios {
  with_tool(square, () => {
    expect run_command("{options} in.nc") == CommandResult { stdout: revised, stderr: summary }
    expect run_command(options, input: "\u{feff}{to_the_edge.trim()}").stdout == revised
    expect run_command("{options} - -o out.nc", input: to_the_edge).stdout == ""
    expect read_file("out.nc") == revised
  })
}

test "an empty program adds no time" with scenarios {
  stderr = "Slowed 0 of 0 moves.\nCutting time: 0.0s before, 0.0s after\nAdded time: 0.0s\n"
  expect result_of("", input: "", square) == CommandResult { stderr }
}

test "both counts of moves are written alike" with scenarios {
  input = "G0 X2 Y2 Z0 F900\n" + "G1 X3\nX2\n".repeat(1050)
  expect result_of("", input, square).stderr.lines()[0] == "Slowed 2,100 of 2,100 moves."
}

test "a refused line stops the output, and leaves an output file as it was" with scenarios {
  with_tool(square, () => {
    bad = to_the_edge + "G41 X5\nG1 X0\n"
    expect run_command(options, input: bad)
      == CommandResult { ..failure(1, "line 3: G41 isn't supported"), stdout: "G0 X100 Y100 Z-2\n" }
    write_file("out.nc", "yesterday")
    expect run_command("{options} -o out.nc", input: bad)
      == failure(1, "line 3: G41 isn't supported")
    expect read_file("out.nc") == "yesterday"
  })
}

test "a move that's still held isn't written once a line is refused" with scenarios {
  start = "G0 X40 Y40 Z5\nG1 Z-2 F150\n"
  expect result_of("", "{start}G1 X100 F1200\nG41 X120\nG0 Z5\n")
    == CommandResult { ..failure(1, "line 4: G41 isn't supported"), stdout: start }
}

test "a wrong setup is reported before anything is written" with scenarios {
  with_tool(square, () => {
    expect run_command("{options} x") == failure(2, `"x": no such file or folder`)
    expect run_command("{options} in.nc -o {each("in.nc", "./slab")}")
      == failure(2, "--out would overwrite an input")
    expect run_command("{options} in.nc {each("--lead 0", "--tolerance nan")}").exit_code == 2
    expect run_command("--slab slab in.nc").exit_code == 2
    write_file("slab", "top 0\noutline 0,0 5,5")
    expect run_command("{options} in.nc")
      == failure(2, "slab, line 2: a shape needs at least three corners")
  })
}

test "output that can't be written is an error" with scenarios {
  expect result_of("in.nc -o nowhere/out.nc", slab_text: square).exit_code == 3
}

test "a reader that goes away ends the tool with 141" with scenarios {
  with_tool(square, () => {
    process = start_command("{options} in.nc")
    process.close_output()
    expect process.wait_for_exit(1m) == 141
  })
}

test "the lead and the tolerance that I give both move the start of a slowdown" with scenarios {
  (more, x) = each(
    ("--lead 0.1", "186.885"),
    ("--lead 20", "166.985"),
    ("--tolerance 0.001", "181.994"),
    ("--tolerance 1", "180.995"),
  )
  expect lines_of(more, to_the_edge, square) == "G1 X{x} F1000, G1 X200.0 F250"
}

test "the angles and the span that I give decide what's a corner or a plunge" with scenarios {
  (bend, square_corner, two_bends) = ("X140 Y110", "Y140", "X103 Y101\nX133 Y131")
  (lines, more, feed, is_slowed) = each(
    (bend, "--turn-angle 14", "F400", true),
    (bend, "--turn-angle 15", "F400", false),
    (square_corner, "--turn-angle 90", "F400", true),
    (square_corner, "--turn-angle 91", "F400", false),
    (two_bends, "--turn-span 3.2", "F400", true),
    (two_bends, "--turn-span 3.1", "F400", false),
    ("X140 Z-12", "--plunge-angle 14", "F150", true),
    ("X140 Z-12", "--plunge-angle 15", "F150", false),
    ("X110 Z-22", "--plunge-angle 63", "F150", true),
    ("X110 Z-22", "--plunge-angle 64", "F150", false),
  )
  input = "G0 X50 Y100 Z-2\nG1 X100 F1000\n{lines}"
  expect lines_of(more, input, square).contains(feed) == is_slowed
}

test "the tolerance that I give decides how far an arc may miss its endpoint" with scenarios {
  (tolerance, exit_code) = each(("0.004", 1), ("0.006", 0))
  arc = "G0 X50 Y50 Z-1\nG2 X60.005 I5 F900"
  expect result_of("--tolerance {tolerance}", arc, square).exit_code == exit_code
}

test "a byte-order mark is refused after the first line" with scenarios {
  expect result_of("", "M8\n\u{feff}M9", square).exit_code == 1
}
