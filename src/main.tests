// These tests run the real main on a simulated machine. Those of other topics use the helpers too.
import server/scenarios {
  CommandResult, becomes_true, read_file, run_command, start_command, write_file,
}
import ./samples { screen, square }

pub const options = "--slab slab --cutter 6 --edge-feed 250 --plunge-feed 150 --corner-feed 400"
pub const program = "G0 X100 Y100 Z-2\nG1 X200 F1000\n"
const revised = "G0 X100 Y100 Z-2\nG1 X181.985 F1000\nG1 X200.0 F250\n"

// 18.015 mm takes 4.32 s at F250, in place of 1.08 s at F1000.
const summary = """
  Slowed 1 of 1 move.
    18.0 mm at F250 adds 3.2s
  Cutting time: 6.0s before, 9.2s after
  Added time: 3.2s

  """

// For a test that needs more than one run, or that looks at files afterward.
pub fn with_tool(slab_text: Str, scene: fn()) {
  scenarios.run(main, autostart: false, files: [("slab", slab_text), ("in.nc", program)], scene)
}

// Runs the command once, with `more` after the usual options. Each file is a name and its text.
pub fn result_of(
  more: Str,
  input: Str = "",
  slab_text: Str = screen,
  files: [(Str, Str)] = [],
) -> CommandResult {
  var result = CommandResult {}
  with_tool(slab_text, () => {
    for (name, text) in files { write_file(name, text) }
    result = run_command("{options} {more}", input)
  })

  result
}

// Expects the command to turn the input into this output, and returns its standard error.
pub fn expect_eased(
  more: Str,
  input: Str,
  output: Str,
  slab_text: Str = screen,
  files: [(Str, Str)] = [],
) -> ignorable Text {
  result = result_of(more, input, slab_text, files)
  expect result.exit_code == 0 and result.stdout == output
  result.stderr
}

// Expects the command to succeed, and returns the revised lines after its first.
pub fn lines_of(more: Str, input: Str, slab_text: Str = screen) -> Text {
  result = result_of(more, input, slab_text)
  expect result.exit_code == 0
  result.stdout.lines()[1..].join(", ")
}

pub fn failure(exit_code: u8, message: Str) -> CommandResult {
  CommandResult { exit_code, stderr: "ease-feed: {message}\n" }
}

test "it reads a file or standard input, and writes a file or standard output" with scenarios {
  with_tool(square, () => {
    expect run_command("{options} in.nc") == CommandResult { stdout: revised, stderr: summary }
    expect run_command(options, input: "\u{feff}{program.trim()}").stdout == revised
    expect run_command("{options} - -o out.nc", input: program).stdout == ""
    expect read_file("out.nc") == revised
  })
}

test "an empty program adds no time" with scenarios {
  stderr = "Slowed 0 of 0 moves.\nCutting time: 0.0s before, 0.0s after\nAdded time: 0.0s\n"
  expect result_of("", input: "", square) == CommandResult { stderr }
}

test "both counts of moves are written alike" with scenarios {
  input = "G0 X2 Y2 Z0 F900\n" + "G1 X3\nX2\n".repeat(1050)
  expect result_of("", input, square).stderr.lines()[0] == "Slowed 2,100 of 2,100 moves."
}

test "a rapid in an edge zone is kept, with a warning unless it's lifting out" with scenarios {
  rapids = "G0 X100 Y100 Z5\nZ-2\nX195\nZ5\nX0\nZ-1\n"
  stderr = expect_eased("", rapids, rapids, square)
  expect stderr.lines().last()
    == "Warning: 2 rapids run below the top in an edge zone, starting at line 3. Rapids aren't slowed."
}

test "a refused line stops the output, and leaves an output file as it was" with scenarios {
  with_tool(square, () => {
    bad = program + "G41 X5\nG1 X0\n"
    expect run_command(options, input: bad)
      == CommandResult { ..failure(1, "line 3: G41 isn't supported"), stdout: "G0 X100 Y100 Z-2\n" }
    write_file("out.nc", "yesterday")
    expect run_command("{options} -o out.nc", input: bad)
      == failure(1, "line 3: G41 isn't supported")
    expect read_file("out.nc") == "yesterday"
  })
}

test "a rapid that has gone out is warned of, though a later line is refused" with scenarios {
  rapids = "G0 X100 Y100 Z-2\nX195\n"
  expect result_of("", rapids + "G41", square) == CommandResult {
    exit_code: 1,
    stdout: rapids,
    stderr: """
      Warning: line 2 is the first rapid below the top in an edge zone. Rapids aren't slowed.
      ease-feed: line 3: G41 isn't supported

      """,
  }
}

// With the input still open, so it doesn't matter how the run ends.
test "each kind of risky rapid is warned of by the time that one goes out" with scenarios {
  edge = ("X195", "in an edge zone")
  unknown = ("G28", "to or from an unknown place")
  rapids = [each(edge, unknown), each(edge, unknown), each(edge, unknown)]
  with_tool(square, () => {
    process = start_command(options)
    var sent = "", places = Set<Text>()
    for (rapid, place) in rapids {
      lines = "G0 Z5\nX100 Y100\nG1 Z-2 F100\nG0 {rapid}\n"
      process.type_text(lines)
      sent += lines
      places.add(place)
      expect becomes_true(1s, () => process.stdout() == sent)
      expect process.stderr().contains(place) and process.stderr().lines().size == places.size
    }

    process.signal(:kill)
  })
}

test "a wrong setup is reported before anything is written" with scenarios {
  with_tool(square, () => {
    expect run_command("{options} x") == failure(2, `"x": no such file or folder`)
    expect run_command("{options} in.nc -o {each("in.nc", "./slab")}")
      == failure(2, "--out would overwrite an input")
    expect run_command("{options} in.nc {each("--lead 0", "--tolerance nan")}").exit_code == 2
    expect run_command("--slab slab in.nc").exit_code == 2
    write_file("slab", "top 0\noutline 0,0 5,5")
    expect run_command("{options} in.nc")
      == failure(2, "slab, line 2: a shape needs at least three corners")
  })
}

test "output that can't be written is an error" with scenarios {
  expect result_of("in.nc -o nowhere/out.nc", slab_text: square).exit_code == 3
}

test "a reader that goes away ends the tool with 141" with scenarios {
  with_tool(square, () => {
    process = start_command("{options} in.nc")
    process.close_output()
    expect process.wait_for_exit(1m) == 141
  })
}

test "the lead and the tolerance that I give both move the start of a slowdown" with scenarios {
  (more, x) = each(
    ("--lead 0.1", "186.885"),
    ("--lead 20", "166.985"),
    ("--tolerance 0.001", "181.994"),
    ("--tolerance 1", "180.995"),
  )
  expect lines_of(more, program, square) == "G1 X{x} F1000, G1 X200.0 F250"
}

test "the angles and the span that I give decide what's a corner or a plunge" with scenarios {
  (bend, square_corner, two_bends) = ("X140 Y110", "Y140", "X103 Y101\nX133 Y131")
  (lines, more, feed, is_slowed) = each(
    (bend, "--turn-angle 14", "F400", true),
    (bend, "--turn-angle 15", "F400", false),
    (square_corner, "--turn-angle 90", "F400", true),
    (square_corner, "--turn-angle 91", "F400", false),
    (two_bends, "--turn-span 3.2", "F400", true),
    (two_bends, "--turn-span 3.1", "F400", false),
    ("X140 Z-12", "--plunge-angle 14", "F150", true),
    ("X140 Z-12", "--plunge-angle 15", "F150", false),
    ("X110 Z-22", "--plunge-angle 63", "F150", true),
    ("X110 Z-22", "--plunge-angle 64", "F150", false),
  )
  input = "G0 X50 Y100 Z-2\nG1 X100 F1000\n{lines}"
  expect lines_of(more, input, square).contains(feed) == is_slowed
}

test "a rapid is judged by the slab's own top" with scenarios {
  (top, z, is_warned) = each((20, 19, true), (20, 20, false), (-20, -19, false), (-20, -21, true))
  result = result_of("", "G0 X2 Y2 Z50\nZ{z}", square.replace("top 0", "top {top}"))
  expect result.stderr.contains("Warning") == is_warned
}

test "the tolerance that I give decides how far an arc may miss its endpoint" with scenarios {
  (tolerance, exit_code) = each(("0.004", 1), ("0.006", 0))
  arc = "G0 X50 Y50 Z-1\nG2 X60.005 I5 F900"
  expect result_of("--tolerance {tolerance}", arc, square).exit_code == exit_code
}

test "a byte-order mark is refused after the first line" with scenarios {
  expect result_of("", "M8\n\u{feff}M9", square).exit_code == 1
}

const ribs = "--rib-feed 200 --rib-width 8"

test "the through feed holds on each side of a tab, and not over it" with scenarios {
  input = """
    G0 X40 Y50 Z5
    G1 Z-12.3 F150
    G1 X100 F1200
    G1 Z-9
    G1 X130
    G1 Z-12.3
    G1 X145 F300
    G1 X170 F1200
    G0 Z5

    """
  output = """
    G0 X40 Y50 Z5
    G1 Z-12.3 F150
    G1 X95.0 F500
    G1 X100.0 F400
    G1 Z-9
    G1 X125.0 F1200
    G1 X130.0 F150
    G1 Z-12.3
    G1 X145 F300
    G1 X165.0 F500
    G1 X170.0 F250
    G0 Z5

    """
  stderr = expect_eased("--through-feed 500", input, output)
  expect stderr.contains("  75.0 mm at F500 adds 5.3s\n")
}

test "a feed for the lattice has the range of the others, and needs a bottom" with scenarios {
  option = each("--through-feed", "--rib-width 8 --rib-feed")
  (feed, exit_code) = each(("0.9", 2), ("1", 0), ("1000000", 0), ("1000001", 2))
  expect result_of("{option} 500 in.nc", slab_text: square)
    == failure(2, "slab: it needs a bottom, for --through-feed or --rib-feed")
  expect result_of("{option} {feed} in.nc").exit_code == exit_code
}

const no_cut_through = "Warning: no cut reaches the bottom."

test "the summary ends with a warning if no cut reaches the bottom" with scenarios {
  option = each("--through-feed 500", ribs)
  (lines, is_warned) = each(
    ("", true),
    ("G1 Z-11.984", true),
    ("G1 Z-11.985", false),
    ("G0 X2 Z-13\nG0 Z5", true),
    ("G18 G2 X90 I20\nG0 Z5", false),
    ("G18 G3 X90 I20\nG0 Z5", true),
  )
  input = "G0 X50 Y50 Z5 F100\n{lines}"
  result = result_of(option, input)
  expect result.exit_code == 0 and result.stderr.ends_with("\n{no_cut_through}\n") == is_warned
  expect not result_of("", input).stderr.contains(no_cut_through)
}

test "the rib options go together, and the width is from 0 to 1000" with scenarios {
  (width, exit_code) = each(("-0.1", 2), ("0", 0), ("1000", 0), ("1000.1", 2), ("nan", 2))
  alone = result_of(each("--rib-feed 200", "--rib-width 8"), program)
  expect alone.exit_code == 2 and alone.stdout == ""
  expect alone.stderr.contains("--rib-feed and --rib-width go together")
  expect result_of("--rib-feed 200 --rib-width {width}").exit_code == exit_code
}

test "a pass is slowed if the rib beside it is no wider than the rib width" with scenarios {
  input = """
    G0 X40 Y50 Z5
    G1 Z-12 F150
    G1 X100 F1200
    G0 Z5
    G0 X40 Y64
    G1 Z-4 F150
    G1 X100 F1200
    G0 Z5
    G0 X40 Y35.9
    G1 Z-4 F150
    G1 X100 F1200
    G0 Z5

    """
  output = """
    G0 X40 Y50 Z5
    G1 Z-12 F150
    G1 X95.0 F1200
    G1 X100.0 F250
    G0 Z5
    G0 X40 Y64
    G1 Z-4 F150
    G1 X100 F200
    G0 Z5
    G0 X40 Y35.9
    G1 Z-4 F150
    G1 X95.0 F1200
    G1 X100.0 F250
    G0 Z5

    """
  expect_eased(ribs, input, output)
}

test "a pass is slowed as it crosses a slot, and not a cut that left a skin" with scenarios {
  input = """
    G0 X80 Y40 Z5
    G1 Z-12.3 F150
    G1 Y60 F250
    G0 Z5
    G0 X130 Y40
    G1 Z-11.5 F150
    G1 Y60 F250
    G0 Z5
    G0 X30 Y50
    G1 Z-2 F150
    G1 X170 F1200
    G0 Z5

    """
  output = """
    G0 X80 Y40 Z5
    G1 Z-12.3 F150
    G1 Y60 F250
    G0 Z5
    G0 X130 Y40
    G1 Z-11.5 F150
    G1 Y60 F250
    G0 Z5
    G0 X30 Y50
    G1 Z-2 F150
    G1 X60.985 F1200
    G1 X94.015 F200
    G1 X165.0 F1200
    G1 X170.0 F250
    G0 Z5

    """
  expect_eased(ribs, input, output)
}

test "the lowest of the feeds for a lattice wins, in inches too" with scenarios {
  input = """
    G20 G90
    G0 X2 Y2 Z0.2
    G91
    G1 Z-0.7 F5
    G1 X2 F40
    G0 Z0.7
    G0 Y0.5
    G1 Z-0.4 F5
    G1 X-1 F6
    G1 X-1 F40
    G0 Z0.4
    G0 Y-1
    G1 Z-0.7 F5
    G1 X2 F40
    G0 Z0.7

    """
  output = """
    G20 G90
    G0 X2 Y2 Z0.2
    G91
    G1 Z-0.7 F5
    G1 X2 F7
    G0 Z0.7
    G0 Y0.5
    G1 Z-0.4 F5
    G1 X-1 F6
    G1 X-1 F9
    G0 Z0.4
    G0 Y-1
    G1 Z-0.7 F5
    G1 X2 F7
    G0 Z0.7

    """
  with_tool(screen, () => {
    more = "--corner-feed 381 --plunge-feed 127 --edge-feed 254 --through-feed 177.8"
    result =
      run_command("--slab slab --cutter 6.35 {more} --rib-feed 228.6 --rib-width 6.35", input)
    expect result.exit_code == 0 and result.stdout == output
  })
}

test "cuts that leave a skin get neither feed, and a warning" with scenarios {
  input = """
    G0 X40 Y50 Z5
    G1 Z-11.5 F150
    G1 X100 F1200
    G0 Z5
    G0 X40 Y60
    G1 Z-11.5 F150
    G1 X100 F1200
    G0 Z5

    """
  output = """
    G0 X40 Y50 Z5
    G1 Z-11.5 F150
    G1 X95.0 F1200
    G1 X100.0 F250
    G0 Z5
    G0 X40 Y60
    G1 Z-11.5 F150
    G1 X95.0 F1200
    G1 X100.0 F250
    G0 Z5

    """
  stderr = expect_eased("{ribs} --through-feed 500", input, output)
  expect stderr.lines().last() == no_cut_through
}

test "a rapid beside a finished slot gets the warning for an edge zone" with scenarios {
  input = """
    G0 X40 Y50 Z5
    G1 Z-12.3 F150
    G1 X100 F1200
    G1 Y60
    G1 X40
    G1 Z5 F250
    G1 Y70 F150
    G1 Z-3
    G1 X70 F1200
    G0 X90
    G0 Z5

    """
  output = """
    G0 X40 Y50 Z5
    G1 Z-12.3 F150
    G1 X95.0 F1200
    G1 X100.0 F400
    G1 Y55.0 F1200
    G1 Y60.0 F400
    G1 X45.0 F1200
    G1 X40.0 F400
    G1 Z5 F250
    G1 Y70 F150
    G1 Z-3
    G1 X70 F200
    G0 X90
    G0 Z5

    """
  stderr = expect_eased(ribs, input, output)
  expect stderr.lines()[0]
    == "Warning: line 10 is the first rapid below the top in an edge zone. Rapids aren't slowed."
}

const drill = "G20\nG0 X2 Y1.968503937 Z0.2\nG1 Z-0.5 F5\nG0 Z0.2\nM30\n"

test "earlier programs leave their slots, each in its own units, even one that ends in the stone"
    with scenarios {
  input = """
    G0 X30 Y50 Z5
    G1 Z-2 F150
    G1 X170 F1200
    G0 Z5
    G0 X125 Y130
    G1 Z-1 F150
    G2 X125 Y130 I-25 J0 F1200
    G0 Z5

    """
  output = """
    G0 X30 Y50 Z5
    G1 Z-2 F150
    G1 X31.785 F1200
    G1 X64.815 F200
    G1 X165.0 F1200
    G1 X170.0 F250
    G0 Z5
    G0 X125 Y130
    G1 Z-1 F150
    G2 X125 Y130 I-25 J0 F200
    G0 Z5

    """
  ring = "G0 X120 Y130 Z5\nG1 Z-12.3 F150\nG3 X120 Y130 I-20 J0 F900\n"
  files = [("drill.nc", drill), ("ring.nc", ring)]
  stderr = expect_eased("{ribs} --after drill.nc --after ring.nc", input, output, screen, files)
  expect not stderr.contains("Warning")
}

test "an earlier program adds nothing to the output, the times or the warnings" with scenarios {
  files = [("first.nc", "\u{feff}G0 X2 Y2 Z-3\r\nG91 G1 Z-10 F100\r\nX50")]
  expect result_of("{ribs} --after first.nc", program, screen, files) == result_of("", program)
}

test "it's warned of if an earlier program doesn't reach the bottom either" with scenarios {
  files = [("first.nc", each("", program))]
  result = result_of("{ribs} --after first.nc", program, screen, files)
  expect result.exit_code == 0 and result.stderr.lines().last() == no_cut_through
}

test "a mistake about an earlier program is reported before anything is written" with scenarios {
  rough = "G0 X80 Y40 Z5\nG41 D1\nG1 Z-12.3 F150\n"
  (more, message) = each(
    ("--after rough.nc", "rough.nc, line 2: G41 isn't supported"),
    ("--after rough.nc -o out.nc", "rough.nc, line 2: G41 isn't supported"),
    (
      "--after lost.nc",
      "lost.nc, line 1: it isn't known where this cut starts: give X, Y and Z by G0 first",
    ),
    ("--after x", `"x": no such file or folder`),
    ("--after rough.nc -o ./rough.nc", "--out would overwrite an input"),
    ("-o first.nc", "--out would overwrite an input"),
  )
  with_tool(screen, () => {
    write_file("first.nc", program)
    write_file("rough.nc", rough)
    write_file("lost.nc", "G1 X5 F100")
    input = "G0 X30 Y50 Z5\nG1 Z-2 F150\nG0 Z5\n"
    expect run_command("{options} {ribs} --after first.nc {more}", input) == failure(2, message)
    expect read_file("first.nc") == program and read_file("rough.nc") == rough
    expect read_file("out.nc") is none
  })
}

test "an earlier program is no use without the rib options" with scenarios {
  files = [("first.nc", program)]
  result = result_of("--through-feed 500 --after first.nc", program, screen, files)
  expect result.exit_code == 2 and result.stdout == ""
  expect result.stderr.contains("--after needs --rib-feed and --rib-width")
}

test "new points have the places that I give, but no more than usual" with scenarios {
  (decimals, point) = each((2, "96.46"), (3, "96.464"), (5, "96.4645"))
  input = "G0 X40 Y40 Z5\nG1 Z-2 F150\nG1 X100 Y100 F1200\nG1 X160\nG0 Z5\n"
  output = """
    G0 X40 Y40 Z5
    G1 Z-2 F150
    G1 X{point} Y{point} F1200
    G1 X100.0 Y100.0 F400
    G1 X155.0 F1200
    G1 X160.0 F250
    G0 Z5

    """
  expect_eased("--decimals {decimals}", input, output)
}

test "a split arc's centres have those places too" with scenarios {
  input = """
    G0 X124 Y100 Z5
    G1 Z-2 F150
    G3 X76 Y100 I-24 J0 F1200
    G0 Z5

    """
  output = """
    G0 X124 Y100 Z5
    G1 Z-2 F150
    G3 X76.519 Y104.964 I-24.0 J0.0 F1200
    G3 X76.0 Y100.0 I23.481 J-4.964 F250
    G0 Z5

    """
  expect_eased("--decimals 3", input, output)
}

test "places are counted in the program's own units" with scenarios {
  input = """
    G20 G90
    G0 X2 Y2 Z0.2
    G91
    G1 Z-0.3 F5
    G1 X2 F40
    G0 Z0.3

    """
  output = """
    G20 G90
    G0 X2 Y2 Z0.2
    G91
    G1 Z-0.3 F5
    G1 X1.8031 F40
    G1 X0.1969 F9.842
    G0 Z0.3

    """
  expect_eased("--decimals 4", input, output)
}

test "padded numbers are shortened, and the rest is left alone" with scenarios {
  input = """
    G21
    G0 X40.0000 Y50.1250 Z5.0000 (start at X40.0000)
    G1 Z-2.50 F150.0000
    G4 P0.2500
    G1 X100.0000 F1200.0000
    G0  z5.0000

    """
  output = """
    G21
    G0 X40.0 Y50.125 Z5.0 (start at X40.0000)
    G1 Z-2.50 F150
    G4 P0.2500
    G1 X95.0 F1200
    G1 X100.0 F250
    G0  z5.0

    """
  expect_eased("--decimals 3", input, output)
}

test "the slab and an earlier program may have longer numbers" with scenarios {
  input = """
    G0 X30 Y50 Z5
    G1 Z-2 F150
    G1 X170 F1200
    G0 Z5

    """
  output = """
    G0 X30 Y50 Z5
    G1 Z-2 F150
    G1 X31.785 F1200
    G1 X64.815 F200
    G1 X165.0 F1200
    G1 X170.0 F250
    G0 Z5

    """
  expect_eased("--decimals 3 {ribs} --after drill.nc", input, output, files: [("drill.nc", drill)])
}

test "an endpoint that can't be written exactly stops the output" with scenarios {
  message = "line 2: X100.1234 can't be kept exactly with 3 decimal places"
  expect result_of("--decimals 3", "G0 Z5.0000\nG0 X100.1234\nG0 X0\n", square)
    == CommandResult { ..failure(1, message), stdout: "G0 Z5.0\n" }
}

test "the places have to be a whole number from 2 to 5" with scenarios {
  decimals = each("1", "6", "0", "-3", "3.5", "three")
  result = result_of("--decimals {decimals}", program)
  expect result.exit_code == 2 and result.stdout == "" and result.stderr.contains("--decimals")
}

const out_to_the_west = "G0 X40 Y100 Z5\nG1 Z-2 F150\nG1 X-30 F1200\nG0 Z5\n"

test "a shape whose corners are given row by row sends nothing to the cutter" with scenarios {
  (shapes, line_number, sides) = each(
    ("outline 0,0 200,0 0,200 200,200", 4, "200,0 to 0,200 and 200,200 to 0,0"),
    (
      "outline 0,0 200,0 200,200 0,200\nzone feed 120 60,60 140,60\n60,140 140,140",
      5,
      "140,60 to 60,140 and 140,140 to 60,60",
    ),
  )
  expect result_of("", out_to_the_west, "top 0\nedge-width 8\nbottom -12\n{shapes}\n")
    == failure(2, "slab, line {line_number}: its sides cross: {sides}")
}

test "a shape may repeat a corner, touch itself or overlap another" with scenarios {
  shapes = """
    # the slab
    outline 0,0 200,0 # front

    200,200 200,200 0,200 0,0
    # a frame
    zone 100,20 160,20 160,80 100,80 100,20 120,40 120,60 140,60 140,40 120,40
    hole 150,50 210,50 210,60
    """
  expect lines_of("", out_to_the_west, "top 0\nedge-width 8\nbottom -12\n{shapes}\n")
    == "G1 Z-2 F150, G1 X16.015 F1200, G1 X-11.015 F250, G1 X-25.0 F1200, G1 X-30.0 F250, G0 Z5"
}

test "a hole that's only half commented out sends nothing to the cutter" with scenarios {
  slab_text = "bottom -12\nedge-width 8\n{square}# hole 90,90 110,90\n110,110 90,110\n"
  expect result_of("", out_to_the_west, slab_text)
    == failure(2, "slab, line 6: corners can't run on past a whole-line comment")
}

test "the corner feed holds for a bend 1 mm after a corner, but not 3 mm after" with scenarios {
  start = "G0 X40 Y40 Z5\nG1 Z-2 F150\n"
  corner = "{start}G1 X100 F1200\nG1 X100.8 Y40.6\n"
  input = "{corner}G1 X130.8 Y80.6\nG0 Z5\n{corner}G1 X102.4 Y41.8\nG1 X132.4 Y81.8\nG0 Z5\n"
  output = """
    {start}G1 X95.0 F1200
    G1 X100.0 F400
    G1 X100.8 Y40.6
    G1 X127.8 Y76.6 F1200
    G1 X130.8 Y80.6 F250
    G0 Z5
    {start}G1 X95.0 F1200
    G1 X100.0 F400
    G1 X100.8 Y40.6 F1200
    G1 X102.4 Y41.8
    G1 X129.4 Y77.8 F1200
    G1 X132.4 Y81.8 F250
    G0 Z5

    """
  expect_eased("", input, output)
}

const two_circles = """
  G0 X40 Y100 Z5
  G1 Z-12 F150
  G2 I15.3276
  G0 Z5
  G0 X115.32
  G1 Z-2
  G2 I-15.3276 F1200
  G0 Z5
  """

test "a rib is slowed if it's only within the rib width once its arcs are rounded" with scenarios {
  expect lines_of("--decimals 2 --rib-feed 250 --rib-width 8.003 --lead 50", two_circles)
    == "G1 Z-12 F150, G2 I15.33, G0 Z5, G0 X115.32, G1 Z-2, G2 I-15.33 F250, G0 Z5"
  expect lines_of("--decimals 2 --rib-feed 200 --rib-width 8.003", two_circles).contains("F200")
}

test "a move along one axis is split at two places in inches, but not inside a zone"
    with scenarios {
  (zone, lines) =
    each(("", ""), ("zone 80,40 98.7,40 98.7,60 80,60", "G1 X2.83 F40\nG1 X4.01 F9.84\n"))
  start = "G20\nG0 X1 Y2 Z0.2\nG1 Z-0.1 F5\n"
  output = "{start}{lines}G1 X6.8 F40\nG1 X7.0 F9.84\nG0 Z0.2\n"
  expect_eased("--decimals 2", "{start}G1 X7 F40\nG0 Z0.2\n", output, screen + zone)
}
