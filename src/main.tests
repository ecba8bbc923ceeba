// These tests run the real main on a simulated machine.
import server/scenarios { CommandResult, read_file, run_command, start_command, write_file }

const options = "--slab slab --cutter 6 --edge-feed 250 --plunge-feed 150 --corner-feed 400"
const square = "top 0\noutline 0,0 200,0 200,200 0,200\n"
const program = "G0 X100 Y100 Z-2\nG1 X200 F1000\n"
const revised = "G0 X100 Y100 Z-2\nG1 X181.985 F1000\nG1 X200.0 F250\n"

// 18.015 mm takes 4.32 s at F250, in place of 1.08 s at F1000.
const summary = """
  Slowed 1 of 1 move.
    18.0 mm at F250 adds 3.2s
  Cutting time: 6.0s before, 9.2s after
  Added time: 3.2s

  """

fn with_tool(scene: fn()) {
  scenarios.run(main, autostart: false, files: [("slab", square), ("in.nc", program)], scene)
}

fn failure(exit_code: u8, message: Str) -> CommandResult {
  CommandResult { exit_code, stderr: "ease-feed: {message}\n" }
}

test "it reads a file or standard input, and writes a file or standard output" with scenarios {
  with_tool(() => {
    expect run_command("{options} in.nc") == CommandResult { stdout: revised, stderr: summary }
    expect run_command(options, input: "\u{feff}{program.trim()}").stdout == revised
    expect run_command("{options} - -o out.nc", input: program).stdout == ""
    expect read_file("out.nc") == revised
  })
}

test "an empty program adds no time" with scenarios {
  with_tool(() => {
    stderr = "Slowed 0 of 0 moves.\nCutting time: 0.0s before, 0.0s after\nAdded time: 0.0s\n"
    expect run_command(options) == CommandResult { stderr }
  })
}

test "a rapid in an edge zone is kept, with a warning unless it's lifting out" with scenarios {
  with_tool(() => {
    rapids = "G0 X100 Y100 Z5\nZ-2\nX195\nZ5\nX0\nZ-1\n"
    result = run_command(options, input: rapids)
    expect result.exit_code == 0 and result.stdout == rapids
    expect result.stderr.lines().last()
      == "Warning: 2 rapids run below the top in an edge zone, starting at line 3. Rapids aren't slowed."
  })
}

test "a refused line stops the output, and leaves an output file as it was" with scenarios {
  with_tool(() => {
    bad = program + "G41 X5\nG1 X0\n"
    expect run_command(options, input: bad)
      == CommandResult { ..failure(1, "line 3: G41 isn't supported"), stdout: "G0 X100 Y100 Z-2\n" }
    write_file("out.nc", "yesterday")
    expect run_command("{options} -o out.nc", input: bad)
      == failure(1, "line 3: G41 isn't supported")
    expect read_file("out.nc") == "yesterday"
  })
}

test "a wrong setup is reported before anything is written" with scenarios {
  with_tool(() => {
    expect run_command("{options} x") == failure(2, `"x": no such file or folder`)
    expect run_command("{options} in.nc -o {each("in.nc", "./slab")}")
      == failure(2, "--out would overwrite an input")
    expect run_command("{options} in.nc {each("--lead 0", "--tolerance nan")}").exit_code == 2
    expect run_command("--slab slab in.nc").exit_code == 2
    write_file("slab", "top 0\noutline 0,0 5,5")
    expect run_command("{options} in.nc")
      == failure(2, "slab, line 2: a shape needs at least three corners")
  })
}

test "output that can't be written is an error" with scenarios {
  with_tool(() => expect run_command("{options} in.nc -o nowhere/out.nc").exit_code == 3)
}

test "a reader that goes away ends the tool with 141" with scenarios {
  with_tool(() => {
    process = start_command("{options} in.nc")
    process.close_output()
    expect process.wait_for_exit(1m) == 141
  })
}
