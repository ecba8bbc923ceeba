// The slots of programs that have already run, which --after names.
import server/scenarios { read_file, run_command, write_file }
import ./main { expect_eased, failure, options, result_of, with_tool }
import ./samples { rib_options, screen, to_the_edge }
import ./through { no_cut_through }

const drill = "G20\nG0 X2 Y1.968503937 Z0.2\nG1 Z-0.5 F5\nG0 Z0.2\nM30\n"

test "earlier programs leave their slots, each in its own units, even one that ends in the stone"
    with scenarios {
  input = """
    G0 X30 Y50 Z5
    G1 Z-2 F150
    G1 X170 F1200
    G0 Z5
    G0 X125 Y130
    G1 Z-1 F150
    G2 X125 Y130 I-25 J0 F1200
    G0 Z5

    """
  output = """
    G0 X30 Y50 Z5
    G1 Z-2 F150
    G1 X31.785 F1200
    G1 X64.815 F200
    G1 X165.0 F1200
    G1 X170.0 F250
    G0 Z5
    G0 X125 Y130
    G1 Z-1 F150
    G2 X125 Y130 I-25 J0 F200
    G0 Z5

    """
  ring = "G0 X120 Y130 Z5\nG1 Z-12.3 F150\nG3 X120 Y130 I-20 J0 F900\n"
  files = [("drill.nc", drill), ("ring.nc", ring)]
  stderr =
    expect_eased("{rib_options} --after drill.nc --after ring.nc", input, output, screen, files)
  expect not stderr.contains("Warning")
}

test "an earlier program adds nothing to the output, the times or the warnings" with scenarios {
  files = [("first.nc", "\u{feff}G0 X2 Y2 Z-3\r\nG91 G1 Z-10 F100\r\nX50")]
  expect result_of("{rib_options} --after first.nc", to_the_edge, screen, files)
    == result_of("", to_the_edge)
}

test "it's warned of if an earlier program doesn't reach the bottom either" with scenarios {
  files = [("first.nc", each("", to_the_edge))]
  result = result_of("{rib_options} --after first.nc", to_the_edge, screen, files)
  expect result.exit_code == 0 and result.stderr.lines().last() == no_cut_through
}

test "a mistake about an earlier program is reported before anything is written" with scenarios {
  rough = "G0 X80 Y40 Z5\nG41 D1\nG1 Z-12.3 F150\n"
  (more, message) = each(
    ("--after rough.nc", "rough.nc, line 2: G41 isn't supported"),
    ("--after rough.nc -o out.nc", "rough.nc, line 2: G41 isn't supported"),
    (
      "--after lost.nc",
      "lost.nc, line 1: it isn't known where this cut starts: give X, Y and Z by G0 first",
    ),
    ("--after x", `"x": no such file or folder`),
    ("--after rough.nc -o ./rough.nc", "--out would overwrite an input"),
    ("-o first.nc", "--out would overwrite an input"),
  )
  with_tool(screen, () => {
    write_file("first.nc", to_the_edge)
    write_file("rough.nc", rough)
    write_file("lost.nc", "G1 X5 F100")
    input = "G0 X30 Y50 Z5\nG1 Z-2 F150\nG0 Z5\n"
    expect run_command("{options} {rib_options} --after first.nc {more}", input)
      == failure(2, message)
    expect read_file("first.nc") == to_the_edge and read_file("rough.nc") == rough
    expect read_file("out.nc") is none
  })
}

test "an earlier program is no use without the rib options" with scenarios {
  files = [("first.nc", to_the_edge)]
  result = result_of("--through-feed 500 --after first.nc", to_the_edge, screen, files)
  expect result.exit_code == 2 and result.stdout == ""
  expect result.stderr.contains("--after needs --rib-feed and --rib-width")
}

test "the slab and an earlier program may have longer numbers" with scenarios {
  input = """
    G0 X30 Y50 Z5
    G1 Z-2 F150
    G1 X170 F1200
    G0 Z5

    """
  output = """
    G0 X30 Y50 Z5
    G1 Z-2 F150
    G1 X31.785 F1200
    G1 X64.815 F200
    G1 X165.0 F1200
    G1 X170.0 F250
    G0 Z5

    """
  expect_eased("--decimals 3 {rib_options} --after drill.nc", input, output, files: [
    ("drill.nc", drill),
  ])
}
