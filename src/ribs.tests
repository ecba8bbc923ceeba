// The slots that cuts leave, and --rib-feed beside them. earlier.tests has those of other programs,
// and rounding.tests has ribs that only rounding brings within reach.
import server/scenarios { run_command }
import ./easing { eased }
import ./limits { Limits }
import ./main { expect_eased, result_of, with_tool }
import ./rapids { warning, warnings }
import ./samples { rib_options, screen, square_with_bottom, to_the_edge, usual }
import ./through { with_through_feed }

// With these, the rib feed holds within 14.015 mm of a slot's centre line.
const with_ribs = Limits { ..usual, ribs: limits.Ribs { feed: 90, width: 8.0 } }
const slot = "G0 X50 Y100 Z5\nG1 Z-13 F1000\nX100\n"

fn has_rib_feed(program: Str, chosen: Limits = with_ribs) -> Bool {
  eased(program, square_with_bottom, chosen).any(line => line.ends_with("F90"))
}

test "a slot is finished once the tool stops at or above the top, or is taken to be there" {
  (lines, is_finished) = each(
    ("G0 Z0", true),
    ("G0 Z-0.001", false),
    ("G1 Z0", true),
    ("G1 Z-0.001", false),
    ("G18 G3 X140 I20", false),
    ("M6", true),
    ("G49\nM6", true),
    ("G43 H1", false),
    ("G53 G0 Z0", true),
    ("G53 G0 X0", false),
    ("G28", true),
    ("M0", false),
  )
  expect has_rib_feed("{slot}{lines}\nG0 X100 Y110 Z-2\nG1 X50") == is_finished
}

test "a cut isn't slowed by its own trail, even as it rises out, but its next pass is" {
  expect not has_rib_feed("{slot}Y105\nX50\nY100\nX100 Z5")
  expect has_rib_feed("{slot}Z5\nZ-1")
}

test "a move is at a rib if it's within the margin of the band, and not above the top" {
  (place, is_slowed) = each(
    ("Y114.014 Z-1", true),
    ("Y114.016 Z-1", false),
    ("Y100 Z0.015", true),
    ("Y100 Z0.016", false),
  )
  expect has_rib_feed("{slot}G0 Z5\nG0 {place}\nG1 X50") == is_slowed
}

test "a plunge leaves a round slot, even beyond the outline, and a rapid leaves none" {
  across = "G0 Z5\nG0 X250 Y100 Z-1\nG1 X350 F1000"
  expect eased("G0 X300 Y100 Z5\nG1 Z-13 F100\n{across}", square_with_bottom, with_ribs)[3..5]
    == ["G1 X280.985 F1000", "G1 X314.015 F90"]
  expect not has_rib_feed("G0 X300 Y100 Z5\nG0 Z-13\nG0 X310\n{across}")
}

test "a tab leaves a gap in the slot" {
  tabbed = "G0 X20 Y100 Z-13\nG1 X80 F100\nZ-9\nX120\nZ-13\nX180\nG0 Z5\n"
  expect not has_rib_feed("{tabbed}G0 X100 Y50 Z-1\nG1 Y150 F1000")
  expect has_rib_feed("{tabbed}G0 X94 Y50 Z-1\nG1 Y150 F1000")
}

test "a rapid that runs sideways or down near a finished slot is warned of" {
  program =
    slot + each("G0 Z5\nZ-1", "G0 Z5\nY150\nZ-1\nY50", "M6 G0 X100 Y110 Z-1", "G28 Z5\nG0 Z-1")
  expect warnings(program, with_ribs, square_with_bottom)
    == [warning("in an edge zone", program.lines().size)]
  expect warnings(program, with_through_feed, square_with_bottom) == []
}

test "a rapid isn't warned of in its own trail, above a slot, clear of it or lifting out" {
  lines = each("G0 X60", "G0 X60 Z5", "G0 Z0\nX60", "G0 Z5\nY114.016\nZ-1", "Z5\nZ-1\nG0 Z5")
  expect warnings(slot + lines, with_ribs, square_with_bottom) == []
}

// The chords of both circles lie inside them, so their errors add up across the rib.
test "a rib between two curves is found, even at the finest tolerance" {
  (x, is_slowed) = each(("224", true), ("224.007", false))
  circles = "G0 X10 Y100 Z-13\nG2 I50 F1000\nG0 Z5\nG0 X{x} Z-1\nG2 I-50"
  expect has_rib_feed(circles, Limits { ..with_ribs, tolerance: 0.001 }) == is_slowed
}

test "the rib options go together, and the width is from 0 to 1000" with scenarios {
  (width, exit_code) = each(("-0.1", 2), ("0", 0), ("1000", 0), ("1000.1", 2), ("nan", 2))
  alone = result_of(each("--rib-feed 200", "--rib-width 8"), to_the_edge)
  expect alone.exit_code == 2 and alone.stdout == ""
  expect alone.stderr.contains("--rib-feed and --rib-width go together")
  expect result_of("--rib-feed 200 --rib-width {width}").exit_code == exit_code
}

test "a pass is slowed if the rib beside it is no wider than the rib width" with scenarios {
  input = """
    G0 X40 Y50 Z5
    G1 Z-12 F150
    G1 X100 F1200
    G0 Z5
    G0 X40 Y64
    G1 Z-4 F150
    G1 X100 F1200
    G0 Z5
    G0 X40 Y35.9
    G1 Z-4 F150
    G1 X100 F1200
    G0 Z5

    """
  output = """
    G0 X40 Y50 Z5
    G1 Z-12 F150
    G1 X95.0 F1200
    G1 X100.0 F250
    G0 Z5
    G0 X40 Y64
    G1 Z-4 F150
    G1 X100 F200
    G0 Z5
    G0 X40 Y35.9
    G1 Z-4 F150
    G1 X95.0 F1200
    G1 X100.0 F250
    G0 Z5

    """
  expect_eased(rib_options, input, output)
}

test "a pass is slowed as it crosses a slot, and not a cut that left a skin" with scenarios {
  input = """
    G0 X80 Y40 Z5
    G1 Z-12.3 F150
    G1 Y60 F250
    G0 Z5
    G0 X130 Y40
    G1 Z-11.5 F150
    G1 Y60 F250
    G0 Z5
    G0 X30 Y50
    G1 Z-2 F150
    G1 X170 F1200
    G0 Z5

    """
  output = """
    G0 X80 Y40 Z5
    G1 Z-12.3 F150
    G1 Y60 F250
    G0 Z5
    G0 X130 Y40
    G1 Z-11.5 F150
    G1 Y60 F250
    G0 Z5
    G0 X30 Y50
    G1 Z-2 F150
    G1 X60.985 F1200
    G1 X94.015 F200
    G1 X165.0 F1200
    G1 X170.0 F250
    G0 Z5

    """
  expect_eased(rib_options, input, output)
}

test "the lowest of the feeds for a lattice wins, in inches too" with scenarios {
  input = """
    G20 G90
    G0 X2 Y2 Z0.2
    G91
    G1 Z-0.7 F5
    G1 X2 F40
    G0 Z0.7
    G0 Y0.5
    G1 Z-0.4 F5
    G1 X-1 F6
    G1 X-1 F40
    G0 Z0.4
    G0 Y-1
    G1 Z-0.7 F5
    G1 X2 F40
    G0 Z0.7

    """
  output = """
    G20 G90
    G0 X2 Y2 Z0.2
    G91
    G1 Z-0.7 F5
    G1 X2 F7
    G0 Z0.7
    G0 Y0.5
    G1 Z-0.4 F5
    G1 X-1 F6
    G1 X-1 F9
    G0 Z0.4
    G0 Y-1
    G1 Z-0.7 F5
    G1 X2 F7
    G0 Z0.7

    """
  with_tool(screen, () => {
    more = "--corner-feed 381 --plunge-feed 127 --edge-feed 254 --through-feed 177.8"
    result =
      run_command("--slab slab --cutter 6.35 {more} --rib-feed 228.6 --rib-width 6.35", input)
    expect result.exit_code == 0 and result.stdout == output
  })
}

test "a rapid beside a finished slot gets the warning for an edge zone" with scenarios {
  input = """
    G0 X40 Y50 Z5
    G1 Z-12.3 F150
    G1 X100 F1200
    G1 Y60
    G1 X40
    G1 Z5 F250
    G1 Y70 F150
    G1 Z-3
    G1 X70 F1200
    G0 X90
    G0 Z5

    """
  output = """
    G0 X40 Y50 Z5
    G1 Z-12.3 F150
    G1 X95.0 F1200
    G1 X100.0 F400
    G1 Y55.0 F1200
    G1 Y60.0 F400
    G1 X45.0 F1200
    G1 X40.0 F400
    G1 Z5 F250
    G1 Y70 F150
    G1 Z-3
    G1 X70 F200
    G0 X90
    G0 Z5

    """
  stderr = expect_eased(rib_options, input, output)
  expect stderr.lines()[0]
    == "Warning: line 10 is the first rapid below the top in an edge zone. Rapids aren't slowed."
}
