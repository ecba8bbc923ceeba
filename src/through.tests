// Cuts at or below the bottom: --through-feed, and the warning if there are none.
import server/scenarios
import ./easing { eased, feeds_of }
import ./limits { Limits }
import ./main { expect_eased, failure, result_of }
import ./samples { rib_options, square, square_with_bottom, usual }

pub const with_through_feed = Limits { ..usual, through_feed: 500 }

test "a move is a through cut if it's within the margin of the bottom, even beyond the outline" {
  (z, feed) = each(("-13", "500 250"), ("-11.985", "500 250"), ("-11.984", "1000 250"))
  program = "G0 X50 Y{each(100, 300)} Z{z}\nG1 X150 F1000"
  expect feeds_of(eased(program, square_with_bottom, with_through_feed)) == feed
}

test "a ramp is at the through feed from a lead before the bottom, until it's back above it" {
  slow = Limits { ..usual, through_feed: 200 }
  expect eased("G0 X50 Y100 Z-3\nG1 X98 Z-17 F1000", square_with_bottom, slow)
    == ["G1 X76.0057 Z-10.585 F1000", "G1 X98.0 Z-17.0 F200"]
  expect eased("G0 X50 Y100 Z-17\nG1 X98 Z-3 F1000", square_with_bottom, slow)[0]
    == "G1 X67.1943 Z-11.985 F200"
}

test "an arc that dips through the bottom is slowed there, though its ends are above it" {
  dip = "G0 X50 Y100 Z-2\nG18 G2 X150 R100 F1000"
  expect feeds_of(eased(dip, square_with_bottom, with_through_feed)) == "1000 250 500 1000 250"
}

test "the through feed holds on each side of a tab, and not over it" with scenarios {
  input = """
    G0 X40 Y50 Z5
    G1 Z-12.3 F150
    G1 X100 F1200
    G1 Z-9
    G1 X130
    G1 Z-12.3
    G1 X145 F300
    G1 X170 F1200
    G0 Z5

    """
  output = """
    G0 X40 Y50 Z5
    G1 Z-12.3 F150
    G1 X95.0 F500
    G1 X100.0 F400
    G1 Z-9
    G1 X125.0 F1200
    G1 X130.0 F150
    G1 Z-12.3
    G1 X145 F300
    G1 X165.0 F500
    G1 X170.0 F250
    G0 Z5

    """
  stderr = expect_eased("--through-feed 500", input, output)
  expect stderr.contains("  75.0 mm at F500 adds 5.3s\n")
}

test "a feed for the lattice has the range of the others, and needs a bottom" with scenarios {
  option = each("--through-feed", "--rib-width 8 --rib-feed")
  (feed, exit_code) = each(("0.9", 2), ("1", 0), ("1000000", 0), ("1000001", 2))
  expect result_of("{option} 500 in.nc", slab_text: square)
    == failure(2, "slab: it needs a bottom, for --through-feed or --rib-feed")
  expect result_of("{option} {feed} in.nc").exit_code == exit_code
}

pub const no_cut_through = "Warning: no cut reaches the bottom."

test "the summary ends with a warning if no cut reaches the bottom" with scenarios {
  option = each("--through-feed 500", rib_options)
  (lines, is_warned) = each(
    ("", true),
    ("G1 Z-11.984", true),
    ("G1 Z-11.985", false),
    ("G0 X2 Z-13\nG0 Z5", true),
    ("G18 G2 X90 I20\nG0 Z5", false),
    ("G18 G3 X90 I20\nG0 Z5", true),
  )
  input = "G0 X50 Y50 Z5 F100\n{lines}"
  result = result_of(option, input)
  expect result.exit_code == 0 and result.stderr.ends_with("\n{no_cut_through}\n") == is_warned
  expect not result_of("", input).stderr.contains(no_cut_through)
}

test "cuts that leave a skin get neither feed, and a warning" with scenarios {
  input = """
    G0 X40 Y50 Z5
    G1 Z-11.5 F150
    G1 X100 F1200
    G0 Z5
    G0 X40 Y60
    G1 Z-11.5 F150
    G1 X100 F1200
    G0 Z5

    """
  output = """
    G0 X40 Y50 Z5
    G1 Z-11.5 F150
    G1 X95.0 F1200
    G1 X100.0 F250
    G0 Z5
    G0 X40 Y60
    G1 Z-11.5 F150
    G1 X95.0 F1200
    G1 X100.0 F250
    G0 Z5

    """
  stderr = expect_eased("{rib_options} --through-feed 500", input, output)
  expect stderr.lines().last() == no_cut_through
}
