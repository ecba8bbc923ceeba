// The band along the slab's edges, and the marked zones.
import server/scenarios
import ./easing { eased, feeds_of }
import ./main { expect_eased }
import ./samples { screen, square }

test "the feed drops a lead before the slab's edge zone, and comes back after it" {
  expect eased("G0 X100 Y100 Z-2\nG1 X300 F1000")
    == ["G1 X181.985 F1000", "G1 X213.015 F250", "G1 X295.0 F1000", "G1 X300.0 F250"]
}

test "a marked zone is slow from when the cutter's side touches it, and never above the edge feed" {
  (own, feed) = each(("", 250), ("feed 90", 90), ("feed 600", 250))
  marked = square + "zone {own} 80,80 120,80 120,120 80,120"
  expect eased("G0 X50 Y100 Z-2\nG1 X150 F1000", marked)[..2]
    == ["G1 X71.985 F1000", "G1 X123.015 F{feed}"]
}

test "every marked zone is slowed, each to its own feed" {
  marked = square
    + "zone feed 90 40,90 50,90 50,110 40,110\n"
    + "zone 90,90 100,90 100,110 90,110\n"
    + "zone feed 60 140,90 150,90 150,110 140,110"
  expect feeds_of(eased("G0 X20 Y100 Z-2\nG1 X180 F1000", marked))
    == "1000 90 1000 250 1000 60 1000 250"
}

test "a move along an edge is slowed if it's within the margin of the band" {
  (y, feed) = each(("13.014", "250"), ("13.016", "1000 250"))
  expect feeds_of(eased("G0 X50 Y{y} Z-2\nG1 X150 F1000")) == feed
}

test "an arc that bulges into the zone is slowed there, though its ends are clear of it" {
  lines = eased("G0 X150 Y60 Z-2\nG3 Y140 J40 F1000")
  expect lines[..3].map(line => line.cut('F').1) == ["1000", "250", "1000"]
}

test "a zone and a hole are each slowed, by the lead and the tolerance that I give" with scenarios {
  shapes = "zone feed 120 60,90 80,90 80,110 60,110\nhole 130,90 140,90 140,110 130,110\n"
  input = """
    G0 X30 Y100 Z5
    G1 Z-2 F150
    G1 X170 F1200
    G0 Z5

    """
  output = """
    G0 X30 Y100 Z5
    G1 Z-2 F150
    G1 X54.895 F1200
    G1 X83.105 F120
    G1 X116.895 F1200
    G1 X151.105 F250
    G1 X168.0 F1200
    G1 X170.0 F250
    G0 Z5

    """
  expect_eased("--lead 2 --tolerance 0.1", input, output, screen + shapes)
}
