// Plunges, and where the tool passes through the slab's top or its bottom.
import ./easing { eased, feeds_of }
import ./limits { Limits }
import ./numbers { Limit }
import ./samples { square, square_with_bottom, usual }

test "a plunge is slow from a lead above the stone" {
  expect eased("G0 X100 Y100 Z20\nG1 Z-3 F1000") == ["G1 Z5.015 F1000", "G1 Z-3.0 F150"]
}

test "inside the stone, a descent is a plunge from the operator's angle on" {
  ramp = "G0 X100 Y100 Z-1\nG1 X110 Z-11 F1000"
  expect eased(ramp, square, Limits { ..usual, plunge_angle: 45.0 }) == ["G1 X110 Z-11 F150"]
  expect eased(ramp, square, Limits { ..usual, plunge_angle: 46.0 })[0].ends_with("F1000")
}

test "a gentle ramp is slow only as it goes through a face" {
  through = square + "bottom -2"
  expect feeds_of(eased("G0 X20 Y100 Z1\nG1 X180 Z-3 F1000", through))
    == "1000 150 1000 250 1000 250"
  expect feeds_of(eased("G0 X20 Y100 Z-3\nG1 X180 Z1 F1000", through)) == "1000 250 1000"
}

// Each arc turns back within its first chord, having passed the face by 0.0006 mm.
test "an arc that only grazes through a face is slow for both crossings" {
  (z, arc, plunge_feed, feed) = each(
    ("0", "G3 X60.475 Z-2.6794 I0.1 K-8", 600, "F250"),
    ("0.0001", "G2 X60.475 Z2.6795 I0.1 K8", 150, "F150"),
    ("-12", "G2 X60.475 Z-9.3206 I0.1 K8", 600, "F250"),
  )
  chosen = Limits { ..usual, plunge_feed: Limit(numbers.Number(plunge_feed)), lead: 0.1 }
  program = "G0 X54.4 Y100 Z{z}\nG18 {arc} F1000"
  expect eased(program, square_with_bottom, chosen)[0].ends_with(feed)
}

test "the top needn't be at zero" {
  raised = "top 20\noutline 0,0 200,0 200,200 0,200"
  expect eased("G0 X100 Y100 Z10\nG1 Z40 F1000", raised)
    == ["G1 Z14.985 F1000", "G1 Z20.015 F250", "G1 Z40.0 F1000"]
}

test "the bottom is a Z of its own, and not a depth below the top" {
  raised = "top 20\nbottom 5\noutline 0,0 200,0 200,200 0,200"
  steep_only = Limits { ..usual, plunge_angle: 90.0 }
  expect eased("G0 X50 Y100 Z17\nG1 X82 Z-7 F1000", raised, steep_only)[..2]
    == ["G1 X61.98 Z8.015 F1000", "G1 X66.02 Z4.985 F250"]
}

test "a cut that ends in the stone slows before the tool is lifted out" {
  lift = each("G0 Z5", "G28", "M6 T2", "M30")
  expect eased("G0 X100 Y100 Z-2\nG1 X150 F1000\n{lift}")
    == ["G1 X145.0 F1000", "G1 X150.0 F250", lift]
}
