// The slabs and the limits that the worked examples share.
import ./limits { Limits }

// Each slab is 200 mm square, with its top at zero. The band along an edge is 10 mm wide by
// default.
pub const square = "top 0\noutline 0,0 200,0 200,200 0,200\n"
pub const square_with_bottom = square + "bottom -12\n"

// The slab of the owner's examples.
pub const screen = "top 0\nedge-width 8\noutline 0,0 200,0 200,200 0,200\nbottom -12\n"

// With these, the band along the square's edge is 13 mm on each side, and its margin is 0.015 mm.
pub const usual = Limits {
  cutter: 6.0,
  edge_feed: 250,
  plunge_feed: 150,
  plunge_angle: 30.0,
  corner_feed: 400,
  turn_angle: 30.0,
  turn_span: 2.0,
  lead: 5.0,
  tolerance: 0.01,
}

pub const rib_options = "--rib-feed 200 --rib-width 8"

// One cut, from the middle of the slab to its east edge.
pub const to_the_edge = "G0 X100 Y100 Z-2\nG1 X200 F1000\n"

pub const two_places = Limits { ..usual, decimals: 2 }
pub const three_places = Limits { ..usual, decimals: 3 }
