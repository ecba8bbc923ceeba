// What rounding does to where a move is split and slowed. The generated tests measure the path as
// it's written, where a slow place is so near that rounding decides whether the tool is in it.
// Programs that are drawn freely hardly ever come that close.
import math { tau }
import random { Rng }
import vectors { vec2, vec3 }
import server/scenarios
import ./controller { Spot, Travel, distance }
import ./easing { eased }
import ./limits { Ribs }
import ./main { expect_eased, lines_of }
import ./samples { screen, square, square_with_bottom, two_places }
import ./setups { small_cutter }

test "a move along one axis is split at two places in inches, but not inside a zone"
    with scenarios {
  (zone, lines) =
    each(("", ""), ("zone 80,40 98.7,40 98.7,60 80,60", "G1 X2.83 F40\nG1 X4.01 F9.84\n"))
  start = "G20\nG0 X1 Y2 Z0.2\nG1 Z-0.1 F5\n"
  output = "{start}{lines}G1 X6.8 F40\nG1 X7.0 F9.84\nG0 Z0.2\n"
  expect_eased("--decimals 2", "{start}G1 X7 F40\nG0 Z0.2\n", output, screen + zone)
}

test "a slanting move runs whole at two places in inches" with scenarios {
  start = "G20\nG0 X1 Y2 Z0.2\nG1 Z-0.1 F5\n"
  output = "{start}G1 X7 Y3 F9.84\nG0 Z0.2\n"
  expect_eased("--decimals 2", "{start}G1 X7 Y3 F40\nG0 Z0.2\n", output)
}

// The nearest point to the end of the slowdown is X8.38, where the cutter is still in the edge
// zone.
test "a new point is rounded away from an edge zone that it would fall back into" {
  expect eased("G20 G0 X4 Y4 Z-0.1\nG1 X12 F40", square + "edge-width 9.9", two_places)
    == ["G1 X7.17 F40", "G1 X8.39 F9.84", "G1 X11.8 F40", "G1 X12.0 F9.84"]
}

test "a move runs whole at its slowest feed if its new points can't be written closely enough" {
  (end, lead) = each(("X12", 1.9), ("X12 Y4.5", 5.0))
  program = "G20 G0 X4 Y4 Z-0.1\nG1 {end} F40"
  expect eased(program, square + "edge-width 9.9", Limits { ..two_places, lead })
    == ["G1 {end} F9.84"]
}

test "a rise is slow until it's above the top, however its new point is rounded" {
  (top, z) = each(("0", "0.01"), ("0.1", "0.01"), ("-0.001", "0.0"))
  raised = square.replace("top 0", "top {top}")
  expect eased("G20 G0 X4 Y4 Z-0.15\nG1 Z1 F40", raised, two_places)
    == ["G1 Z{z} F9.84", "G1 Z1.0 F40"]
}

test "where one slowdown gives way to a milder one, rounding lengthens the slower" {
  marked = square + "zone 60,40 150,40 150,60 60,60\nzone feed 127 80,40 98.7,40 98.7,60 80,60"
  expect eased("G20 G0 X1 Y2 Z-0.1\nG1 X7 F40", marked, two_places)[1..4]
    == ["G1 X2.83 F9.84", "G1 X4.01 F5", "G1 X6.03 F9.84"]
}

// The band ends 0.0005 mm past X5.5, but that around the circle's chords ends before it.
test "a new point isn't rounded back into the band beside a curved slot" {
  chosen = Limits { ..two_places, ribs: Ribs { feed: 127, width: 6.7005 } }
  program = "G20 G0 X3 Y4 Z-0.5\nG2 I1 F4\nG0 Z1\nG0 X5 Z-0.1\nG1 X7 F40"
  expect eased(program, square_with_bottom, chosen)[3] == "G1 X5.51 F5"
}

const two_circles = """
  G0 X40 Y100 Z5
  G1 Z-12 F150
  G2 I15.3276
  G0 Z5
  G0 X115.32
  G1 Z-2
  G2 I-15.3276 F1200
  G0 Z5
  """

test "a rib is slowed if it's only within the rib width once its arcs are rounded" with scenarios {
  expect lines_of("--decimals 2 --rib-feed 250 --rib-width 8.003 --lead 50", two_circles)
    == "G1 Z-12 F150, G2 I15.33, G0 Z5, G0 X115.32, G1 Z-2, G2 I-15.33 F250, G0 Z5"
  expect lines_of("--decimals 2 --rib-feed 200 --rib-width 8.003", two_circles).contains("F200")
}

const east = vec3(10.0, 0.0, 0.0)
const north = vec3(0.0, 10.0, 0.0)

// Whether this may be written for the part of a half circle that goes from east to north.
fn follows_first_quarter(written: Path, chosen: Limits) -> Bool {
  programmed = paths.arc(east, -east, :xy, vec2(0.0, 0.0), is_clockwise: false)
  leg = Comparison { written, programmed, first: 0.0, last: 0.5 }
  Rounding { effect: :strays }.allows(leg, chosen)
}

test "a leg that strays, or goes the wrong way round, doesn't follow its path" {
  (centre, off_centre) = (vec2(0.0, 0.0), vec2(0.02, 0.02))
  expect follows_first_quarter(paths.arc(east, north, :xy, centre, false), small_cutter)
  expect not follows_first_quarter(paths.arc(east, north, :xy, centre, true), small_cutter)
  expect not follows_first_quarter(paths.arc(east, north, :xy, off_centre, false), small_cutter)
  expect not follows_first_quarter(Path { from: east, to: north }, small_cutter)
}

// These centres move the middle of the leg by 0.0083 mm and by 0.0104 mm.
test "a rounded arc follows its path until it strays by the tolerance" {
  (shift, is_close) = each((0.02, true), (0.025, false))
  leg = paths.arc(east, north, :xy, vec2(shift, shift), is_clockwise: false)
  expect follows_first_quarter(leg, Limits { ..small_cutter, decimals: 2 }) == is_close
}

const wide_slab = "top 0\nbottom -12\noutline -900,-900 900,-900 900,900 -900,900\n"

// The cuts of the eased program, each of which is the moves between two rapids.
fn cuts_of(program: Str, slab_text: Str, chosen: Limits) -> List<List<Travel>> {
  var cuts = List<List<Travel>>()
  travels = controller.run(easing.run(program, slab_text, chosen).output).travels
  for cut in travels.split_where(travel => travel.feed is none) {
    if not cut.is_empty() { cuts.push(cut) }
  }

  cuts
}

// How far a spot is from a level move, as seen from above.
fn distance_to(move: Travel, spot: Spot) -> F64 {
  (x, y) = (spot[0] - move.from[0], spot[1] - move.from[1])
  fraction = if move.turn is some(turn) {
    (u, v) = (move.from[0] - turn.centre[0], move.from[1] - turn.centre[1])
    (((y + v).atan2(x + u) - v.atan2(u)) / turn.sweep).floor_mod(tau / turn.sweep.abs())
  } else {
    (u, v) = (move.to[0] - move.from[0], move.to[1] - move.from[1])
    (x * u + y * v) / (u * u + v * v)
  }

  level = [spot[0], spot[1], move.from[2]]
  min(distance(level, move.from), distance(level, move.at(fraction.clamp(0.0, 1.0))))
}

// How near a move comes to a slot's centre line. Each round looks closer at the best place so far.
fn gap_between(move: Travel, slot: [Travel]) -> F64 {
  var gap = F64.infinity(), best = 0.5
  for round in 1..=5 {
    middle = best
    for step in -16..=16 {
      fraction = (middle + F64(step) / 2.0 / (16.0).powi(round)).clamp(0.0, 1.0)
      for leg in slot {
        here = distance_to(leg, move.at(fraction))
        if here < gap {
          gap = here
          best = fraction
        }
      }
    }
  }

  gap
}

// A level cut around this X: a slanting line, a circle, or an arc that's given by its radius.
fn any_cut(edit rng: Rng, middle: F64, depth: Int, decimals: Decimals) -> Text {
  (angle, radius) = (tau * rng.float(), 10.0 + 20.0 * rng.float())
  (i, j) = (radius * angle.cos(), radius * angle.sin())
  end = "X{(middle + j).to_fixed(2)} Y{(-i).to_fixed(2)}"

  // These digits come after the last place, and are rounded down or up.
  tail = if rng.chance(0.5) { "16" } else { "84" }
  move = match rng.below(4) {
    0 => "G1 {end}"
    1 => "G2 {end} R-{radius.to_fixed(decimals)}{tail}"
    else => "G2 I{i.to_fixed(decimals)}{tail} J{j.to_fixed(decimals)}{tail}"
  }

  "G0 X{(middle - i).to_fixed(2)} Y{(-j).to_fixed(2)} Z-{depth}\n{move} F1200\nG0 Z5\n"
}

// Sets the rib width to just take in the rib that two cuts leave.
fn check_rib(seed: Int) {
  var rng = random.new(seed)
  decimals = Decimals(2 + rng.below(2))
  program = any_cut(edit rng, 0.0, 12, decimals) + any_cut(edit rng, 70.0, 2, decimals)
  var chosen = Limits {
    ..small_cutter,
    edge_feed: if rng.chance(0.5) { 250 } else { 2000 },
    tolerance: if decimals == 2 { 0.01 } else { 0.002 },
    ribs: Ribs { feed: 200, width: 0.0 },
    decimals,
  }

  first = cuts_of(program, wide_slab, chosen)
  reach = (first[1].map(leg => gap_between(leg, first[0])).min() else panic("it cuts")) + 1e-5
  chosen.ribs = Ribs { feed: 200, width: reach - small_cutter.cutter }
  cuts = cuts_of(program, wide_slab, chosen)
  for leg in cuts[1] {
    if leg.feed != 200.0 { expect gap_between(leg, cuts[0]) > reach }
  }
}

test "a rib that's only just within the rib width, as it's written, is slowed" (seed: Int) {
  check_rib(seed)
}

test "the same four thousand ribs are slowed" {
  set_time_limit(120s)
  for seed in 0..4000 { check_rib(seed) }
}

// A move of six inches along one axis, with one place on it that has a limit of 200. The place ends
// at `end`, and is from `from` to `to` once it's widened. Those are millimetres along the move.
data Trip { program: Text, slab_text: Text, chosen: Limits, from: F64, to: F64, end: F64 }

// The place often ends just at a point that can be written, or a few microns from one.
fn any_trip(edit rng: Rng, take chosen: Limits, spacing: F64) -> Trip {
  past = [0.0, 0.0001, 0.04 * rng.float() - 0.02, spacing * rng.float()][rng.below(4)]
  end = 76.2 + (past * 1e4).round() / 1e4
  margin = chosen.tolerance + 0.005
  (along, across, sign) =
    [("X", "Y", 1), ("X", "Y", -1), ("Y", "X", 1), ("Y", "X", -1)][rng.below(4)]
  level = "G20 G0 X0 Y0 Z-0.1\nG{90 + rng.below(2)} G1 {along}{6 * sign} F40"
  match rng.below(3) {
    0 => {
      corners = [(30.0, -9), (end - 1.5, -9), (end - 1.5, 9), (30.0, 9)].map(((ahead, aside)) => {
        place = (ahead * F64(sign)).to_fixed(6)
        if along == "X" { "{place},{aside}" } else { "{aside},{place}" }
      })

      slab_text = "{wide_slab}zone feed 200 {corners.join(" ")}"
      Trip { program: level, slab_text, chosen, from: 28.5 - margin, to: end + margin, end }
    }
    1 => {
      // A hole that's off to one side is passed at a slant, which stretches the widening.
      aside = rng.below(3)
      reach = F64(nanometres((end - 50.8).hypot(25.4 * F64(aside)))) / 1e6
      half = ((reach + margin).powi(2) - (25.4 * F64(aside)).powi(2)).sqrt()
      chosen.ribs = Ribs { feed: 200, width: reach - chosen.cutter }
      program = "G20 G0 {along}{2 * sign} {across}{aside} Z1\nG1 Z-1 F1\nG0 Z1\n{level}"
      Trip { program, slab_text: wide_slab, chosen, from: 50.8 - half, to: 50.8 + half, end }
    }
    else => {
      chosen.through_feed = 200
      slab_text = wide_slab.replace("-12", (end - 177.8).to_fixed(6))
      program = "G20 G0 X0 Y0 Z-7\nG1 Z-1 F40"
      Trip { program, slab_text, chosen, from: 0.0, to: end + margin, end }
    }
  }
}

fn nearest_multiple(place: Int, spacing: F64) -> Int {
  step = nanometres(spacing)
  step * (place.mul_div(1, step, :half_even) else panic("that's a small number"))
}

test "a move along one axis is split at the nearest points that keep a slow place slow" (
  seed: Int,
) {
  var rng = random.new(seed)
  (decimals, spacing) = each((2, 0.254), (3, 0.0254))
  for _ in 0..20 {
    lead = 0.1 + (5000.0 * rng.float().powi(2)).round() / 1000.0
    tolerance = [0.001, 0.01, 0.3][rng.below(3)]
    chosen = Limits { ..small_cutter, edge_feed: 2000, lead, tolerance, decimals }
    trip = any_trip(edit rng, chosen, spacing)

    (start, to) = (max(nanometres(trip.from) - nanometres(lead), 0), nanometres(trip.to))
    (first, nearest) = (nearest_multiple(start, spacing), nearest_multiple(to, spacing))
    last = if nearest <= nanometres(trip.end) { nearest + nanometres(spacing) } else { nearest }
    var expected: List<Int> = if start > 0 { [first, last] } else { [last] }
    if 10 * max((first - start).abs(), (last - to).abs()) > nanometres(lead) { expected = [] }

    cuts = cuts_of(trip.program, trip.slab_text, trip.chosen)
    legs = cuts[cuts.size - 1]
    expect legs[1..].map(leg => nanometres(distance(legs[0].from, leg.from))) == expected
    expect legs[max(legs.size - 2, 0)].feed is some(feed) and feed <= 200.0
  }
}
