// Measures the path as it's written, where a slow place is so near that rounding decides whether
// the tool is in it. Programs that are drawn freely hardly ever come that close.
import math { tau }
import random { Rng }
import ./controller { Spot, Travel, distance }
import ./filter { Filter }
import ./limits { Limits, Ribs }
import ./numbers { Decimals }
import ./setups
import ./slab

const wide_slab = "top 0\nbottom -12\noutline -900,-900 900,-900 900,900 -900,900\n"
const usual = setups.usual.limits

// The cuts of the eased program, each of which is the moves between two rapids.
fn cuts_of(program: Str, slab_text: Str, chosen: Limits) -> List<List<Travel>> {
  var easer = Filter(slab.read(slab_text), chosen), cuts = List<List<Travel>>()
  for line in program.lines() { easer.add_line(line) }
  easer.end_cut()
  travels = controller.run(easer.take_output().utf8_lossy()).travels
  for cut in travels.split_where(travel => travel.feed is none) {
    if not cut.is_empty() { cuts.push(cut) }
  }

  cuts
}

// How far a spot is from a level move, as seen from above.
fn distance_to(move: Travel, spot: Spot) -> F64 {
  (x, y) = (spot[0] - move.from[0], spot[1] - move.from[1])
  fraction = if move.turn is some(turn) {
    (u, v) = (move.from[0] - turn.centre[0], move.from[1] - turn.centre[1])
    (((y + v).atan2(x + u) - v.atan2(u)) / turn.sweep).floor_mod(tau / turn.sweep.abs())
  } else {
    (u, v) = (move.to[0] - move.from[0], move.to[1] - move.from[1])
    (x * u + y * v) / (u * u + v * v)
  }

  level = [spot[0], spot[1], move.from[2]]
  min(distance(level, move.from), distance(level, move.at(fraction.clamp(0.0, 1.0))))
}

// How near a move comes to a slot's centre line. Each round looks closer at the best place so far.
fn gap_between(move: Travel, slot: [Travel]) -> F64 {
  var gap = F64.infinity(), best = 0.5
  for round in 1..=5 {
    middle = best
    for step in -16..=16 {
      fraction = (middle + F64(step) / 2.0 / (16.0).powi(round)).clamp(0.0, 1.0)
      for leg in slot {
        here = distance_to(leg, move.at(fraction))
        if here < gap {
          gap = here
          best = fraction
        }
      }
    }
  }

  gap
}

// A level cut around this X: a slanting line, a circle, or an arc that's given by its radius.
fn any_cut(edit rng: Rng, middle: F64, depth: Int, decimals: Decimals) -> Text {
  (angle, radius) = (tau * rng.float(), 10.0 + 20.0 * rng.float())
  (i, j) = (radius * angle.cos(), radius * angle.sin())
  end = "X{(middle + j).to_fixed(2)} Y{(-i).to_fixed(2)}"

  // These digits come after the last place, and are rounded down or up.
  tail = if rng.chance(0.5) { "16" } else { "84" }
  move = match rng.below(4) {
    0 => "G1 {end}"
    1 => "G2 {end} R-{radius.to_fixed(decimals)}{tail}"
    else => "G2 I{i.to_fixed(decimals)}{tail} J{j.to_fixed(decimals)}{tail}"
  }

  "G0 X{(middle - i).to_fixed(2)} Y{(-j).to_fixed(2)} Z-{depth}\n{move} F1200\nG0 Z5\n"
}

// Sets the rib width to just take in the rib that two cuts leave.
fn check_rib(seed: Int) {
  var rng = random.new(seed)
  decimals = Decimals(2 + rng.below(2))
  program = any_cut(edit rng, 0.0, 12, decimals) + any_cut(edit rng, 70.0, 2, decimals)
  var chosen = Limits {
    ..usual,
    edge_feed: if rng.chance(0.5) { 250 } else { 2000 },
    tolerance: if decimals == 2 { 0.01 } else { 0.002 },
    ribs: Ribs { feed: 200, width: 0.0 },
    decimals,
  }

  first = cuts_of(program, wide_slab, chosen)
  reach = (first[1].map(leg => gap_between(leg, first[0])).min() else panic("it cuts")) + 1e-5
  chosen.ribs = Ribs { feed: 200, width: reach - usual.cutter }
  cuts = cuts_of(program, wide_slab, chosen)
  for leg in cuts[1] {
    if leg.feed != 200.0 { expect gap_between(leg, cuts[0]) > reach }
  }
}

test "a rib that's only just within the rib width, as it's written, is slowed" (seed: Int) {
  check_rib(seed)
}

test "the same four thousand ribs are slowed" {
  set_time_limit(120s)
  for seed in 0..4000 { check_rib(seed) }
}
