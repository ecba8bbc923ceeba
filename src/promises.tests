// Checks the rules in NOTES.md on generated programs, by running both the original and the revised
// one on a model controller, and measuring them point by point.
import codec
import math { tau }
import random
import sha256
import ./controller { Spot, Travel, distance }
import ./easing { Eased }
import ./limits { Limits }
import ./numbers { Limit }
import ./setups { Setup }
import ./toolpaths
import ./refusal

fn degrees_between(a: Spot, b: Spot) -> F64 {
  2.0 * min(distance(a, b) / 2.0, 1.0).asin().to_degrees()
}

// The tool at a moment in a cut: where the revised program has it, and the original's heading.
data Sample {
  travelled: F64,
  spot: Spot,
  meant: Spot,  // Where it would be but for --decimals.
  heading: Spot,
  feed: F64,
  is_slowed: Bool,
  spread: F64,  // How far a slowdown may have grown to get here.
  last_place: F64,
  is_along_axis: Bool,
  finished: Int,  // How much of the trail had been finished by then.
}

// A helix this steep may run whole at its slowest feed. The ends of a 0.1 mm piece of it could be
// within 0.02 mm of each other in its plane, and a controller might take that for a full circle.
fn is_steep_helix(move: Travel) -> Bool {
  turn = move.turn else return false
  move.heading(0.5)[3 - turn.axes[0] - turn.axes[1]].abs() > 0.97
}

// How far round an arc goes, or along a line. An arc that widens turns faster at its narrow end, so
// its length doesn't say which way it's heading.
fn progress(travel: Travel) -> F64 { travel.turn?.sweep else travel.length() }

// One in the last place that --decimals allows, in millimetres. It's 0 without that.
fn Setup.last_place(self, program: Str) -> F64 {
  decimals = @limits.decimals else return 0.0
  (0.1).powi(decimals) * if program.starts_with("G20") { 25.4 } else { 1.0 }
}

// Whether rounding could take a path further than it may go. A new point and a centre each move by
// under one last place, and between them they move an arc by under three.
fn Setup.is_coarse(self, last_place: F64) -> Bool {
  3.0 * last_place > min(@limits.tolerance / 2.0, 0.01)
}

// The fraction of the move that's nearest to a spot, given a close guess.
fn nearest_fraction(move: Travel, spot: Spot, guess: F64) -> F64 {
  var fraction = guess
  for _ in 0..4 {
    (here, heading) = (move.at(fraction), move.heading(fraction))
    fraction += [0, 1, 2].sum(axis => (spot[axis] - here[axis]) * heading[axis]) / move.length()
  }

  fraction
}

// Checks that the legs follow the move and are no faster, and samples them.
fn Setup.sample(
  self,
  move: Travel,
  legs: [Travel],
  edit cut: List<Sample>,
  last_place: F64,
  finished: Int,
) {
  is_rounded = last_place > 0.0
  may_be_whole = legs.size == 1 and (is_steep_helix(move) or @is_coarse(last_place))
  is_along_axis =
    move.turn is none and [0, 1, 2].count(axis => move.from[axis] != move.to[axis]) == 1
  start = cut.last()?.travelled else 0.0
  programmed = move.feed else panic("only cuts are sampled")
  total = legs.sum(leg => leg.length())
  whole = legs.sum(leg => progress(leg))

  // A lead is measured along the programmed path, whose length a rounded centre doesn't keep.
  length = if is_rounded { move.length() } else { total }
  var done = 0.0, passed = 0.0, first = 0.0
  for leg in legs {
    feed = leg.feed else panic("a cut became a rapid")
    expect 0.0 < feed <= programmed

    // A rounded centre changes a leg's length, which then doesn't say where the leg ends.
    done += leg.length()
    var last = done / total
    if is_rounded and done < total { last = nearest_fraction(move, leg.to, last) }

    // Samples are at most 0.25 mm and 2 degrees apart.
    degrees = (leg.turn?.sweep else 0.0).abs().to_degrees()
    steps = 8 + max(leg.length() * 4.0, degrees / 2.0).to_int_clamped(0, 10_000)
    for step in 0..=steps {
      fraction = F64(step) / F64(steps)
      along = first + (last - first) * fraction
      spot = leg.at(fraction)
      expect distance(spot, move.at(along)) <= @limits.tolerance
        or (is_rounded
          and distance(spot, move.at(nearest_fraction(move, spot, along))) <= @limits.tolerance)
      cut.push(Sample {
        travelled: start + along * length,
        spot,
        meant: if is_rounded { move.at(along) } else { spot },
        heading: move.heading(
          if is_rounded { along } else { (passed + progress(leg) * fraction) / whole }
        ),
        feed,
        is_slowed: feed < programmed - last_place,
        spread: (if may_be_whole { length + 0.21 } else { 0.21 }) + last_place,
        last_place,
        is_along_axis,
        finished,
      })
    }

    first = last
    passed += progress(leg)
  }
}

// The tool is at or under the limit at this sample, and has been for the lead, give or take
// rounding. If the hazard lies just past the sample, the lead is measured from the one after it.
fn Setup.expect_slow(self, cut: [Sample], last: Int, limit: Limit, hazard: Int? = none) {
  rounding = min(@limits.tolerance, max(0.01, min(cut[last].last_place, @limits.lead / 10.0)))

  // Along one axis, the nearest point may take more than the tolerance off a lead.
  shift = max(rounding, min(cut[last].last_place / 2.0, @limits.lead / 10.0) + 1e-6)
  lead_starts = cut[hazard else last].travelled - @limits.lead
  for earlier in reverse cut[..last + 1] {
    if earlier.travelled < lead_starts + (if earlier.is_along_axis { shift } else { rounding }) {
      return
    }

    expect earlier.feed <= F64(limit)
  }
}

fn Setup.expect_slow_at_hazards(self, cut: [Sample], trail: [Spot]) {
  Limits { edge_feed, plunge_feed, corner_feed, .. } = @limits
  for i, now in cut {
    if now.spot[2] > @top { continue }
    for limit in @zone_limits(now.spot) { @expect_slow(cut, i, limit) }
    if @rib_limit(now.spot, trail[..now.finished]) is some(limit) { @expect_slow(cut, i, limit) }
    if @through_limit(now.spot[2]) is some(limit) { @expect_slow(cut, i, limit) }

    // An arc's slope is judged by its chords, which are 3 degrees wide. A plunge has no margin, so
    // the end of its slowdown may be rounded back into its last place.
    soon = cut[i..].first_where(later => later.travelled >= now.travelled + now.last_place) else now
    if (-max(now.heading[2], soon.heading[2])).asin().to_degrees() >= @limits.plunge_angle + 2.0 {
      @expect_slow(cut, i, plunge_feed)
    }

    if i > 0 and cut[i - 1].spot[2] > @top { @expect_slow(cut, i - 1, plunge_feed, hazard: i) }
    next = cut.get(i + 1) else return @expect_slow(cut, i, edge_feed)
    if next.spot[2] > @top or (@bottom is some(bottom) and next.spot[2] < bottom <= now.spot[2]) {
      @expect_slow(cut, i, edge_feed, hazard: i + 1)
    }

    is_junction = next.travelled - now.travelled < 1e-9
    if is_junction and degrees_between(now.heading, next.heading) >= @limits.turn_angle + 0.01 {
      @expect_slow(cut, i, corner_feed)
    }

    @expect_slow_in_curve(cut, i)
  }
}

// Headings along an arc are compared every 3 degrees, so each end of a curve may be off by that.
fn Setup.expect_slow_in_curve(self, cut: [Sample], first: Int) {
  for last in first + 1..cut.size {
    if cut[last].spot[2] > @top { return }
    if cut[last].travelled - cut[first].travelled > @limits.turn_span - 0.01 { return }
    if degrees_between(cut[first].heading, cut[last].heading) >= @limits.turn_angle + 6.0 {
      expect cut[first..last + 1].any(within => within.feed <= F64(@limits.corner_feed))
      return
    }
  }
}

// A part of the cut that a rule may slow, from a lead before it.
data Reason { from: F64, to: F64, limit: Limit }

// The limits that could apply between two samples. This errs toward finding one, by the filter's
// margin and by the gap between the samples.
fn Setup.limits_between(self, a: Sample, b: Sample, trail: [Spot]) -> List<Limit> {
  margin = @limits.tolerance + 0.012
  (low, high) = (min(a.meant[2], b.meant[2]) - margin, max(a.meant[2], b.meant[2]) + margin)
  if low > @top { return [] }

  slack = margin + b.travelled - a.travelled
  var found = @zone_limits(a.meant, slack)
  if @rib_limit(a.meant, trail[..b.finished], slack) is some(limit) { found.push(limit) }
  if @through_limit(low) is some(limit) { found.push(limit) }
  slope = (-a.heading[2]).clamp(-1.0, 1.0).asin().to_degrees()
  (may_descend, may_rise) = (slope > -5.0, slope < 5.0)
  if slope >= @limits.plunge_angle - 5.0 or (may_descend and @top <= high) {
    found.push(@limits.plunge_feed)
  }

  if (may_rise and @top <= high) or (may_descend and @bottom is some(z) and low <= z <= high) {
    found.push(@limits.edge_feed)
  }

  found
}

// The longest turn ending at this sample that could be sharp.
fn Setup.turn_ending_at(self, cut: [Sample], last: Int) -> Reason? {
  now = cut[last]
  first = cut.partition_point(early => early.travelled < now.travelled - @limits.turn_span - 0.5)
  start = try cut[first..last].first_where(early => {
    min(early.meant[2], now.meant[2]) <= @top + @limits.tolerance + 0.25
      and degrees_between(early.heading, now.heading) >= @limits.turn_angle - 4.0
  })

  Reason { from: start.travelled, to: now.travelled, limit: @limits.corner_feed }
}

fn Setup.reasons_in(self, cut: [Sample], trail: [Spot]) -> List<Reason> {
  var reasons = List<Reason>()
  for i in 1..cut.size {
    for limit in @limits_between(cut[i - 1], cut[i], trail) {
      reasons.push(Reason { from: cut[i - 1].travelled, to: cut[i].travelled, limit })
    }

    if @turn_ending_at(cut, i) is some(turn) { reasons.push(turn) }
  }

  if cut.last() is some(end) and end.spot[2] <= @top + @limits.tolerance + 0.006 {
    reasons.push(Reason { from: end.travelled, to: end.travelled, limit: @limits.edge_feed })
  }

  reasons
}

// Wherever the feed isn't the programmed one, it's the limit of a place that's within the lead. A
// slowdown may grow by 0.2 mm so as to leave no sliver, and in inches a limit is rounded down.
fn Setup.expect_slow_only_for_reasons(self, cut: [Sample], trail: [Spot]) {
  reasons = @reasons_in(cut, trail)
  for now in cut {
    if not now.is_slowed { continue }
    expect reasons.any(reason => {
      reason.from - @limits.lead - now.spread <= now.travelled <= reason.to + now.spread
        and now.feed <= F64(reason.limit) < now.feed + max(0.0255, now.last_place)
    })
  }
}

fn Setup.check_cut(self, cut: [Sample], trail: [Spot]) {
  @expect_slow_at_hazards(cut, trail)
  @expect_slow_only_for_reasons(cut, trail)
}

// Whether a rapid goes sideways or down below the top, in an edge zone or at a rib, or within
// `slack` of one.
fn Setup.is_risky(self, rapid: Travel, trail: [Spot], slack: F64) -> Bool {
  (from, to) = (rapid.from, rapid.to)
  if from[..2] == to[..2] and to[2] > from[2] { return false }
  for step in 0..=500 {
    spot = rapid.at(F64(step) / 500.0)
    if spot[2] >= @top - 1e-6 { continue }
    if not @zone_limits(spot, slack).is_empty() or @rib_limit(spot, trail, slack) is not none {
      return true
    }
  }

  false
}

fn warned_rapids(report: Str) -> Int {
  report.lines()
    .filter_map(line => line.strip_prefix("Warning: "))
    .filter(warning => warning != "no cut reaches the bottom.")
    .sum(warning => { warning.cut(' ').0.to_int() else panic("that's a number") })
}

fn cutting_seconds(travels: [Travel]) -> F64 {
  travels.sum(travel => if travel.feed is some(feed) { 60.0 * travel.length() / feed } else { 0.0 })
}

// Reads the time that follows a label, as in 1m 16.0s.
fn reported_seconds(report: Str, label: Str) -> F64 {
  rest = report.cut_text(label).1 else panic("the report has that label")
  var seconds = 0.0
  for word in rest.words() {
    seconds =
      seconds * 60.0 + (word[..word.size - 1].to_float() else panic("that's a number")).abs()
    if word.ends_with("s") { break }
  }

  if rest.starts_with("-") { -seconds } else { seconds }
}

// The program, up to any arc that's refused for what rounding would do to it.
fn Setup.accepted_part(self, program: Str) -> Text {
  decimals = @limits.decimals else return program
  lines = program.split('\n').list()
  var easer = easing.start(@slab_text(), @limits)
  easing.add_lines(edit easer, lines) catch refusal.Refusal(e) {
    refused = easer.reader.line_number - 1
    expect e.reason.starts_with("with {decimals} decimal places, ")
    expect @is_coarse(@last_place(program)) or lines[refused].upper_ascii().has('R')
    return lines[..refused].map(line => "{line}\n").join("")
  }

  program
}

fn check(setup: Setup, seed: Int, lines: Int) {
  program = setup.accepted_part(toolpaths.from_seed(seed, lines, setup))
  Eased { output, summary } = easing.run(program, setup.slab_text(), setup.limits)
  original = controller.run(program)
  if setup.limits.decimals is some(decimals) { expect controller.most_places(output) <= decimals }
  revised = controller.run(output)
  expect revised.events == original.events
  (before, after) = (original.travels, revised.travels)

  var next = 0, cut = List<Sample>(), trail = List<Spot>(), finished = 0
  var rapids = List<(Travel, Int)>()
  for move in before {
    last = after[next..].find_where(leg => leg.endpoint == move.endpoint)
      else panic("an endpoint was lost")
    legs = after[next..next + last + 1]
    next += legs.size
    if move.feed is none {
      expect legs == [move]
      setup.check_cut(cut, trail)
      cut.clear()
      rapids.push((move, finished))
    } else {
      setup.sample(move, legs, edit cut, setup.last_place(program), finished)
      trail.append(setup.trail_of(move))
    }

    if move.to[2] >= setup.top - 5e-7 { finished = trail.size }
  }

  setup.check_cut(cut, trail)
  expect next == after.size

  // The first move starts from the model's origin, and for the filter from an unknown place.
  if edit rapids.first() is some(first) and first.0.from == [0.0; 3] and setup.top != 0.0 {
    first.0.from = first.0.to
  }

  slack = setup.limits.tolerance + 0.25
  expect rapids.count(((rapid, done)) => setup.is_risky(rapid, trail[..done], 0.0))
    <= warned_rapids(summary)
    <= rapids.count(((rapid, done)) => setup.is_risky(rapid, trail[..done], slack))

  // The report is rounded to a tenth of a second.
  added = cutting_seconds(after) - cutting_seconds(before)
  expect reported_seconds(summary, "Added time: ").is_near(added, 0.06)
  expect reported_seconds(summary, "Cutting time: ").is_near(cutting_seconds(before), 0.06)
  expect reported_seconds(summary, "before, ").is_near(cutting_seconds(after), 0.06)
}

test "every rule holds for a generated program" (seed: Int) {
  check(setups.offcut, seed, 25)
  check(setups.from_seed(seed), seed, 25)
}

test "every rule holds for the same hundred programs on each run" {
  set_time_limit(120s)
  for seed in 0..100 { check(setups.offcut, seed, 40) }
}

test "every rule holds on the same three hundred slabs, each with its own limits" {
  set_time_limit(120s)
  for seed in 100..400 { check(setups.from_seed(seed), seed, 30) }
}

test "every rule holds for a generated program, with the limits for a lattice" (seed: Int) {
  check(setups.from_seed(seed).with_lattice_limits(seed), seed, 15)
}

test "every rule holds on the same two hundred lattices" {
  set_time_limit(120s)
  for seed in 400..600 {
    check(setups.from_seed(seed).with_lattice_limits(seed), seed, 25)
  }
}

test "every rule holds for a generated program, with few decimal places" (seed: Int) {
  check(setups.from_seed(seed).with_decimals(seed), seed, 15)
  check(setups.from_seed(seed).with_lattice_limits(seed).with_decimals(seed), seed, 10)
}

fn setup_with_decimals(seed: Int) -> Setup {
  setup = setups.from_seed(seed).with_decimals(seed)
  if seed % 3 == 0 { setup.with_lattice_limits(seed) } else { setup }
}

test "every rule holds on the same three hundred slabs, with few decimal places" {
  set_time_limit(120s)
  for seed in 600..900 { check(setup_with_decimals(seed), seed, 25) }
}

// An old failure is kept only as its seed, which would draw something else after a change to
// setups.tests or toolpaths.tests. If this digest of its inputs stops matching, write those inputs
// out in a plain test before you make that change.
fn check_old_failure(setup: Setup, seed: Int, lines: Int, digest: Str) {
  inputs = "{setup.limits}\n{setup.slab_text()}{toolpaths.from_seed(seed, lines, setup)}"
  expect codec.hex(sha256.sha256(inputs)[..4]) == digest
  check(setup, seed, lines)
}

test "every rule holds where rounding changes a tiny arc, or the height of a gentle ramp" {
  (seed, digest) = each(
    (1026, "53a289b5"),
    (1164, "81558ca3"),
    (3446, "bb3e1471"),
    (4908, "ef67add5"),
    (6438, "59e50f8b"),
    (8413, "35896b60"),
    (9530, "af29a494"),
    (10077, "87ba32b9"),
    (11044, "8dd3467c"),
    (12501, "a72a6bfe"),
  )
  check_old_failure(setup_with_decimals(seed), seed, 25, digest)
}

test "every rule holds where the nearest new point is just at the top, or within a lead" {
  (seed, digest) = each((21810861915903788, "5e7ed6d9"), (1966116, "3a1e2850"))
  check_old_failure(setups.from_seed(seed).with_decimals(seed), seed, 15, digest)
}

test "every rule holds where a tight arc rises out of the stone for over a turn span" {
  seed = 1982346580
  check_old_failure(setups.from_seed(seed).with_decimals(seed), seed, 15, "c416ead5")
}

test "every rule holds where a tiny arc that widens is split as it levels out" {
  seed = -897633884
  check_old_failure(setups.from_seed(seed).with_lattice_limits(seed), seed, 15, "f1f0488a")
}

test "every rule holds where an arc grazes through a face" {
  check_old_failure(setups.from_seed(-835629740), -835629740, 25, "04449a70")
  for (seed, digest) in [(3859505316353802255, "87353758"), (-106120, "1d42ef68")] {
    check_old_failure(setups.from_seed(seed).with_lattice_limits(seed), seed, 15, digest)
  }
}

// The angle between an arc's ends, as seen from its centre. It's none if they're the same point.
fn opening(travel: Travel) -> F64? {
  turn = try travel.turn
  if turn.axes.all(axis => travel.from[axis] == travel.to[axis]) { return none }
  min(turn.sweep.abs(), tau - turn.sweep.abs())
}

// Grbl takes an arc of under half a millionth of a radian for a full circle.
test "no arc of any size is written that a controller could take round either way" (seed: Int) {
  var rng = random.new(seed)
  radius = (10.0).pow(6.0 * rng.float() - 0.1)
  start = tau * rng.float()
  end = start + min((10.0).pow(11.0 * rng.float() - 9.0) / radius, 1.0)
  (i, j) = (-radius * start.cos(), -radius * start.sin())
  (x, y) = (30.0 + i + (radius + 0.0005) * end.cos(), 30.0 + j + (radius + 0.0005) * end.sin())
  program = "G0 X30 Y30 Z-1 F900\nG{2 + rng.below(2)} X{x.to_fixed(9)} Y{y.to_fixed(9)}"
    + " I{i.to_fixed(9)} J{j.to_fixed(9)}"

  chosen = Limits { ..setups.small_cutter, lead: 0.1 }
  eased = easing.run(program, setups.offcut.slab_text(), chosen) catch _ {
    expect end - start < 2e-6
    return
  }

  revised = controller.run(eased.output)
  expect revised.travels.filter_map(travel => opening(travel)).all(angle => angle > 5e-7)
}

test "a damaged program is refused or rewritten, and never crashes the filter" (
  seed: Int,
  damage: List<(u16, u8)>,
) {
  var bytes = toolpaths.from_seed(seed, 10, setups.offcut).into_bytes()
  for (place, pick) in damage {
    replacements = "0123456789.-GXYZIJKRFM( \n"
    at = Int(place) % bytes.size
    bytes[at] = replacements[Int(pick) % replacements.size]
  }

  chosen = Limits { ..setups.small_cutter, decimals: each(none, 3) }
  var easer = easing.start(setups.offcut.slab_text(), chosen)
  easing.add_lines(edit easer, bytes.utf8_lossy().split('\n').list()) catch _ { return }
  easer.end_cut()
  expect easer.summary().contains("Added time")
}
