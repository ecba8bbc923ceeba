// Checks the rules in NOTES.md on generated programs, by running both the original and the revised
// one on a model controller, and measuring them point by point.
import ./controller { Spot, Travel, distance }
import ./filter { Filter }
import ./limits { Limits }
import ./numbers { Limit }
import ./setups { Setup }
import ./slab
import ./toolpaths

fn degrees_between(a: Spot, b: Spot) -> F64 {
  2.0 * min(distance(a, b) / 2.0, 1.0).asin().to_degrees()
}

// The tool at a moment in a cut: where the revised program has it, and the original's heading.
data Sample { travelled: F64, spot: Spot, heading: Spot, feed: F64 }

// Checks that the legs follow the move and are no faster, and samples them.
fn sample(move: Travel, legs: [Travel], edit cut: List<Sample>, tolerance: F64) {
  start = cut.last()?.travelled else 0.0
  programmed = move.feed else panic("only cuts are sampled")
  total = legs.sum(leg => leg.length())
  var done = 0.0
  for leg in legs {
    feed = leg.feed else panic("a cut became a rapid")
    expect 0.0 < feed <= programmed
    steps = 8 + (leg.length() * 4.0).to_int_clamped(0, 10_000)
    for step in 0..=steps {
      fraction = F64(step) / F64(steps)
      along = (done + leg.length() * fraction) / total
      spot = leg.at(fraction)
      expect distance(spot, move.at(along)) <= tolerance
      cut.push(Sample {
        travelled: start + along * total,
        spot,
        heading: move.heading(along),
        feed,
      })
    }

    done += leg.length()
  }
}

// The tool is at or under the limit at this sample, and has been for the lead, give or take
// rounding. If the hazard lies just past the sample, the lead is measured from the one after it.
fn Setup.expect_slow(self, cut: [Sample], last: Int, limit: Limit, hazard: Int? = none) {
  lead_starts = cut[hazard else last].travelled - @limits.lead + min(@limits.tolerance, 0.01)
  for earlier in reverse cut[..last + 1] {
    if earlier.travelled < lead_starts { return }
    expect earlier.feed <= F64(limit)
  }
}

fn Setup.expect_slow_at_hazards(self, cut: [Sample]) {
  Limits { edge_feed, plunge_feed, corner_feed, .. } = @limits
  for i, now in cut {
    if now.spot[2] > @top { continue }
    for limit in @zone_limits(now.spot) { @expect_slow(cut, i, limit) }

    // An arc's slope is judged by its chords, which are 3 degrees wide.
    if (-now.heading[2]).asin().to_degrees() >= @limits.plunge_angle + 2.0 {
      @expect_slow(cut, i, plunge_feed)
    }

    if i > 0 and cut[i - 1].spot[2] > @top { @expect_slow(cut, i - 1, plunge_feed, hazard: i) }
    next = cut.get(i + 1) else return @expect_slow(cut, i, edge_feed)
    if next.spot[2] > @top or (@bottom is some(bottom) and next.spot[2] < bottom <= now.spot[2]) {
      @expect_slow(cut, i, edge_feed, hazard: i + 1)
    }

    is_junction = next.travelled - now.travelled < 1e-9
    if is_junction and degrees_between(now.heading, next.heading) >= @limits.turn_angle + 0.01 {
      @expect_slow(cut, i, corner_feed)
    }

    @expect_slow_in_curve(cut, i)
  }
}

// Headings along an arc are compared every 3 degrees, so each end of a curve may be off by that.
fn Setup.expect_slow_in_curve(self, cut: [Sample], first: Int) {
  for last in first + 1..cut.size {
    if cut[last].spot[2] > @top { return }
    if cut[last].travelled - cut[first].travelled > @limits.turn_span - 0.01 { return }
    if degrees_between(cut[first].heading, cut[last].heading) >= @limits.turn_angle + 6.0 {
      expect cut[first..last + 1].any(within => within.feed <= F64(@limits.corner_feed))
      return
    }
  }
}

fn cutting_seconds(travels: [Travel]) -> F64 {
  travels.sum(travel => if travel.feed is some(feed) { 60.0 * travel.length() / feed } else { 0.0 })
}

fn reported_seconds(report: Str) -> F64 {
  line = report.lines().filter_map(each_line => each_line.strip_prefix("Added time: "))[0]
  var seconds = 0.0
  for word in line.words() {
    seconds = seconds * 60.0 + (word[..word.size - 1].to_float() else panic("that's a number"))
  }

  seconds
}

fn check(setup: Setup, seed: Int, lines: Int) {
  program = toolpaths.from_seed(seed, lines, setup)
  var easer = Filter(slab.read(setup.slab_text()), setup.limits)
  for line in program.lines() { easer.add_line(line) }
  easer.end_cut()
  original = controller.run(program)
  revised = controller.run(easer.take_output().utf8_lossy())
  expect revised.events == original.events
  (before, after) = (original.travels, revised.travels)

  var next = 0, cut = List<Sample>()
  for move in before {
    last = after[next..].find_where(leg => leg.endpoint == move.endpoint)
      else panic("an endpoint was lost")
    legs = after[next..next + last + 1]
    next += legs.size
    if move.feed is none {
      expect legs == [move]
      setup.expect_slow_at_hazards(cut)
      cut.clear()
    } else {
      sample(move, legs, edit cut, setup.limits.tolerance)
    }
  }

  setup.expect_slow_at_hazards(cut)
  expect next == after.size

  // The report is rounded to a tenth of a second.
  added = cutting_seconds(after) - cutting_seconds(before)
  expect reported_seconds(easer.report.text()).is_near(added, 0.06)
}

test "every rule holds for a generated program" (seed: Int) {
  check(setups.usual, seed, 25)
  check(setups.from_seed(seed), seed, 25)
}

test "every rule holds for the same hundred programs on each run" {
  set_time_limit(120s)
  for seed in 0..100 { check(setups.usual, seed, 40) }
}

test "every rule holds on the same three hundred slabs, each with its own limits" {
  set_time_limit(120s)
  for seed in 100..400 { check(setups.from_seed(seed), seed, 30) }
}

test "a damaged program is refused or rewritten, and never crashes the filter" (
  seed: Int,
  damage: List<(u16, u8)>,
) {
  var bytes = toolpaths.from_seed(seed, 10, setups.usual).into_bytes()
  for (place, pick) in damage {
    replacements = "0123456789.-GXYZIJKRFM( \n"
    at = Int(place) % bytes.size
    bytes[at] = replacements[Int(pick) % replacements.size]
  }

  var easer = Filter(slab.read(setups.usual.slab_text()), setups.usual.limits)
  for line in bytes.split('\n') {
    easer.add_line(line) catch _ { return }
  }

  easer.end_cut()
  expect easer.report.text().contains("Added time")
}
