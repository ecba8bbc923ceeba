// Checks the rules in NOTES.md on generated programs, by running both the original and the revised
// one on a model controller, and measuring them point by point.
import ./controller { Spot, Travel, distance }
import ./filter { Filter }
import ./limits { Limits }
import ./slab
import ./toolpaths

type Shape = List<(F64, F64)>

const outline: Shape = [
  (0.0, 0.0),
  (60.0, 0.0),
  (60.0, 35.0),
  (40.0, 40.0),
  (38.0, 60.0),
  (0.0, 60.0),
]

const hole: Shape = [(15.0, 40.0), (20.0, 42.0), (16.0, 46.0)]
const zone: Shape = [(20.0, 10.0), (45.0, 14.0), (30.0, 30.0)]  // Counterclockwise, and convex.
const bottom = -6.0
const edge_width = 2.0

const chosen = Limits {
  cutter: 3.0,
  edge_feed: 250,
  plunge_feed: 150,
  plunge_angle: 30.0,
  corner_feed: 400,
  turn_angle: 30.0,
  turn_span: 2.0,
  lead: 4.0,
  tolerance: 0.01,
}

fn corners(shape: Shape) -> Text { shape.map(((x, y)) => "{x},{y}").join(" ") }

fn slab_text() -> Text {
  "top 0\nbottom {bottom}\nedge-width {edge_width}\noutline {corners(outline)}\n"
    + "hole {corners(hole)}\nzone feed 120 {corners(zone)}"
}

// Returns the distance to the nearest side, and whether the spot is left of them all.
fn measure(shape: Shape, spot: Spot) -> (F64, Bool) {
  var nearest = F64.infinity(), is_inside = true
  for i, (x, y) in shape {
    next = shape[(i + 1) % shape.size]
    (dx, dy, px, py) = (next.0 - x, next.1 - y, spot[0] - x, spot[1] - y)
    along = ((px * dx + py * dy) / (dx * dx + dy * dy)).clamp(0.0, 1.0)
    nearest = min(nearest, (px - dx * along).hypot(py - dy * along))
    if dx * py < dy * px { is_inside = false }
  }

  (nearest, is_inside)
}

fn degrees_between(a: Spot, b: Spot) -> F64 {
  2.0 * min(distance(a, b) / 2.0, 1.0).asin().to_degrees()
}

// The tool at a moment in a cut: where the revised program has it, and the original's heading.
data Sample { travelled: F64, spot: Spot, heading: Spot, feed: F64 }

// Checks that the legs follow the move and are no faster, and samples them.
fn sample(move: Travel, legs: [Travel], edit cut: List<Sample>) {
  start = cut.last()?.travelled else 0.0
  programmed = move.feed else panic("only cuts are sampled")
  total = legs.sum(leg => leg.length())
  var done = 0.0
  for leg in legs {
    feed = leg.feed else panic("a cut became a rapid")
    expect 0.0 < feed <= programmed
    steps = 8 + (leg.length() * 4.0).to_int_clamped(0, 10_000)
    for step in 0..=steps {
      fraction = F64(step) / F64(steps)
      along = (done + leg.length() * fraction) / total
      spot = leg.at(fraction)
      expect distance(spot, move.at(along)) <= chosen.tolerance
      cut.push(Sample {
        travelled: start + along * total,
        spot,
        heading: move.heading(along),
        feed,
      })
    }

    done += leg.length()
  }
}

// The tool is at or under the limit at this sample, and has been for the lead, give or take
// rounding. If the hazard lies just past the sample, the lead is measured from the one after it.
fn expect_slow(cut: [Sample], last: Int, limit: F64, hazard: Int? = none) {
  lead_starts = cut[hazard else last].travelled - chosen.lead + chosen.tolerance
  for earlier in reverse cut[..last + 1] {
    if earlier.travelled < lead_starts { return }
    expect earlier.feed <= limit
  }
}

fn expect_slow_at_hazards(cut: [Sample]) {
  for i, now in cut {
    if now.spot[2] > 0.0 { continue }
    radius = chosen.cutter / 2.0
    (to_zone, is_in_zone) = measure(zone, now.spot)
    if is_in_zone or to_zone <= radius { expect_slow(cut, i, 120.0) }
    if min(measure(outline, now.spot).0, measure(hole, now.spot).0) <= radius + edge_width {
      expect_slow(cut, i, 250.0)
    }

    // An arc's slope is judged by its chords, which are 3 degrees wide.
    if (-now.heading[2]).asin().to_degrees() >= 32.0 { expect_slow(cut, i, 150.0) }
    if i > 0 and cut[i - 1].spot[2] > 0.0 { expect_slow(cut, i - 1, 150.0, hazard: i) }
    next = cut.get(i + 1) else return expect_slow(cut, i, 250.0)
    if next.spot[2] > 0.0 or next.spot[2] < bottom <= now.spot[2] {
      expect_slow(cut, i, 250.0, hazard: i + 1)
    }

    is_junction = next.travelled - now.travelled < 1e-9
    if is_junction and degrees_between(now.heading, next.heading) >= 30.01 {
      expect_slow(cut, i, 400.0)
    }

    expect_slow_in_curve(cut, i)
  }
}

// Headings along an arc are compared every 3 degrees, so each end of a curve may be off by that.
fn expect_slow_in_curve(cut: [Sample], first: Int) {
  for last in first + 1..cut.size {
    if cut[last].spot[2] > 0.0 or cut[last].travelled - cut[first].travelled > 1.99 { return }
    if degrees_between(cut[first].heading, cut[last].heading) >= 36.0 {
      expect cut[first..last + 1].any(within => within.feed <= 400.0)
      return
    }
  }
}

fn cutting_seconds(travels: [Travel]) -> F64 {
  travels.sum(travel => if travel.feed is some(feed) { 60.0 * travel.length() / feed } else { 0.0 })
}

fn reported_seconds(report: Str) -> F64 {
  line = report.lines().filter_map(each_line => each_line.strip_prefix("Added time: "))[0]
  var seconds = 0.0
  for word in line.words() {
    seconds = seconds * 60.0 + (word[..word.size - 1].to_float() else panic("that's a number"))
  }

  seconds
}

fn check(program: Str) {
  var easer = Filter(slab.read(slab_text()), chosen)
  for line in program.lines() { easer.add_line(line) }
  easer.end_cut()
  original = controller.run(program)
  revised = controller.run(easer.take_output().utf8_lossy())
  expect revised.events == original.events
  (before, after) = (original.travels, revised.travels)

  var next = 0, cut = List<Sample>()
  for move in before {
    last = after[next..].find_where(leg => leg.endpoint == move.endpoint)
      else panic("an endpoint was lost")
    legs = after[next..next + last + 1]
    next += legs.size
    if move.feed is none {
      expect legs == [move]
      expect_slow_at_hazards(cut)
      cut.clear()
    } else {
      sample(move, legs, edit cut)
    }
  }

  expect_slow_at_hazards(cut)
  expect next == after.size

  // The report is rounded to a tenth of a second.
  added = cutting_seconds(after) - cutting_seconds(before)
  expect reported_seconds(easer.report.text()).is_near(added, 0.06)
}

test "every rule holds for a generated program" (seed: Int) { check(toolpaths.from_seed(seed, 25)) }

test "every rule holds for the same hundred programs on each run" {
  set_time_limit(120s)
  for seed in 0..100 { check(toolpaths.from_seed(seed, 40)) }
}

test "a damaged program is refused or rewritten, and never crashes the filter" (
  seed: Int,
  damage: List<(u16, u8)>,
) {
  var bytes = toolpaths.from_seed(seed, 10).into_bytes()
  for (place, pick) in damage {
    replacements = "0123456789.-GXYZIJKRFM( \n"
    at = Int(place) % bytes.size
    bytes[at] = replacements[Int(pick) % replacements.size]
  }

  var easer = Filter(slab.read(slab_text()), chosen)
  for line in bytes.split('\n') {
    easer.add_line(line) catch _ { return }
  }

  easer.end_cut()
  expect easer.report.text().contains("Added time")
}
