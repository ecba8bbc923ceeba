// Draws level paths that are crowded with bends, and works out from their angles which of those
// belong to a sharp turn.
import random { Rng }
import ./controller
import ./easing
import ./setups

// A move, with its place along the cut. Its heading is in degrees, and changes by `sweep`.
data Stroke { from: F64, length: F64, heading: F64, sweep: F64 }

fn Stroke.end(self) -> F64 { @from + @length }

fn Stroke.heading_at(self, place: F64) -> F64 { @heading + @sweep * (place - @from) / @length }

fn any_angle(edit rng: Rng, sizes: [F64]) -> F64 {
  size = sizes[rng.below(sizes.size)]
  if rng.chance(0.5) { size } else { -size }
}

fn any_strokes(edit rng: Rng, has_arcs: Bool) -> List<Stroke> {
  var strokes: List<Stroke> = [Stroke { from: 0.0, length: 20.0, heading: 0.0, sweep: 0.0 }]
  for i in 0..8 {
    last = strokes[i]
    heading = last.heading + last.sweep + any_angle(edit rng, [0.0, 0.9, 1.1, 16.0, 37.0, 95.0])
    sweep = if has_arcs { any_angle(edit rng, [0.0, 0.0, 5.0, 20.0, 50.0]) } else { 0.0 }
    strokes.push(Stroke { from: last.end(), length: 0.1 + 2.5 * rng.float(), heading, sweep })
  }

  strokes
}

fn program_of(strokes: [Stroke]) -> Text {
  var text = "G0 X0 Y0 Z-2 F1200\nG91\n"
  for stroke in strokes {
    (start, sweep) = (stroke.heading.to_radians(), stroke.sweep.to_radians())
    var chord = stroke.length
    if sweep == 0.0 {
      text += "G1"
    } else {
      radius = stroke.length / sweep
      chord = 2.0 * radius * (sweep / 2.0).sin()
      text += if sweep > 0.0 { "G3" } else { "G2" }
      text += " I{(-radius * start.sin()).to_fixed(9)} J{(radius * start.cos()).to_fixed(9)}"
    }

    middle = start + sweep / 2.0
    text += " X{(chord * middle.cos()).to_fixed(9)} Y{(chord * middle.sin()).to_fixed(9)}\n"
  }

  text
}

// The parts of the cut that the filter puts at the corner feed.
fn slow_parts(strokes: [Stroke], chosen: Limits) -> List<(F64, F64)> {
  wide_slab = "top 0\noutline -200,-200 200,-200 200,200 -200,200"
  output = easing.run(program_of(strokes), wide_slab, chosen).output
  var parts = List<(F64, F64)>(), done = 0.0
  for travel in controller.run(output).travels[1..] {
    if travel.feed == F64(chosen.corner_feed) { parts.push((done, done + travel.length())) }
    done += travel.length()
  }

  parts
}

// The furthest that this heading is from any within the span before this place.
fn turned_by(strokes: [Stroke], place: F64, heading: F64, span: F64) -> F64 {
  var most = 0.0
  for stroke in strokes {
    (from, to) = (max(stroke.from, place - span), min(stroke.end(), place))
    if from > to { continue }
    for at in [from, to] {
      most = max(most, (heading - stroke.heading_at(at)).to_radians().cos().acos().to_degrees())
    }
  }

  most
}

// The places of the bends that leave the heading at least this angle from a recent one.
fn bends_past(angle: F64, strokes: [Stroke], chosen: Limits) -> List<F64> {
  var found = List<F64>()
  for i in 1..strokes.size {
    (last, stroke) = (strokes[i - 1], strokes[i])
    is_kinked = (stroke.heading - last.heading - last.sweep).abs() >= 1.0
    is_tight = stroke.sweep.abs() * chosen.turn_span / stroke.length >= chosen.turn_angle
    for step in 0..=50 {
      place = stroke.from + stroke.length * F64(step) / 50.0
      if (is_tight or (is_kinked and step == 0))
          and turned_by(strokes[..i + 1], place, stroke.heading_at(place), chosen.turn_span)
            >= angle {
        found.push(place)
      }
    }
  }

  found
}

fn any_limits(edit rng: Rng) -> Limits {
  Limits {
    ..setups.small_cutter,
    edge_feed: 2000,
    turn_angle: 10.0 + 80.0 * rng.float(),
    turn_span: 5.0 * rng.float(),
    lead: if rng.chance(0.5) { 0.1 } else { 5.0 },
  }
}

// An arc's headings are looked at every 3 degrees, which each end of a turn may be off by.
test "the tool is slow for the whole lead before each bend of a sharp turn" (seed: Int) {
  var rng = random.new(seed)
  (has_arcs, doubt) = each((false, 0.0), (true, 6.0))
  (strokes, chosen) = (any_strokes(edit rng, has_arcs), any_limits(edit rng))
  parts = slow_parts(strokes, chosen)
  for bend in bends_past(chosen.turn_angle + doubt, strokes, chosen) {
    slowed = parts.sum(((from, to)) => max(min(to, bend) - max(from, bend - chosen.lead), 0.0))
    expect slowed.is_near(chosen.lead, 0.002)
  }
}

// The junctions, however gentle, that take the heading past the turn angle from a recent one.
fn completions(strokes: [Stroke], chosen: Limits) -> List<F64> {
  var found = List<F64>()
  for i in 1..strokes.size {
    (last, stroke) = (strokes[i - 1], strokes[i])
    for early in strokes[..i] {
      before = turned_by([early], stroke.from, last.heading, chosen.turn_span)
      after = turned_by([early], stroke.from, stroke.heading, chosen.turn_span)
      if before < chosen.turn_angle <= after { found.push(stroke.from) }
    }
  }

  found
}

test "among straight moves, the corner feed ends where a turn is completed or bends" (seed: Int) {
  var rng = random.new(seed)
  (strokes, chosen) = (any_strokes(edit rng, has_arcs: false), any_limits(edit rng))
  parts = slow_parts(strokes, chosen)
  bends = bends_past(chosen.turn_angle, strokes, chosen) + completions(strokes, chosen)
  for (_, end) in parts {
    expect parts.any(next => next.0 == end) or bends.any(bend => bend.is_near(end, 0.002))
  }
}
