// Sharp turns: first worked examples, and then generated paths.
import random { Rng }
import server/scenarios
import ./controller
import ./easing { eased, feeds_of }
import ./main { expect_eased }
import ./samples { square, usual }
import ./setups
import ./limits { Limits }

test "the feed drops a lead before a corner, and comes back after it" {
  expect eased("G0 X50 Y50 Z-2\nG1 X100 F1000\nY100")[..3]
    == ["G1 X95.0 F1000", "G1 X100.0 F400", "G1 Y95.0 F1000"]
}

// Goes east to 100,100, and then on by these lines. The last slowdown is for lifting out.
fn feeds_turning(lines: Str, chosen: Limits = usual) -> Text {
  feeds_of(eased("G0 X50 Y100 Z-2\nG1 X100 F1000\n{lines}", square, chosen))
}

test "a turn is sharp from the operator's angle on" {
  expect feeds_turning("X130 Y130", Limits { ..usual, turn_angle: 45.0 }) == "1000 400 1000 250"
  expect feeds_turning("X130 Y130", Limits { ..usual, turn_angle: 45.1 }) == "1000 1000 250"
  expect feeds_turning("X50", Limits { ..usual, turn_angle: 180.0 }) == "1000 400 1000 250"
}

test "a corner isn't hidden by a repeated point, a pause or a tiny move" {
  expect feeds_turning("{each("X100", "G4 P1", "G0 Z-2", "X100.000000001")}\nG1 Y150")
    == "1000 400 1000 250"
}

test "a rounded corner is sharp only if it's tight" {
  expect feeds_turning("G3 X101 Y101 J1\nG1 Y150") == "1000 400 1000 250"
  expect feeds_turning("G3 X120 Y120 J20\nG1 Y150") == "1000 1000 250"
}

test "small turns that are close together add up" {
  steps = "X100.47 Y100.17\nX100.85 Y100.49\nX125 Y142"
  expect feeds_turning(steps) == "1000 400 1000 250"
  expect feeds_turning(steps, Limits { ..usual, turn_span: 0.0 }) == "1000 1000 250"
}

test "a rounded corner is slow from a lead before it starts to turn" {
  expect eased("G0 X50 Y100 Z-2\nG1 X100 F1000\nG3 X101 Y101 J1\nG1 Y150")[0] == "G1 X95.0 F1000"
}

test "a turn counts if either end of it is in the stone" {
  (z, first, second) = each(("-0.1", "0.1", "0.1"), ("0.1", "0.1", "-0.1"))
  gentle = Limits { ..usual, edge_feed: 900, plunge_feed: 900 }
  bends = "X100.47 Y100.17 Z{first}\nX100.85 Y100.49 Z{second}\nX125 Y142"
  expect feeds_of(eased("G0 X50 Y100 Z{z}\nG1 X100 F1000\n{bends}", square, gentle)).contains("400")
}

// Turns north at 100,100, and goes on by these lines. Returns them, up to the first at full feed.
fn held_after_corner(lines: Str) -> List<Text> {
  after = copy eased("G0 X50 Y100 Z-2\nG1 X100 F1000\n{lines}")[2..]
  copy after[..(after.find_where(line => line.ends_with("F1000")) else after.size)]
}

test "a corner's feed is held for a junction of 1 degree within the span, and nothing gentler" {
  expect held_after_corner("Y102\nX100.873 Y152") == ["Y102"]
  expect held_after_corner("Y102\nX100.872 Y152") == []
  expect held_after_corner("Y102.001\nX101 Y152") == []
}

test "a junction of under 1 degree can still complete a turn" {
  expect feeds_turning("X100.87 Y100.493\nX144.04 Y125.72") == "1000 400 1000 250"
}

test "a corner's feed isn't held for a bend that leaves the heading near all the recent ones" {
  expect held_after_corner("X100.8 Y100.6\nX140 Y115") == []
}

// A radius of 3.82 mm makes 30 degrees in 2 mm.
test "a corner's feed is held through an arc, if that's tight enough to be a turn itself" {
  expect held_after_corner("G3 X99.866 Y101 R3.81\nG1 X86.4 Y151") == ["G3 X99.866 Y101 R3.81"]
  expect held_after_corner("G3 X99.866 Y101 R3.83\nG1 X86.4 Y151") == []
}

test "a turn that starts in the stone is held for a bend above it" {
  expect eased("G0 X50 Y100 Z-0.5\nG1 X100 F1000\nZ1\nY150")[4..] == ["G1 Z1.0 F400", "Y150 F1000"]
}

test "a corner in the air is left alone" {
  expect eased("G0 X50 Y50 Z2\nG1 X100 F1000\nY100") == ["G1 X100 F1000", "Y100"]
}

test "the corner feed holds for a bend 1 mm after a corner, but not 3 mm after" with scenarios {
  start = "G0 X40 Y40 Z5\nG1 Z-2 F150\n"
  corner = "{start}G1 X100 F1200\nG1 X100.8 Y40.6\n"
  input = "{corner}G1 X130.8 Y80.6\nG0 Z5\n{corner}G1 X102.4 Y41.8\nG1 X132.4 Y81.8\nG0 Z5\n"
  output = """
    {start}G1 X95.0 F1200
    G1 X100.0 F400
    G1 X100.8 Y40.6
    G1 X127.8 Y76.6 F1200
    G1 X130.8 Y80.6 F250
    G0 Z5
    {start}G1 X95.0 F1200
    G1 X100.0 F400
    G1 X100.8 Y40.6 F1200
    G1 X102.4 Y41.8
    G1 X129.4 Y77.8 F1200
    G1 X132.4 Y81.8 F250
    G0 Z5

    """
  expect_eased("", input, output)
}

test "the corner feed holds through a tight arc after a corner, but not a wide one" with scenarios {
  input = """
    G0 X40 Y40 Z5
    G1 Z-2 F150
    G1 X100 F1200
    G3 X99 Y41 I-1 J0
    G1 X60
    G0 Z5
    G0 X40 Y40 Z5
    G1 Z-2 F150
    G1 X100 F1200
    G3 X80 Y60 I-20 J0
    G1 X60
    G0 Z5

    """
  output = """
    G0 X40 Y40 Z5
    G1 Z-2 F150
    G1 X95.0 F1200
    G1 X100.0 F400
    G3 X99 Y41 I-1 J0
    G1 X65.0 F1200
    G1 X60.0 F250
    G0 Z5
    G0 X40 Y40 Z5
    G1 Z-2 F150
    G1 X95.0 F1200
    G1 X100.0 F400
    G3 X80 Y60 I-20 J0 F1200
    G1 X65.0 F1200
    G1 X60.0 F250
    G0 Z5

    """
  expect_eased("", input, output)
}

// The rest draws level paths that are crowded with bends, and works out from their angles which of
// those belong to a sharp turn.

// A move, with its place along the cut. Its heading is in degrees, and changes by `sweep`.
data Stroke { from: F64, length: F64, heading: F64, sweep: F64 }

fn Stroke.end(self) -> F64 { @from + @length }

fn Stroke.heading_at(self, place: F64) -> F64 { @heading + @sweep * (place - @from) / @length }

fn any_angle(edit rng: Rng, sizes: [F64]) -> F64 {
  size = sizes[rng.below(sizes.size)]
  if rng.chance(0.5) { size } else { -size }
}

fn any_strokes(edit rng: Rng, has_arcs: Bool) -> List<Stroke> {
  var strokes: List<Stroke> = [Stroke { from: 0.0, length: 20.0, heading: 0.0, sweep: 0.0 }]
  for i in 0..8 {
    last = strokes[i]
    heading = last.heading + last.sweep + any_angle(edit rng, [0.0, 0.9, 1.1, 16.0, 37.0, 95.0])
    sweep = if has_arcs { any_angle(edit rng, [0.0, 0.0, 5.0, 20.0, 50.0]) } else { 0.0 }
    strokes.push(Stroke { from: last.end(), length: 0.1 + 2.5 * rng.float(), heading, sweep })
  }

  strokes
}

fn program_of(strokes: [Stroke]) -> Text {
  var text = "G0 X0 Y0 Z-2 F1200\nG91\n"
  for stroke in strokes {
    (start, sweep) = (stroke.heading.to_radians(), stroke.sweep.to_radians())
    var chord = stroke.length
    if sweep == 0.0 {
      text += "G1"
    } else {
      radius = stroke.length / sweep
      chord = 2.0 * radius * (sweep / 2.0).sin()
      text += if sweep > 0.0 { "G3" } else { "G2" }
      text += " I{(-radius * start.sin()).to_fixed(9)} J{(radius * start.cos()).to_fixed(9)}"
    }

    middle = start + sweep / 2.0
    text += " X{(chord * middle.cos()).to_fixed(9)} Y{(chord * middle.sin()).to_fixed(9)}\n"
  }

  text
}

// The parts of the cut that the filter puts at the corner feed.
fn slow_parts(strokes: [Stroke], chosen: Limits) -> List<(F64, F64)> {
  wide_slab = "top 0\noutline -200,-200 200,-200 200,200 -200,200"
  output = easing.run(program_of(strokes), wide_slab, chosen).output
  var parts = List<(F64, F64)>(), done = 0.0
  for travel in controller.run(output).travels[1..] {
    if travel.feed == F64(chosen.corner_feed) { parts.push((done, done + travel.length())) }
    done += travel.length()
  }

  parts
}

// The furthest that this heading is from any within the span before this place.
fn turned_by(strokes: [Stroke], place: F64, heading: F64, span: F64) -> F64 {
  var most = 0.0
  for stroke in strokes {
    (from, to) = (max(stroke.from, place - span), min(stroke.end(), place))
    if from > to { continue }
    for at in [from, to] {
      most = max(most, (heading - stroke.heading_at(at)).to_radians().cos().acos().to_degrees())
    }
  }

  most
}

// The places of the bends that leave the heading at least this angle from a recent one.
fn bends_past(angle: F64, strokes: [Stroke], chosen: Limits) -> List<F64> {
  var found = List<F64>()
  for i in 1..strokes.size {
    (last, stroke) = (strokes[i - 1], strokes[i])
    is_kinked = (stroke.heading - last.heading - last.sweep).abs() >= 1.0
    is_tight = stroke.sweep.abs() * chosen.turn_span / stroke.length >= chosen.turn_angle
    for step in 0..=50 {
      place = stroke.from + stroke.length * F64(step) / 50.0
      if (is_tight or (is_kinked and step == 0))
          and turned_by(strokes[..i + 1], place, stroke.heading_at(place), chosen.turn_span)
            >= angle {
        found.push(place)
      }
    }
  }

  found
}

fn any_limits(edit rng: Rng) -> Limits {
  Limits {
    ..setups.small_cutter,
    edge_feed: 2000,
    turn_angle: 10.0 + 80.0 * rng.float(),
    turn_span: 5.0 * rng.float(),
    lead: if rng.chance(0.5) { 0.1 } else { 5.0 },
  }
}

// An arc's headings are looked at every 3 degrees, which each end of a turn may be off by.
test "the tool is slow for the whole lead before each bend of a sharp turn" (seed: Int) {
  var rng = random.new(seed)
  (has_arcs, doubt) = each((false, 0.0), (true, 6.0))
  (strokes, chosen) = (any_strokes(edit rng, has_arcs), any_limits(edit rng))
  parts = slow_parts(strokes, chosen)
  for bend in bends_past(chosen.turn_angle + doubt, strokes, chosen) {
    slowed = parts.sum(((from, to)) => max(min(to, bend) - max(from, bend - chosen.lead), 0.0))
    expect slowed.is_near(chosen.lead, 0.002)
  }
}

// The junctions, however gentle, that take the heading past the turn angle from a recent one.
fn completions(strokes: [Stroke], chosen: Limits) -> List<F64> {
  var found = List<F64>()
  for i in 1..strokes.size {
    (last, stroke) = (strokes[i - 1], strokes[i])
    for early in strokes[..i] {
      before = turned_by([early], stroke.from, last.heading, chosen.turn_span)
      after = turned_by([early], stroke.from, stroke.heading, chosen.turn_span)
      if before < chosen.turn_angle <= after { found.push(stroke.from) }
    }
  }

  found
}

test "among straight moves, the corner feed ends where a turn is completed or bends" (seed: Int) {
  var rng = random.new(seed)
  (strokes, chosen) = (any_strokes(edit rng, has_arcs: false), any_limits(edit rng))
  parts = slow_parts(strokes, chosen)
  bends = bends_past(chosen.turn_angle, strokes, chosen) + completions(strokes, chosen)
  for (_, end) in parts {
    expect parts.any(next => next.0 == end) or bends.any(bend => bend.is_near(end, 0.002))
  }
}
