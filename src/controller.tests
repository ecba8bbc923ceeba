// A plain model of a controller, which tests use to see what a program does. It shares no code with
// the filter.
import math { tau }

pub type Exact = Decimal(9)
pub type Spot = [F64; 3]

pub data Turn { axes: [Int; 2], centre: [F64; 2], sweep: F64 }

// `feed` is in mm per minute, and none for a rapid.
pub data Travel { from: Spot, to: Spot, endpoint: [Exact; 3], feed: F64?, turn: Turn? }

pub fn distance(a: Spot, b: Spot) -> F64 { (a[0] - b[0]).hypot(a[1] - b[1]).hypot(a[2] - b[2]) }

fn polar(spot: Spot, axes: [Int; 2], centre: [F64; 2]) -> (F64, F64) {
  (u, v) = (spot[axes[0]] - centre[0], spot[axes[1]] - centre[1])
  (u.hypot(v), v.atan2(u))
}

pub fn Travel.at(self, fraction: F64) -> Spot {
  if fraction == 0.0 { return @from }
  if fraction == 1.0 { return @to }

  var spot = @from
  for axis in 0..3 { spot[axis] += (@to[axis] - @from[axis]) * fraction }
  turn = @turn else return spot
  (first, angle) = polar(@from, turn.axes, turn.centre)
  radius = first + (polar(@to, turn.axes, turn.centre).0 - first) * fraction
  spot[turn.axes[0]] = turn.centre[0] + radius * (angle + turn.sweep * fraction).cos()
  spot[turn.axes[1]] = turn.centre[1] + radius * (angle + turn.sweep * fraction).sin()
  spot
}

pub fn Travel.length(self) -> F64 { distance(@at(0.49995), @at(0.50005)) * 1e4 }

pub fn Travel.heading(self, fraction: F64) -> Spot {
  (a, b) = (@at(fraction - 1e-4), @at(fraction + 1e-4))
  size = distance(a, b)
  [(b[0] - a[0]) / size, (b[1] - a[1]) / size, (b[2] - a[2]) / size]
}

// A word that switches something or numbers a line, or else a comment, and where the tool is then.
pub data Event { text: Text, place: [Exact; 3] }

pub data Run { travels: List<Travel>, events: List<Event> }

// A comment has to be the last thing on its line.
fn words_and_comment(line: Str) -> (List<Text>, Str) {
  code = line.cut('(').0.cut(';').0
  var words = List<Text>()
  for byte in code.upper_ascii().bytes {
    if byte.is_letter() { words.push("") }
    if byte != ' ' and edit words.last() is some(word) { word.push_char(Char(byte)) }
  }

  (words, line[code.size..])
}

// The most decimal places in any coordinate, centre, radius or feed.
pub fn most_places(program: Str) -> Int {
  words = program.lines().flat_map(line => words_and_comment(line).0)
  words
      .filter(word => "XYZIJKRF".has(word[0]))
      .map(word => word.trim().cut('.').1?.size else 0)
      .max()
    else 0
}

// The tool starts at the origin.
pub fn run(program: Str) -> Run {
  var travels = List<Travel>(), events = List<Event>(), endpoint: [Exact; 3] = [0, 0, 0]
  var scale = 1.0, feed = 0.0, motion = "G0", axes = [0, 1]
  var is_relative = false, has_absolute_centres = false
  for line in program.lines() {
    var values = Map<u8, Exact>()
    (words, comment) = words_and_comment(line)
    for word in words {
      values[word[0]] = Exact.read(word[1..]) else panic("the model can't read a word")
      match word {
        "G0" | "G1" | "G2" | "G3" => motion = word
        "G17" => axes = [0, 1]
        "G18" => axes = [2, 0]
        "G19" => axes = [1, 2]
        "G20" => scale = 25.4
        "G90" | "G91" => is_relative = word == "G91"
        "G90.1" | "G91.1" => has_absolute_centres = word == "G90.1"
        "M5" | "M9" => {}
        else => if word[0] is 'M' | 'N' | 'S' { events.push(Event { text: word, place: endpoint }) }
      }
    }

    if not comment.is_empty() { events.push(Event { text: comment, place: endpoint }) }
    if values.get('F') is some(value) { feed = F64(value) * scale }

    var from = [0.0; 3], to = [0.0; 3]
    for axis, letter in "XYZ".bytes {
      from[axis] = F64(endpoint[axis]) * scale
      if values.get(letter) is some(value) {
        endpoint[axis] = if is_relative { endpoint[axis] + value } else { value }
      }

      to[axis] = F64(endpoint[axis]) * scale
    }

    var travel = Travel { from, to, endpoint, feed: none, turn: none }
    if motion != "G0" { travel.feed = feed }
    if motion is "G2" | "G3" and "XYZIJK".bytes.any(letter => values.has(letter)) {
      origin = if has_absolute_centres { [0.0; 3] } else { from }
      travel.turn = turn_of(travel, axes, values, origin, scale, motion == "G2")
    }

    if travel.turn is not none or from != to { travels.push(travel) }
    for word in words {
      if word is "M5" | "M9" { events.push(Event { text: word, place: endpoint }) }
    }
  }

  Run { travels, events }
}

fn turn_of(
  travel: Travel,
  axes: [Int; 2],
  values: Map<u8, Exact>,
  origin: Spot,
  scale: F64,
  is_clockwise: Bool,
) -> Turn {
  (u, v) = (travel.from[axes[0]], travel.from[axes[1]])
  centre = if values.get('R') is some(signed) {
    (du, dv) = (travel.to[axes[0]] - u, travel.to[axes[1]] - v)
    radius = F64(signed).abs() * scale
    off_chord = min(du.hypot(dv) / 2.0 / radius, 1.0).acos()
    angle = dv.atan2(du) + if is_clockwise == (signed > 0) { -off_chord } else { off_chord }
    [u + radius * angle.cos(), v + radius * angle.sin()]
  } else {
    (i, j) = (values.get("IJK"[axes[0]]) else 0, values.get("IJK"[axes[1]]) else 0)
    [origin[axes[0]] + F64(i) * scale, origin[axes[1]] + F64(j) * scale]
  }

  var sweep = polar(travel.to, axes, centre).1 - polar(travel.from, axes, centre).1
  while is_clockwise and sweep >= 0.0 { sweep -= tau }
  while not is_clockwise and sweep <= 0.0 { sweep += tau }
  Turn { axes, centre, sweep }
}
