// The stone on the machine's bed, and the file that describes it. Its numbers are millimetres, in
// the program's work coordinates.
import vectors { vec2 }
import ./crossings { Corner }
import ./numbers { Coordinate, Limit, Number }
import ./shapes { Polygon }
import ./zones { Zone, Zones }

pub data Slab {
  top: F64,
  bottom: F64?,
  edge_width: F64,

  // The outline, and any holes. It doesn't matter which side the stone is on.
  edges: Polygon,
  zones: Zones,
}

pub data Mistake { line_number: Int?, reason: Text }

const default_edge_width = 10.0

// A keyword and its values, which may run on over the next lines.
type Entry { line_number: Int, keyword: Text, values: List<Text> }

fn Entry.mistake(self, reason: Str) -> Mistake { Mistake { line_number: @line_number, reason } }

pub fn read(text: Str) -> Slab {
  var sizes = Map<Text, F64>(), edges = List<Polygon>(), marked = List<Zone>()
  given = entries(text)
  for entry in given {
    match entry.keyword {
      "top" | "bottom" | "edge-width" => {
        if sizes.has(entry.keyword) { fail entry.mistake("{entry.keyword} is given twice") }
        sizes[entry.keyword] = entry.size()
      }
      "outline" | "hole" => edges.push(entry.polygon(entry.values))
      "zone" => marked.push(entry.zone())
      else => fail entry.mistake("expected top, bottom, edge-width, outline, hole or zone")
    }
  }

  // There's no default for the top. If Z was zeroed on the bed, 0 would mean no slowing at all.
  top = sizes.get("top") else fail overall("it needs a top, the Z of the slab's upper face")
  bottom = sizes.get("bottom")
  edge_width = sizes.get("edge-width") else default_edge_width
  if not given.any(entry => entry.keyword == "outline") { fail overall("it needs an outline") }
  if bottom is some(z) and z >= top { fail overall("the bottom has to be below the top") }
  if edge_width < 0.0 { fail overall("the edge-width can't be negative") }
  Slab { top, bottom, edge_width, edges: shapes.joined(edges), zones: Zones(marked) }
}

fn overall(reason: Str) -> Mistake { Mistake { line_number: none, reason } }

fn entries(text: Str) -> List<Entry> {
  var found = List<Entry>(), is_past_comment = false
  for i, line in text.trim_prefix("\u{feff}").lines() {
    words = line.cut('#').0.words().map(word => Text(word))
    if words.is_empty() and line.has('#') { is_past_comment = true }
    first = words.first() else continue
    runs_on = first.has(',')

    // The comment may be the first line of another shape, whose corners these are.
    if runs_on and is_past_comment {
      fail Mistake { line_number: i + 1, reason: "corners can't run on past a whole-line comment" }
    }

    if runs_on and edit found.last() is some(entry) {
      entry.values.append(words)
    } else {
      found.push(Entry { line_number: i + 1, keyword: first, values: words[1..] })
      is_past_comment = false
    }
  }

  found
}

fn Entry.size(self) -> F64 {
  [value] = @values else fail @mistake("{@keyword} takes one number")
  F64(length_in(value) else fail @mistake("`{value}` isn't a number of millimetres"))
}

fn Entry.zone(self) -> Zone {
  ["feed", value, ..] = @values else return Zone { shape: @polygon(@values), feed: none }
  feed = limit_in(value) else fail @mistake("a zone's feed must be from 1 to 1000000")
  Zone { shape: @polygon(@values[2..]), feed }
}

fn Entry.polygon(self, values: [Text]) -> Polygon {
  corners = values.map(value => corner_in(value) else fail @mistake("`{value}` isn't a point, X,Y"))
  if corners.size < 3 { fail @mistake("a shape needs at least three corners") }
  if crossings.find(corners) is some((a, b)) {
    sides = [a, b].map(at => "{values[at]} to {values[(at + 1) % values.size]}")
    fail @mistake("its sides cross: {sides.join(" and ")}")
  }

  Polygon(corners.map(corner => vec2(F64(corner.x), F64(corner.y))))
}

fn corner_in(text: Str) -> Corner? {
  (x, y) = text.cut(',')
  Corner { x: try length_in(x), y: try length_in(try y) }
}

fn length_in(text: Str) -> Coordinate? { Coordinate.of(try Number.read(text)) }

fn limit_in(text: Str) -> Limit? { Limit.of(try Number.read(text)) }
