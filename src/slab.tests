import random
import vectors { vec2 }
import server/scenarios
import ./clearance { Pass }
import ./main { failure, lines_of, result_of }
import ./samples { square }

fn has_edge_at(slab: Slab, x: F64, y: F64) -> Bool {
  spot = clearance.spot(vec2(x, y))
  not slab.edges.parts_near(Pass { from: spot, to: spot, steps: 1 }, 9000, 1000).is_empty()
}

const outline = "outline 0,0 9,0 0,9\n"

fn mistake_in(text: Str) -> Text {
  _ = read(text) catch Mistake(mistake) { return "{mistake.line_number else 0}: {mistake.reason}" }
  "accepted"
}

test "a slab needs only a top and an outline" {
  slab = read("\u{feff}top 20\r\n" + outline)
  expect slab.top == 20.0 and slab.bottom is none and slab.edge_width == 10.0
  expect has_edge_at(slab, 0.0, 5.0) and slab.zones.all.is_empty()
}

test "a slab with everything" {
  slab = read("""
    # Slab 14
    top 0
    bottom -25.5  # measured
    edge-width 4
    outline 0,0 600,0
      600,900

      -0.5,900
    hole 10,10 20,10 20,20
    zone 1,1 2,1 2,2
    zone feed 120
      1,1 2,1 2,2
    """)
  expect slab.bottom == -25.5 and slab.edge_width == 4.0
  expect has_edge_at(slab, 300.0, 900.0) and has_edge_at(slab, 15.0, 15.0)
  expect not has_edge_at(slab, 5.0, 5.0)
  expect slab.zones.all.map(zone => zone.feed) == [none, 120]
}

test "a mistake is reported with its line" {
  (line, reason) = each(
    ("zoen 1,1 2,1 2,2", "expected top, bottom, edge-width, outline, hole or zone"),
    ("top 1", "top is given twice"),
    ("bottom", "bottom takes one number"),
    ("bottom nan", "`nan` isn't a number of millimetres"),
    ("hole 1,1 2,1", "a shape needs at least three corners"),
    ("hole 1,1 2,1 2, 2", "`2,` isn't a point, X,Y"),
    ("zone feed 0 1,1 2,1 2,2", "a zone's feed must be from 1 to 1000000"),
  )
  expect mistake_in("top 0\n{outline}{line}") == "3: {reason}"
}

test "a slab that's incomplete or impossible is refused" {
  expect mistake_in(outline) == "0: it needs a top, the Z of the slab's upper face"
  expect mistake_in("top 0\nhole 0,0 9,0 0,9") == "0: it needs an outline"
  expect mistake_in("top 0\nbottom 20\n" + outline) == "0: the bottom has to be below the top"
  expect mistake_in("top 0\nedge-width -1\n" + outline) == "0: the edge-width can't be negative"
}

type Place = (Int, Int)

// Solves for where the two sides' lines meet, as a fraction of the way along each.
fn meet_between_ends(a: Place, b: Place, c: Place, d: Place) -> Bool {
  whole = F64((b.0 - a.0) * (d.1 - c.1) - (b.1 - a.1) * (d.0 - c.0))
  first = F64((c.0 - a.0) * (d.1 - c.1) - (c.1 - a.1) * (d.0 - c.0))
  second = F64((c.0 - a.0) * (b.1 - a.1) - (c.1 - a.1) * (b.0 - a.0))
  whole != 0.0 and 0.0 < first / whole < 1.0 and 0.0 < second / whole < 1.0
}

// Whether going on from the last corner to this one would cross a side.
fn would_cross(corners: [Place], next: Place) -> Bool {
  any i in 1..corners.size {
    meet_between_ends(corners[i - 1], corners[i], corners[corners.size - 1], next)
  }
}

// A small grid gives many sides that touch or run along each other. Most corners that would make a
// crossing are left out, so that a shape often has just one to be found.
test "a shape is refused just if two of its sides cross, at any scale" (seed: Int) {
  var rng = random.new(seed)
  for _ in 0..100 {
    var corners = List<Place>(), is_crossed = false
    (grid, count) = (2 + rng.below(7), 3 + rng.below(20))
    while corners.size < count {
      next = (rng.below(grid), rng.below(grid))
      if would_cross(corners, next) {
        if rng.chance(0.95) { continue }
        is_crossed = true
      }

      corners.push(next)
    }

    keyword = ["outline", "hole", "zone", "zone feed 90"][rng.below(4)]
    step = Number.units([1, 100_000_000, 249_999_999_999_999][rng.below(3)])
    text = corners.map(((x, y)) => "{step * (x - 4)},{step * (y - 4)}").join(" ")
    answer = mistake_in("top 0\n{outline}{keyword} {text}")
    if is_crossed or would_cross(corners, corners[0]) {
      expect answer.starts_with("3: its sides cross: ")
    } else {
      expect answer == "accepted"
    }
  }
}

table Filler | text: Str              | is_comment: Bool {
  nothing    | ""                     | false
  blank      | "\n \t"                | false
  comment    | "\n# hole 1,1 2,1 2,2" | true
  indented   | "\n\t #"               | true
}

test "a shape on several lines is read whole, or refused at the first corner past a comment" (
  gaps: [(Bool, Filler, Filler); 4],
) {
  keyword = each("outline", "hole", "zone feed 90")
  start = "# Slab 14\ntop 0\n{outline}# the next shape\n{keyword}"
  var text = copy start, has_comment = false, stranded: Int? = none
  for i, line in ["20,20", "30,20", "30,30", "hole 1,1 2,1\n2,2"] {
    (has_remark, first, second) = gaps[i]
    if has_remark { text += " # measured" }
    text += "{first.text}{second.text}\n{line}"
    if first.is_comment or second.is_comment { has_comment = true }
    if has_comment and i < 3 and stranded is none { stranded = text.lines().size }
  }

  if stranded is some(number) {
    expect mistake_in(text) == "{number}: corners can't run on past a whole-line comment"
  } else {
    (slab, plain) = (read(text), read("{start} 20,20 30,20 30,30\nhole 1,1 2,1 2,2"))
    expect slab.edges.sides == plain.edges.sides
    expect slab.zones.all.map(zone => zone.shape.sides)
      == plain.zones.all.map(zone => zone.shape.sides)
  }
}

const out_to_the_west = "G0 X40 Y100 Z5\nG1 Z-2 F150\nG1 X-30 F1200\nG0 Z5\n"

test "a shape whose corners are given row by row sends nothing to the cutter" with scenarios {
  (shapes, line_number, sides) = each(
    ("outline 0,0 200,0 0,200 200,200", 4, "200,0 to 0,200 and 200,200 to 0,0"),
    (
      "outline 0,0 200,0 200,200 0,200\nzone feed 120 60,60 140,60\n60,140 140,140",
      5,
      "140,60 to 60,140 and 140,140 to 60,60",
    ),
  )
  expect result_of("", out_to_the_west, "top 0\nedge-width 8\nbottom -12\n{shapes}\n")
    == failure(2, "slab, line {line_number}: its sides cross: {sides}")
}

test "a shape may repeat a corner, touch itself or overlap another" with scenarios {
  shapes = """
    # the slab
    outline 0,0 200,0 # front

    200,200 200,200 0,200 0,0
    # a frame
    zone 100,20 160,20 160,80 100,80 100,20 120,40 120,60 140,60 140,40 120,40
    hole 150,50 210,50 210,60
    """
  expect lines_of("", out_to_the_west, "top 0\nedge-width 8\nbottom -12\n{shapes}\n")
    == "G1 Z-2 F150, G1 X16.015 F1200, G1 X-11.015 F250, G1 X-25.0 F1200, G1 X-30.0 F250, G0 Z5"
}

test "a hole that's only half commented out sends nothing to the cutter" with scenarios {
  slab_text = "bottom -12\nedge-width 8\n{square}# hole 90,90 110,90\n110,110 90,110\n"
  expect result_of("", out_to_the_west, slab_text)
    == failure(2, "slab, line 6: corners can't run on past a whole-line comment")
}
