# ease-feed

Sandstone chips when a cutter meets a corner, a plunge or the slab's edge at full speed. ease-feed
rewrites a carving machine's program, which is in G-code, so that the cutter slows before those
places. It splits moves and lowers their speed. It keeps the path and every endpoint, and tells you
how much time it added.

This page uses a few of the trade's words:
- The **feed** is how fast the cutter travels. In G-code, `F1200` sets it to 1,200 mm per minute.
- A **cut** is a move at a feed, either straight (G1) or along an arc (G2 or G3).
- A **rapid** is a move at the machine's top speed (G0), such as from one cut to the next.
- A **plunge** is a cut that goes steeply down into the stone.
- The **lead** is how far before a risky place the cutter slows.
- An **edge zone** is the fragile band along the slab's edges, or any area that you mark as fragile.
- A **slot** is what a cut leaves where it goes right through the slab.
- A **rib** is the strip of stone that's left beside a slot, such as a bar of a lattice.

## Running it

Build it with `stet build`, which writes tmp/main. Then run this from the project's folder, to ease
the program examples/jaali.nc:

    tmp/main --slab examples/slab.txt --cutter 6 \
      --corner-feed 400 --plunge-feed 150 --edge-feed 250 \
      examples/jaali.nc -o tmp/eased.nc

These five options are required. The rest can be left out, and `tmp/main --help` lists them all.

| Option | What it gives |
|-|-|
| `--slab` | The [slab file](#the-slab-file), which has the stone's height, outline and marked zones |
| `--cutter` | The diameter of the widest tool |
| `--corner-feed` | The highest feed in a sharp turn |
| `--plunge-feed` | The highest feed in a plunge |
| `--edge-feed` | The highest feed in an edge zone, and where the tool leaves the stone |

Options are in mm and mm per minute, even for a program in inches.

The example begins with a star. Its first side, `G1 X69.212 Y63.786 F1200`, becomes

    G1 X72.7479 Y60.2509 F1200
    G1 X69.212 Y63.786 F400

and the added time goes to standard error:

    Slowed 24 of 24 moves.
      32.5 mm at F120 adds 14.6s
      24.0 mm at F150 adds 7.2s
      69.1 mm at F250 adds 13.1s
      90.0 mm at F400 adds 9.0s
    Cutting time: 32.0s before, 1m 16.0s after
    Added time: 44.0s

With no file and no `-o`, it's a filter from standard input to standard output. If it refuses a line
there, the output just stops, perhaps with the spindle still on. With `-o` and an ordinary
file, you get the whole program or nothing.

It holds back the moves in the last few millimetres (`--lead` plus `--turn-span`), since what comes
next may slow them. Lines that don't move the tool wait behind those, and take about twice their own
size: two million of them, in 23 MB of text, took 44 MB.

It exits with 1 if it refuses a line, 2 for a wrong option, slab file or earlier program, or input
that it can't read, and 3 if it can't write the output. If the reader of its output goes away, it
exits with 141.

## Where it slows

Each slowdown starts `--lead` (5 mm) before the place, and the lowest feed wins. A number in
brackets is that option's default.

| Place | Feed |
|-|-|
| A turn of `--turn-angle` (30°) or more within `--turn-span` (2 mm), whether it's one corner, a tight arc or many tiny moves | `--corner-feed` |
| A descent at `--plunge-angle` (30°) or steeper, or any entry through the top | `--plunge-feed` |
| Any of the cutter within `edge-width` of the outline or a hole, or over a marked zone | `--edge-feed`, or the zone's own if that's lower |
| Rising out through the top, breaking through the bottom, or ending a cut before a rapid | `--edge-feed` |
| Any cut at or below the bottom | `--through-feed`, if it's given |
| Any cut with `--rib-width` or less between the cutter and a finished slot | `--rib-feed`, if they're given |

The corner feed holds until the turn's last bend. A bend is a junction of 1° or more, or any part of
an arc that's tight enough to make the turn angle within the turn span. It belongs to the turn if it
leaves the heading at least the turn angle from some heading within the turn span before it.

The new points in a split move are rounded, and `--tolerance` (0.01 mm) is how far the path may
move.

Rapids are never slowed, but you're warned of any that run sideways or down below the top, either
in an edge zone or to or from a place that the program doesn't give. The first of each kind is
named before it goes out, and the summary counts them all. While the tool's height isn't known, as
at the start, it's taken to be above the stone, and to come straight down from there.

## Protecting the lattice

Wherever a cut is at or below the slab's bottom, it leaves a slot as wide as the cutter. The slot is
finished when a move next ends at or above the top, or the tool's height is lost, as in a tool
change. From then on, `--rib-feed` applies within `--rib-width` (0 to 1000 mm) of it, and a rapid
there gets the warning for an edge zone. So a cut isn't slowed by its own trail, and openings that
are cut with no lift between them don't slow each other. Give `--rib-feed` and `--rib-width`
together, or leave both out.

If other programs have already run on this slab, name each with `--after`, and their slots are
finished from the start. They have to be in the slab's coordinates, and for the same `--cutter`.
If one ran with `--decimals`, name its eased copy, since that's the path that was cut. `--after`
needs the two rib options.

In this example, openings.nc has already cut two openings, and carving.nc carves a groove past them.

    tmp/main --slab examples/slab.txt --cutter 6 \
      --corner-feed 400 --plunge-feed 150 --edge-feed 250 \
      --through-feed 500 --rib-feed 200 --rib-width 8 \
      --after examples/openings.nc examples/carving.nc -o tmp/carved.nc

The groove, `X20 F1200`, slows before it comes within 8 mm of the first opening:

    G1 X91.8194 F1200
    G1 X20.0 F200

`--through-feed` and `--rib-feed` each need a `bottom` in the slab file. If no cut reaches it, in
this program or an earlier one, the summary ends with `Warning: no cut reaches the bottom.`

With a rib feed, every slot is remembered. A million straight moves that all cut through took 3 s
and 170 MB. An arc counts as one of those for every 3°, or more often if it's wide or the tolerance
is fine, and a million quarter circles took 19 s, against 5 s with no rib feed.

## An old controller

`--decimals N` (2 to 5) keeps every X, Y, Z, I, J, K, R and F in the output to N decimal places, in
the program's own units. Comments and other words are left alone, and the slab file and earlier
programs may have longer numbers.

| Number | At three places |
|-|-|
| A new point | `X96.4645` becomes `X96.464`, which is the nearest, but see below |
| One that's padded | `X40.0000` becomes `X40.0`, and `F150.0000` becomes `F150` |
| One that fits, in a line that isn't split | `Z-2.50` stays as it is |
| A feed, yours or a limit | `F150.9999` becomes `F150.999`, so that nothing gets faster |
| A centre or a radius | `I1.2346` becomes `I1.235`, unless the arc would stray, and then it's refused |
| An endpoint with more digits | `X40.1234` is refused, since endpoints are kept exactly |

If a move's new points are too coarse, it isn't split, and runs whole at its slowest feed. For a
slanting move or an arc at the usual tolerance, that's rare with three places in mm or four in
inches, and common with three or fewer in inches. A wider `--tolerance` lets more be split.

A move along one axis stays on its path, so it's split unless a point would shift by over a tenth of
the lead or of a piece. If the nearest point would leave part of a slow place fast, it's rounded to
lengthen the slower piece.

## The slab file

Its numbers are mm, in the program's work coordinates. Corners may run on over several lines, but
not past a whole-line comment. So to comment out a shape, put a `#` on each of its lines.

    top 0                              # Z of the upper face (required)
    bottom -12                         # Z of the lower face, for cuts that go through
    edge-width 8                       # the fragile band along each edge (10 by default)
    outline 0,0 160,0 160,100 0,100    # required
    hole 20,20 30,20 30,30             # an opening that's already there
    zone 60,60 70,60 70,70             # a fragile area
    zone feed 120 104,0 110,0 120,48   # one with its own limit

Give a shape's corners in order around it. It's refused if two of its sides cross, away from the
ends of both, as they do if a rectangle is given row by row. It may repeat a corner, its sides may
touch or run along each other, and it may overlap another shape.

## The G-code that it reads

It reads G0 to G3, with arcs and helixes in any plane, given by centre or by radius. Numbers may be
in mm or inches, and absolute or relative. Comments, dwells, homing, tool changes and spindle or
coolant codes pass through.

It refuses whatever would hide where the tool goes or how fast, such as cutter compensation, canned
cycles, G92, subroutines, variables and rotary axes. NOTES.md has the details.

## Limits

- It refuses a crossed shape, and corners that run on past a comment. Other slips in a shape's
  corners go unnoticed.
- Each `--after` takes one name, and a second name is the program. So `--after a.nc b.nc` sends b.nc
  to the cutter. Write `--after a.nc --after b.nc`.
- A strict controller may reject an arc that `--decimals` has rounded.
- Nothing warns of a rapid through the slab's middle, a program that's cut short or never reaches
  the top, or one earlier program that leaves no slot.
- Finely traced holes and long diagonal zones can take tens of seconds per million moves.

## How sure it is

### Proved
These hold for every program that it accepts, unless it crashes first. They're about the easing
itself, from the words that are read in each line, such as X and its number, to the words that are
written. A slowdown is the one that's planned on the path that you programmed, before any rounding.
The proofs take the slab as it was read, the tool's position as it was tracked, an arc as short
straight chords, and lengths in whole nanometres.

- **Every line is written once, and in order.** Without `--decimals`, a line that isn't a cut keeps
  its bytes. A refused line isn't written, and nor are the lines that were still held back.
- **Shortening a line changes no endpoint, and raises no feed.** With `--decimals`, its words stay
  in order. Only a feed, a centre or a radius can change its value, and by under 0.001 at three
  places, 0.0001 at four, and so on.
- **Every cut ends exactly at its endpoint.** The X, Y and Z words that are written for it take a
  controller there from where it starts, whether they're absolute or relative.
- **No cut gets faster.** Each piece of it runs at the feed that was planned, and no faster than you
  programmed, even if that feed carries over from an earlier line.
- **Every place that's found is slowed.** The planned feed is within its limit from the lead before
  it to its end, in mm or inches, and even across several moves. A lead doesn't reach back over a
  rapid.
- **No edge, and no border of a marked zone, is missed.** A place is found wherever a cut is at or
  below the top, with any of the cutter within `edge-width` of the outline or a hole, or over a
  zone's border.
- **No through cut is missed.** With a through feed, a place is found wherever a cut is at or below
  the bottom.
- **No rib beside a remembered slot is missed.** With a rib feed, a place is found wherever a cut is
  at or below the top, and within the rib width of a finished slot.
- **A cut that's wholly at or below the bottom is remembered as a slot,** if there's a rib feed and
  the cut is in the program that's being eased. The slot is finished once a line leaves the tool at
  or above the top, or at an unknown height, and it stays so.

### Checked on every run
- Each piece of a split move is compared with the original path at nine points or more, with its
  numbers rounded as they'll be written. If one strays, the move runs whole at its slowest feed.
- With `--decimals`, an arc whose centre or radius is rounded is compared in the same way, and is
  refused if it strays.
- With `--decimals`, the places in each line are counted before it goes out. If a number were too
  long, it would stop.
- No slowdown is found for a move that's already been written. If one were, it would stop.

### Only tested
Tests check each of these, and no proof does.

- Every sharp turn is found, up to its last bend. So is every plunge, and every place where the tool
  passes through the top or the bottom.
- A cut is slow while it's wholly inside a marked zone, as after a plunge into the middle of one.
- Once the path is rounded, it's still slow in every zone, at every rib and in every through cut.
- Nothing is slowed without a reason.
- A plunge or a ramp that crosses the bottom leaves its slot, and so do the cuts of an earlier
  program. No slot is finished too soon.
- In a split line, the words other than X, Y, Z, F, G90 and G91 are right. Those include G1 to G3,
  an arc's plane and centre, the spindle speed and M codes.
- A line's words are read and spelled correctly, and shortening leaves its other bytes alone.
- It tells cuts from rapids, and knows where a rapid, homing or a tool change leaves the tool.
- The slab file is read correctly, and lengths are worked out correctly from your program and
  options. An arc stays within 0.005 mm of its chords.
- The command gives the easing your options and every line, and writes out all that comes back.
- It accepts and refuses what it should, and its warnings and times are right.

Along with examples, generated programs are run before and after on a separate model of a
controller, on generated slabs and with generated limits, and measured point by point. Others are
crowded with bends, or pass within microns of a zone's or a rib's border. Scripts run a million
moves, which take about a second, a lattice of 4,900 holes or zones, outlines of 100,000 corners, a
million moves that cut 5,041 openings, a million padded moves with `--decimals`, and two million
lines that wait behind a move. Memory was measured by hand. It hasn't been tried on a real machine.

## Finding your way in the code

Everything here is in src/. main.stet reads the options and the files, and gives each line to
filter.stet, which takes it through these steps:
1. reader.stet works out what the line does, and shortening.stet applies `--decimals` to it.
2. search.stet and turns.stet find the places to slow for, which the code calls hazards, and
   rapids.stet judges a rapid. They get the stone, the slots and the limits from site.stet.
3. schedule.stet decides where a move's feed changes, and legs.stet splits it there. rounding.stet
   says what rounding may do to it.
4. writer.stet writes the revised lines, and report.stet writes the times and the warnings.

The tests of a topic are in the file that's named for it, such as ribs.tests or decimals.tests, and
promises.tests checks the rules in NOTES.md on generated programs. `stet prove --thorough` checks
the proofs, and `stet test --thorough --scripts` runs all the tests.
