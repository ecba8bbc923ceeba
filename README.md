# ease-feed

Rewrites a carving machine's G-code on its way to the cutter, so that it slows before the places
where sandstone chips. It splits moves and lowers their feed. It keeps the path and every endpoint,
and tells you how much time it added.

## Running it

Build it with `stet build`, which writes tmp/main. Then:

    tmp/main --slab examples/slab.txt --cutter 6 \
      --corner-feed 400 --plunge-feed 150 --edge-feed 250 \
      examples/jaali.nc -o tmp/eased.nc

The star's first side, `G1 X69.212 Y63.786 F1200`, becomes

    G1 X72.7479 Y60.2509 F1200
    G1 X69.212 Y63.786 F400

and the added time goes to standard error:

    Slowed 24 of 24 moves.
      32.5 mm at F120 adds 14.6s
      24.0 mm at F150 adds 7.2s
      69.1 mm at F250 adds 13.1s
      90.0 mm at F400 adds 9.0s
    Cutting time: 32.0s before, 1m 16.0s after
    Added time: 44.0s

With no file and no `-o`, it's a filter from standard input to standard output. If it refuses a line
there, the output just stops, perhaps with the spindle still on. With `-o`, you get the whole
program or nothing.

It holds back the moves in the last few millimetres (`--lead` plus `--turn-span`), since what comes
next may slow them. Lines that don't move the tool wait behind those, and take about twice their own
size: two million of them, in 23 MB of text, took 44 MB.

It exits with 1 if it refuses a line, 2 for a wrong option, a wrong slab file or input that it can't
read, and 3 if it can't write the output.

## Where it slows

Each slowdown starts `--lead` (5 mm) before the place, and the lowest feed wins. Options are in mm
and mm per minute, even for a program in inches.

| Place | Feed |
|-|-|
| A turn of `--turn-angle` (30°) or more within `--turn-span` (2 mm), whether it's one corner, a tight arc or many tiny moves | `--corner-feed` |
| A descent at `--plunge-angle` (30°) or steeper, or any entry through the top | `--plunge-feed` |
| Any of the cutter within `edge-width` of the outline or a hole, or over a marked zone | `--edge-feed`, or the zone's own if that's lower |
| Rising out through the top, breaking through the bottom, or ending a cut before a rapid | `--edge-feed` |

`--cutter` is the diameter of the widest tool, and `--tolerance` (0.01 mm) is how far the path may
move.

Rapids are never changed, but you're warned of any that run sideways or down below the top, either
in an edge zone or to or from a place that the program doesn't give. While the tool's height isn't
known, as at the start, it's taken to be above the stone, and to come straight down from there.

## The slab file

Its numbers are mm, in the program's work coordinates. Corners may run on over several lines.

    top 0                              # Z of the upper face (required)
    bottom -12                         # Z of the lower face, for cuts that go through
    edge-width 8                       # the fragile band along each edge (10 by default)
    outline 0,0 160,0 160,100 0,100    # required
    hole 20,20 30,20 30,30             # an opening that's already there
    zone 60,60 70,60 70,70             # a fragile area
    zone feed 120 104,0 110,0 120,48   # one with its own limit

## The G-code that it reads

G0 to G3, with arcs and helixes in any plane, by centre or by radius; mm or inches; and absolute or
relative numbers. Comments, dwells, homing, tool changes and spindle or coolant codes pass through.
It refuses whatever would hide where the tool goes or how fast, such as cutter compensation, canned
cycles, G92, subroutines, variables and rotary axes. NOTES.md has the details.

## How sure it is

Proved, of the moves that it plans:
- A move's pieces cover it with no gap or overlap, and the last ends exactly at its endpoint.
- No piece is faster than its move was.
- Once a place has been found, no piece from the lead before it to its end is above its limit, even
  across several moves. A limit is never rounded up for a program in inches.

Checked on every run:
- Each piece of a split move is compared with the original path at nine points, with its numbers
  rounded as they'll be written. If one strays, the move runs whole at its slowest feed.
- No slowdown is found for a move that's already been written.

Only tested: reading and writing the G-code, finding the corners, plunges and zones, passing them to
the planner, and the added time. Besides examples, generated programs are run before and after on a
separate model of a controller, and measured point by point. A million moves take about a second.
It hasn't been tried on a real machine.
