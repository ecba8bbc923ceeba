# Notes

## Rules that must always hold
1. The cutter follows my path, within the tolerance that I state.
2. Every endpoint that I programmed is kept exactly, and in order.
3. No cutting move gets faster.
4. On the path as it's written, whatever rounding has done, a cut is already at the slower feed
   wherever it's in a marked edge zone, within the rib width of a finished slot if there's a rib
   feed, or at or below the bottom if there's a through feed.
5. The tool is already slow when it reaches a sharp turn, plunges or leaves the stone, and it stays
   slow until a sharp turn is over.
6. The time that it says it added is the time that it added.
7. A line that it can't be sure of is refused, and never reaches the cutter. Every other line
   reaches the cutter once, and in order.
8. I'm warned of any rapid that runs sideways or down below the top, in an edge zone or, with a rib
   feed, within the rib width of a finished slot.
9. With `--decimals`, no coordinate, centre, radius or feed reaches the controller with more places
   than that.
10. A slab file with a crossed shape, or with corners stranded after a comment, sends nothing to the
    cutter.

## Other rules that a user would notice

### Where it slows
- The tool counts as cutting wherever it's at or below the top, even beyond the outline.
- The feed drops in one step, and comes back as soon as the place is passed.
- A cut that starts less than a lead before a place just starts slow.
- Zones, faces and the rib band are widened by the tolerance plus 0.005 mm. So a skin that's no
  thicker than that counts as cut through, for the through feed, the slots and the warning.
- Zones, faces, slots and ribs are found on the path as it was programmed.
- If rounding ever leaves it in doubt where a move is near a side, all of that move is slowed.
- An arc that grazes through the top or the bottom, and turns back, is slowed for that.
- Arcs are examined every 3°, so a curve within 6° of the turn angle may not count as sharp, and an
  arc within 2° of the plunge angle may not count as a plunge. In a tight arc, the corner feed
  may be held for up to 3° past the end of the turn.
- A turn counts if either of its ends is at or below the top. So the corner feed is held for a bend
  above the stone, if that's sharp against a bend in the stone within the turn span.

### Slots and ribs
- Openings that a program cuts don't count as edges. It's the rib feed that protects them.
- A slot can lie beyond the outline, and a plunge leaves a round one. Rapids, tabs and skins leave
  none.
- A move of any kind can finish a slot, but the top isn't widened for that. An arc that only passes
  above the top finishes nothing, and nor do G43 and G49. The point that G28 or G30 goes by counts
  as an end, and `G53 G0 Z0` counts as a lift.
- Where a cut or a slot is an arc, and rounding is coarse for the tolerance, the rib band is widened
  by up to 0.005 mm more.
- An earlier program has its own units and modes. Its slots count even if it ends in the stone, and
  it adds nothing to the output, the times or the warnings.

### Rapids and times
- A first line such as `G0 X100 Y100 Z-2` is judged only by where it ends.
- A rapid at or below the bottom gets no warning of its own.
- For the warning about rapids, G43 and G49 leave the tool at the height that it had. G28 and G30 go
  by way of the point on their line, and then home in one straight move. A line counts once.
- Times are distance over feed. They leave out acceleration, rapids and dwells.
- The added time is that of the path as it's written, so it can be negative if rounding has
  shortened an arc.

### What it writes
- A line that isn't split keeps its bytes, apart from its F word and any number that's too long. A
  byte-order mark is dropped, and the last line gets a line ending.
- New points have 4 decimal places in mm and 5 in inches, or `--decimals` if that's fewer.
- A split leaves no piece under 0.1 mm, before rounding. A shorter one runs at the slower feed.
- In a split line, M0, M1, M2, M5, M9 and M30 go on the last piece, though a controller that acts on
  M5 or M9 before a line's move then stops the spindle or the water partway along. Other words and
  comments go on the first. An arc that was given by its radius is written with its centre.
- A helix that's so steep that a piece's ends would be within 0.02 mm in its plane isn't split, and
  runs whole at its slowest feed. So does an arc that's so wide that a piece would turn by under a
  millionth of a radian, which takes a radius of over 100 m.
- `--out` can't be the slab file, an earlier program or the program, even one that comes by
  `< FILE`. A pipe hides which file it's from, so that isn't checked.

### With `--decimals`
- A number is too long if it's spelled with more places, even if they're zeros. It's then spelled as
  in a split line. An endpoint that would lose any other digit is refused even in a rapid.
- A move whose feed is rounded down is counted as slowed. A line is refused if its feed would become
  zero.
- An arc is refused if its rounded centre or radius would make it stray, or make it one that's
  refused as it's written. That's so even if it would have been split.
- A new point is too coarse if it would make a piece stray, miss its endpoint by over the tolerance,
  or shift by over a tenth of the lead or of the piece's length. Unless the move is along one axis,
  a shift along the path counts as straying.
- A path strays if it moves by over 98% of the tolerance. With a rib feed, a slot and a cut may both
  move, so an arc has half of that, and a straight move at most half of the rib band's widening.
- When a new point on a move along one axis is rounded out of a slow place, the place doesn't
  include its lead or its widening. It does include its border, so a rise stays slow until it's
  above the top. Beside a curved or slanting slot, it includes as much as chords and rounding leave
  in doubt.

### What it reads
- It reads the G-code that Grbl, LinuxCNC and Mach3 share.
- Until a program says otherwise, it's in G17, G21, G54, G90 and G91.1. X10 means 10 whole units.
- A cut is refused unless X, Y and Z are known. They're unknown at the start, and after M6 or a new
  work offset. G28, G30 and G53 lose the axes that they move, and G43 and G49 lose Z.
- An arc is refused if it misses its endpoint by more than the tolerance, or has a P word.
- An arc is a full circle if its ends are the same point in its plane. If they differ, but are
  within a millionth of a radian as seen from its centre, it can't be told from a speck, and it's
  refused. That includes a circle that misses its start only along its radius.
- The units can't change after a position or a feed, nor the work offset after a cut. A cut after M2
  or M30 is refused. So is G54 to G59 with a P word, unless G4 or G64 is there to take it.
- A number with over 9 decimal places is refused, and so is a coordinate or a feed over 1,000,000.
- An unknown G code is refused. An unknown M code passes on a line with no move, and is taken not to
  move the tool.
