# Notes

## Open questions
- **Which controller does the yard use?** The spec names no format, so this reads the G-code that
  Grbl, LinuxCNC and Mach3 share. New points have 4 decimal places in mm, and 5 in inches.
- **Should a rapid through an edge zone, below the top, be refused?** It has no feed to lower, and
  may be in a slot that's already cut. It's kept, with a warning, so rule 4 covers only G1 to G3.
- **Is the tool above the stone whenever its height isn't known?** It's taken to be. So a first line
  of `G0 X100 Y100 Z-2` is judged only by where it ends, and `G53 G0 Z0` and M6 count as lifts.
  The alternative is a warning on most programs' first rapid, and after each tool change.
- **Should a refused line stop the spindle?** As a filter, the output just ends, perhaps with the
  tool turning in the stone. It could add a lift and M5, but those would be moves that nobody wrote.
- **When should M5 or M9 on a cutting line act, if the line is split?** They go on the last piece. A
  controller that acts on them before a line's move, as Grbl and LinuxCNC do, then stops the spindle
  or the water partway along. On the first piece they'd match that, and cut the whole move dry.
- **Does the yard's software write circles that don't quite close?** One that misses its start only
  along its radius is refused, as it can't be told from a speck. Grbl would cut the full circle.
- **Should there be a limit on the lines that wait behind a move?** There's none, so their memory
  grows with their text. A limit would mean refusing the program, or slowing the move just in case.
- **Do openings that the same program cuts count as edges?** They don't, since what's been cut away
  isn't tracked. The operator can mark them as holes or zones.
- **What is a "marked edge zone"?** It's taken to be both the band along the outline and the holes,
  and any area that's marked as a zone, at or below the slab's top.
- **Do the defaults suit this stone?** The lead, the angles, the turn span and the edge width are
  guesses. The feeds and the cutter have no defaults.

## Rules that must always hold
1. The cutter follows my path, within the tolerance that I state.
2. Every endpoint that I programmed is kept exactly, and in order.
3. No cutting move gets faster.
4. The slower feed is already in force when the tool enters a marked edge zone.
5. The tool is already slow when it reaches a sharp turn, plunges or leaves the stone.
6. The time that it says it added is the time that it added.
7. A line that it can't be sure of is refused, and never reaches the cutter.
8. Every other line reaches the cutter once, and in order.
9. I'm warned of any rapid that runs sideways or down in an edge zone, below the top.

## Other rules that a user would notice
- The tool counts as cutting wherever it's at or below the top, even beyond the outline.
- The feed drops in one step, and comes back as soon as the place is passed.
- A lead doesn't reach back over a rapid. A cut that starts closer than that just starts slow.
- Zones and faces are widened by the tolerance plus 0.005 mm.
- Arcs are examined every 3°, so a curve within 6° of the turn angle may not count as sharp, and an
  arc within 2° of the plunge angle may not count as a plunge.
- If rounding ever leaves it in doubt where a move is near a side, all of that move is slowed.
- A helix that's so steep that a piece's ends would be within 0.02 mm in its plane isn't split, and
  runs whole at its slowest feed. So does an arc that's so wide that a piece would turn by under a
  millionth of a radian, which takes a radius of over 100 m.
- A split leaves no piece under 0.1 mm. What would be shorter runs at the slower feed.
- Times are distance over feed. They leave out acceleration, rapids and dwells.
- A line that isn't split keeps its bytes, apart from its F word. A byte-order mark is dropped, and
  the last line gets a line ending.
- In a split line, M0, M1, M2, M5, M9 and M30 go on the last piece. Other words and comments go on
  the first. An arc that was given by its radius is written with its centre.
- Until a program says otherwise, it's in G17, G21, G54, G90 and G91.1. X10 means 10 whole units.
- A cut is refused unless X, Y and Z are known. They're unknown at the start, and after M6 or a new
  work offset. G28, G30 and G53 lose the axes that they move, and G43 and G49 lose Z.
- For the warning about rapids, G43 and G49 leave the tool at the height that it had. G28 and G30 go
  by way of the point on their line, and then home in one straight move. A line counts once.
- An arc is refused if it misses its endpoint by more than the tolerance, or has a P word.
- An arc is a full circle if its ends are the same point in its plane. If they differ, but are
  within a millionth of a radian as seen from its centre, it's refused.
- The units can't change after a position or a feed, nor the work offset after a cut. A cut after M2
  or M30 is refused. So is G54 to G59 with a P word, unless G4 or G64 is there to take it.
- A number with over 9 decimal places is refused, and so is a coordinate or a feed over 1,000,000.
- An unknown G code is refused. An unknown M code passes on a line with no move, and is taken not to
  move the tool.
- `--out` can't be the slab file or the program, even one that comes by `< FILE`. A pipe hides which
  file it's from, so that isn't checked.
