# Notes

## Open questions
- **Should a slanting move or an arc be split as freely as a move along one axis?** The ticket names
  only the last. For the others, a new point that shifts along the path still counts as straying, so
  with three places or fewer in inches they often run whole at their slowest feed.

## Rules that must always hold
1. The cutter follows my path, within the tolerance that I state.
2. Every endpoint that I programmed is kept exactly, and in order.
3. No cutting move gets faster.
4. The slower feed is already in force when the tool enters a marked edge zone.
5. The tool is already slow when it reaches a sharp turn, plunges or leaves the stone.
6. The time that it says it added is the time that it added.
7. A line that it can't be sure of is refused, and never reaches the cutter.
8. Every other line reaches the cutter once, and in order.
9. I'm warned of any rapid that runs sideways or down below the top, in an edge zone or, with a rib
   feed, within the rib width of a finished slot.
10. With a rib feed, the tool is already at that feed or slower whenever it cuts within the rib
    width of a finished slot.
11. With a through feed, nothing is cut at or below the bottom faster than that.
12. With `--decimals`, no coordinate, centre, radius or feed reaches the controller with more places
    than that.
13. A slab file with a crossed shape, or with corners stranded after a comment, sends nothing to the
    cutter.
14. The tool stays slow until a sharp turn is over.
15. On the path as it's written, rounding never leaves the tool too fast in a zone, at a rib or in a
    through cut.

## Other rules that a user would notice

### Decided by the owner
- Openings that a program cuts are protected by the rib feed. They don't count as edges.
- It reads the G-code that Grbl, LinuxCNC and Mach3 share. New points have 4 decimal places in mm,
  and 5 in inches, or `--decimals` if that's fewer. They're rounded to the nearest, except as below.
- A rapid through an edge zone, below the top, is kept with a warning. So rules 4 and 10 cover only
  G1 to G3.
- A rapid at or below the bottom gets no warning of its own, and rule 11 covers only G1 to G3.
- An arc that grazes through the top or the bottom, and turns back, is slowed for that.
- The tool is taken to be above the stone whenever its height isn't known. So a first line of
  `G0 X100 Y100 Z-2` is judged only by where it ends, and `G53 G0 Z0` and M6 count as lifts.
- A refused line just ends the output. No lift or M5 is added, so the spindle may still be turning.
- M5 or M9 on a cutting line that's split goes on the last piece, though a controller that acts on
  it before a line's move then stops the spindle or the water partway along.
- A circle that misses its start only along its radius is refused, as it can't be told from a speck.
- There's no limit on the lines that wait behind a move, so their memory grows with their text.
- A "marked edge zone" is both the band along the outline and the holes, and any area that's marked
  as a zone, at or below the slab's top.
- The defaults for the lead, the angles, the turn span and the edge width stay as they are. The
  feeds and the cutter have none.
- An endpoint is never rounded. With `--decimals`, an X, Y or Z only loses zeros. If any other digit
  is past the last place, its line is refused, even if it's a rapid.
- The limits that README.md lists stay as they are: other slips in a shape's corners, one name for
  each `--after`, arcs that a strict controller may reject, the missing warnings and the slow slabs.

### Through cuts, slots and ribs
- Each part of a cutting move that's at or below the bottom leaves a slot as wide as the cutter,
  even beyond the outline. A plunge leaves a round one. Rapids, tabs and skins leave none.
- Slots become finished when a move of any kind next ends at or above the top, or the tool is next
  taken to be above the stone. Only those finished before a point in the program count there.
- For that, the top isn't widened, an arc that only passes above it finishes nothing, and nor do G43
  and G49, which leave the tool where it is. The point that G28 or G30 goes by counts as an end.
- The bottom and the rib band are widened by the tolerance plus 0.005 mm. So a skin that's no
  thicker than that counts as cut through, for the through feed, the slots and the warning.
- Where a cut or a slot is an arc, and rounding is coarse for the tolerance, the rib band is widened
  by up to 0.005 mm more.
- A rapid near a finished slot gets the same words as one in an edge zone, and is counted with them.
- An earlier program has its own units and modes. All its slots are finished from the start, even if
  it ends in the stone, and it adds nothing to the output, the times or the warnings.

### With `--decimals`
- An X, Y, Z, I, J, K, R or F is too long if it's spelled with more places, even if they're zeros.
  It's then spelled as in a split line. The slab file and earlier programs aren't affected.
- A feed is rounded down, whether it's the program's or a limit, and a move that this slows is
  counted as slowed. A line is refused if its feed would become zero.
- A centre or a radius is rounded to the nearest. The arc is refused if it would then stray from its
  path, or be refused as it's written. That's so even if it would have been split.
- A move isn't split if rounding would make a piece stray, miss its endpoint by over the tolerance,
  or shift by over a tenth of the lead or of its own length. It runs whole at its slowest feed.
- A new point on a move along one axis doesn't stray. If the nearest would leave part of a slow
  place fast, not counting its lead or widening, it's rounded to lengthen the slower piece.
- For that, a place includes its border, so a rise stays slow until it's above the top. Beside a
  curved or slanting slot, it includes as much as chords and rounding leave in doubt.
- A path strays if it moves by over 98% of the tolerance. With a rib feed, a slot and a cut may both
  move, so an arc has half of that, and a straight move at most half of the rib band's widening.
- Zones, faces, slots and ribs are found on the path as it was programmed. The added time is that of
  the path as it's written, so it can be negative if rounding has shortened an arc.

### The rest
- The tool counts as cutting wherever it's at or below the top, even beyond the outline.
- The feed drops in one step, and comes back as soon as the place is passed.
- A lead doesn't reach back over a rapid. A cut that starts closer than that just starts slow.
- Zones and faces are widened by the tolerance plus 0.005 mm.
- Arcs are examined every 3°, so a curve within 6° of the turn angle may not count as sharp, and an
  arc within 2° of the plunge angle may not count as a plunge. In a tight arc, the corner feed
  may be held for up to 3° past the end of the turn.
- A turn counts if either of its ends is at or below the top. So the corner feed is held for a bend
  above the stone, if that's sharp against a bend in the stone within the turn span.
- If rounding ever leaves it in doubt where a move is near a side, all of that move is slowed.
- A helix that's so steep that a piece's ends would be within 0.02 mm in its plane isn't split, and
  runs whole at its slowest feed. So does an arc that's so wide that a piece would turn by under a
  millionth of a radian, which takes a radius of over 100 m.
- A split leaves no piece under 0.1 mm, before rounding. A shorter one runs at the slower feed.
- Times are distance over feed. They leave out acceleration, rapids and dwells.
- A line that isn't split keeps its bytes, apart from its F word and any number that's too long. A
  byte-order mark is dropped, and the last line gets a line ending.
- In a split line, M0, M1, M2, M5, M9 and M30 go on the last piece. Other words and comments go on
  the first. An arc that was given by its radius is written with its centre.
- Until a program says otherwise, it's in G17, G21, G54, G90 and G91.1. X10 means 10 whole units.
- A cut is refused unless X, Y and Z are known. They're unknown at the start, and after M6 or a new
  work offset. G28, G30 and G53 lose the axes that they move, and G43 and G49 lose Z.
- For the warning about rapids, G43 and G49 leave the tool at the height that it had. G28 and G30 go
  by way of the point on their line, and then home in one straight move. A line counts once.
- An arc is refused if it misses its endpoint by more than the tolerance, or has a P word.
- An arc is a full circle if its ends are the same point in its plane. If they differ, but are
  within a millionth of a radian as seen from its centre, it's refused.
- The units can't change after a position or a feed, nor the work offset after a cut. A cut after M2
  or M30 is refused. So is G54 to G59 with a P word, unless G4 or G64 is there to take it.
- A number with over 9 decimal places is refused, and so is a coordinate or a feed over 1,000,000.
- An unknown G code is refused. An unknown M code passes on a line with no move, and is taken not to
  move the tool.
- `--out` can't be the slab file, an earlier program or the program, even one that comes by
  `< FILE`. A pipe hides which file it's from, so that isn't checked.
