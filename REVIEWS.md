# Reviews

## 2027-01-07, at ab55cae

Every case below has `--cutter 6 --corner-feed 400 --plunge-feed 150 --edge-feed 250`. A `/` stands
for a new line. Unless a case says otherwise, the slab is
`top 0 / bottom -12 / edge-width 8 / outline 0,0 200,0 200,200 0,200`.

### What I tried
- 30,000 generated programs, of which it accepted 25,250, against my own model of a controller. They
  mixed units, planes, relative moves, holes, zones, ribs, leads, tolerances and every `--decimals`.
  There was no panic, lost endpoint, raised feed, stray path, long number or wrong added time. Two
  were flagged: a 1 mm lead that lost 0.03 mm to a rounded circle, and an arc that starts exactly
  at the top, which I put down to my model's floats. The others' output was accepted as input.
- Odd spellings, bad options, empty and cut-off programs, the same `--after` twice, a plunge into
  the middle of a zone, a full or closed output, and `-o` through links and onto an input.
- Four million moves, finely traced holes and zones, and the longest lead and turn span.

### Bugs, worst first
1. **With `--decimals`, a straight move runs wholly slow, though a split wouldn't leave its path.**
   - Input: `G20 / G0 X1 Y2 Z0.2 / G1 Z-0.1 F5 / G1 X7 F40 / G0 Z0.2`, with `--decimals 2`.
   - Right answer: `G1 X6.8 F40 / G1 X7.0 F9.84`, which adds 0.9 s. The ticket says that new points
     are rounded to the nearest. None of NOTES.md's reasons not to split applies: both pieces lie
     exactly on the line, and the split shifts along it by 0.08 mm, where 0.5 mm is allowed.
     README.md warns that moves often run whole at these places, but no rule needs it here.
   - It wrote `G1 X7 F9.84`, which adds 27.6 s to a 12.6 s job. With `--decimals 3` it does the
     same for `X7.8`, or with `--lead 4`. I didn't see it at three places in mm or four in inches.
2. **Finely traced holes take minutes, where the same openings as slots take seconds.**
   - Input: a 600 mm square slab, with the default edge width and 784 round holes of radius 6, at X
     and Y of 30, 50, … 570. Each has 360 corners, which makes a 4.4 MB file. The program zigzags
     over all of it at Z-2 and F1500, in 2,000 rows of 2,000 moves, each 0.3 mm.
   - Right answer: seconds. README.md gives about one for a million moves. With those openings cut
     by an `--after` program, 360 moves each, and `--rib-feed 250 --rib-width 10`, it prints the
     same summary in 4.5 s.
   - It took 194 s. A million moves of 0.6 mm took 51 s, or 12 s with 72 corners to a hole.
3. **With `--decimals`, a cut just inside the rib width can run at full feed.** It's by microns.
   - Input: `G0 X40 Y100 Z5 / G1 Z-12 F150 / G2 I15.3276 / G0 Z5 / G0 X115.32 / G1 Z-2 /
     G2 I-15.3276 F1200 / G0 Z5`, with `--decimals 2 --rib-feed 200 --rib-width 8.003`.
   - Right answer: F200 where the second circle passes the first, by rule 10. As they're written,
     with `I15.33` and `I-15.33`, the rib between them is 8.001 mm.
   - It passes there at F1200, with no warning. Easing that output again does slow it to F200.

### For the owner to decide
These follow README.md and NOTES.md, but could hurt. What I say of Grbl is from memory.

- **Should a slab's corners run on past a comment?** With `outline 0,0 200,0 200,200 0,200 /
  # hole 90,90 110,90 / 110,110 90,110`, the rest of the commented-out hole joins the outline, and
  the west edge is lost. A cut from X40 Y100 to X-30 then leaves the stone at F1200, with no warning.
- **Should `--decimals` round an endpoint?** This is NOTES.md's open question, and the ticket says
  that any number that's too long is shortened. At three places, a last `G0 Z5.0001` is refused. In
  a pipe, the output then ends with the tool in the stone and the spindle on.
- **May `--decimals` write an arc that a strict controller rejects?** From X40 Y40,
  `G2 X50 Y50 R7.07107` becomes `R7.071` at three places, which is just too short to span its ends.
  Grbl stops at that. It also stops if an arc misses its end by over 0.005 mm and 0.1% of its
  radius. From 3,000 exact half circles, 20 pieces did so at two places in mm, and 106 at three in
  inches. None did at three in mm or four in inches.
- **Should a rapid through solid stone get a warning away from the edges?**
  `G0 X40 Y40 Z5 / G0 Z-5 / G0 X100` plunges and cuts at full speed, with none.
- **Should a program that's cut short get a warning?** If the file ends at `G1 X16`, partway through
  `G1 X160`, that line is eased, given its line ending and sent, with exit 0.

## 2027-01-07, second review, at ebbb2a6

The options, the slab and `/` are as above. The code hasn't changed since that review, so its three
bugs and five questions still stand.

### What I tried
- 12,000 generated programs on a new model, in mm and without `--decimals`, with ribs, zones, holes
  and arcs in every plane. It looked for a feed that's lowered without a reason, a wrong count of
  risky rapids, and a zone, rib, face, plunge or turn that's reached too fast. It found 27 that were
  too slow, each on a steep helix that runs whole, as NOTES.md says. For turns, see the first
  question below.
- A program that arrives slowly, one that's replaced or rewritten while it's read, output appended
  to its own input, two runs with one `-o`, a run that's killed, and closed standard streams. No
  `-o` file was left half written or mixed. A killed run leaves one hidden file, which a later run
  clears away.
- Split lines that are crowded with other words, the smallest and largest arcs, and `--after` from a
  pipe.
- Times for long diagonal zones, slots and moves, trochoidal cuts, helical boring, 160,000 drilled
  holes, rings, 199 different zone feeds, and a million moves of 0.01 mm. Apart from the bug below,
  the slowest took about 40 s.

### One bug
4. **A diagonal lattice of plain zones takes minutes, where an upright one takes seconds.** Unlike
   bug 2, it needs no fine tracing: the slab file is 9 KB.
   - Input: the slab is `top 0 / bottom -12 / outline 0,0 1200,0 1200,1200 0,1200`, with 238 ribs
     marked as zones of four corners. One is `zone 0,20 1180,1200 1182,1198 2,18`. Those parallel to
     it start every 20 mm along the west and south sides, and run right across the slab. The other
     119 are their mirror images, such as `zone 1200,20 20,1200 18,1198 1198,18`. The program
     zigzags over all of it at Z-2 and F1500, in 2,000 rows of 2,000 moves, each 0.6 mm.
   - Right answer: seconds. README.md gives about one for a million moves. With the same ribs given
     as 7,200 short zones, each spanning 20 mm of X, it writes the very same bytes in 8 s. With 238
     upright and level ribs, it takes 5 s.
   - It took 127 s, and 122 s on a second run. Half as many ribs took 65 s, and a million moves 30 s.
   - Other long diagonals are slow too, though I didn't see them take minutes. Over bug 2's slab,
     rows 0.3 mm apart that are each one move took 23 s at 45°, against 6 s along X.

### For the owner to decide
These follow README.md and NOTES.md, or at least aren't ruled out there, but could hurt.

- **Should the tool stay slow for a bend just after a sharp corner?** After a cut along Y40 to X100,
  `G1 X100.819 Y40.574 / G1 X130 Y91.1` turns by 35°, and by 25° more 1 mm later. That's 60° within
  the turn span, but the feed goes back to F1200 between the two. If the first bend is only 25°, it
  stays at F400 for both. So the sharper turn gets the less care.
- **Should a shape that crosses itself be refused, or get a warning?** It's easy to give a
  rectangle's corners row by row, as in `outline 0,0 200,0 0,200 200,200`. That loses the west and
  east edges, and a cut from X40 Y100 to X-30 leaves the stone at F1200. A zone that's given that
  way loses half of its area. Neither gets a warning.
- **Should it warn if no cut reaches the top?** If the program's Z is zeroed on the bed and the slab
  file still says `top 0`, then `G0 X40 Y100 Z17 / G1 Z10 F600 / G1 X-30 F1200 / G0 Z17` comes out
  unchanged, with exit 0. The only sign is `Slowed 0 of 2 moves`.
- **Should `--after` take several names?** With `--after a.nc b.nc < carving.nc`, as `--after *.nc`
  would give, b.nc is taken for the program. So the finished b.nc goes to the cutter again, and the
  carving isn't read, with exit 0.
- **Should an earlier program that leaves no slot get a warning of its own?** With
  `--after a.nc --after empty.nc`, there's none so long as a.nc cuts through. The ribs that the
  empty file should have given are then cut at full feed.
