# Notes

## Rules that must always hold
1. The cutter follows my path, within the tolerance that I state.
2. Every endpoint that I programmed is kept exactly, and in order.
3. No cutting move gets faster.
4. The slower feed is already in force when the tool enters a marked edge zone.
5. The tool is already slow when it reaches a sharp turn, plunges or leaves the stone.
6. The time that it says it added is the time that it added.
7. A line that it can't be sure of is refused, and never reaches the cutter.
