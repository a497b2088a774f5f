# Notes

## Open questions
- **Which plotter does the shop have?** The spec names none. Plots are taken to be HP-GL at 40 units
  to the millimetre, with 0,0 at the corner of the area that the pen can reach.
- **Do the shop's files use arcs, circles or the plotter's own lettering?** The spec names only
  lifting, lowering and moving. Those others are refused, since skipping one would lose part of a sign.
- **Is a sheet blank if its only lettering lies in an overlap,** where a neighbor has it too? It's
  taken to be nonblank, so it's plotted and counted.

## Rules that must always hold
1. No sheet has a line of lettering where the pen was lifted in my drawing.
2. No part of my lettering is missing from a sheet that covers it.
3. Matching marks on neighboring sheets are at the very same place on the wall, in whole plotter units.
4. The paper is turned whichever way takes fewer nonblank sheets.
5. The lettering fits my wall, and is never stretched or mirrored.
6. The pen is never sent outside the paper's margins.
7. A pattern's folder holds one whole job, and nothing that I already had is overwritten.
