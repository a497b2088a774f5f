# Notes

## Open questions
- **Which plotter does the shop have?** The spec names none. Plots are taken to be HP-GL at 40 units
  to the millimetre, with 0,0 at the corner of the area that the pen can reach.
- **Do the shop's files use arcs, circles or the plotter's own lettering?** The spec names only
  lifting, lowering and moving. Those others are refused, since skipping one would lose part of a sign.
- **Is a sheet blank if its only lettering lies in an overlap,** where a neighbor has it too? It's
  taken to be nonblank, so it's plotted and counted. That can decide the orientation: the example at
  2 m takes 24 landscape sheets, and would take 22 portrait ones if such sheets were left out.
- **Which program writes the shop's files?** No real export has been tried. Some harmless set-up, such
  as `WU`, `BP`, `NP` and `LA`, is refused, and could be passed over. Dashed lines are refused too,
  and could be enlarged dash by dash.
- **Should a file's last instruction need its semicolon?** It doesn't, so a file that's cut off in its
  last y coordinate is read with the wrong number. One that's cut off, or zeroed to its end, between
  two instructions would look whole either way.
- **Should a large job's map.plt take several sheets?** It's one, so on A4 the example's sheet names
  are about 3 mm high on a 3 m wall, and 1 mm on a 6 m one. map.svg can be zoomed.
- **Should a huge job be refused?** There's no limit, so `3000m` typed for `3000mm` writes 88,906 sheets
  of the example.

## Rules that must always hold
1. No sheet has a line of lettering where the pen was lifted in my drawing.
2. No part of my lettering is missing from a sheet that covers it.
3. Matching marks on neighboring sheets are at the very same place on the wall, in whole plotter units.
4. The paper is turned whichever way takes fewer nonblank sheets.
5. The lettering fits my wall, and is never stretched or mirrored.
6. The pen is never sent outside the paper's margins.
7. A pattern's folder holds one whole job, and nothing that I already had is overwritten.

## Other rules
- Landscape is chosen when both orientations need the same number of sheets.
- Sheets are laid from the lettering's bottom left corner. The grid isn't slid about to save paper.
- The top row and the right column may overhang the wall, and so may their outer marks.
- The drawing's size is that of its ink. Moves with the pen lifted don't count.
- A pen that's lowered and lifted in one place leaves a dot, which is ink.
- A line or a dot that only touches a sheet at one point of its edge, to the nearest plotter unit, is
  left to the neighbor that reaches past that edge. Marks and a name don't make a sheet nonblank.
- Every sheet has all four marks, even beside a blank one. They're 10 mm across, or as wide as the
  overlap if that's less.
- All the drawing's pens become pen 1. After `SP0`, nothing is drawn until the next pen or `IN`.
- `IN` lifts the pen and returns it to 0,0, in absolute steps. `PG` lifts it where it is, and `SP`
  leaves it lifted or lowered as it was.
- Pen widths are dropped.
- Drawing on a second page is refused.
- Zero bytes may pad a file's end. Anywhere else they're taken for damage, and the file is refused.
- Sequences for the serial line, such as `ESC.I81;;17:`, are passed over between instructions.
- Coordinates are read to six decimal places. They, and all lengths, are limited to HP-GL/2's range
  of 2^30 units.
- A plot doesn't eject its sheet, since not every plotter knows how.
- The folder that's to hold `--out` has to exist, and `--out` can't be `.` or a link. An empty folder
  is replaced, so a terminal that's inside it has to enter it again to see the pattern.
- A run that's killed while saving leaves .partial-tree-of-NAME beside `--out`, until the next run
  with that name.
