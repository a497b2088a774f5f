# Notes

## Rules that must always hold
1. No sheet has a line of lettering where the pen was lifted in my drawing.
2. No part of my lettering is missing from a sheet that covers it.
3. Matching marks on neighboring sheets are at the very same place on the wall, in whole plotter units.
4. The paper is turned whichever way takes fewer nonblank sheets.
5. The lettering fits my wall, and is never stretched or mirrored.
6. The pen is never sent outside the paper's margins.
7. A pattern's folder holds one whole job, and nothing that I already had is overwritten.
8. A file that ends in the middle of a coordinate never gives a pattern.
9. No line is ever plotted solid that my drawing has dashed.
10. Putting a comment that's accepted, or set-up that's passed over, between any two instructions
    changes no file of the pattern.
11. With `--join`, every sheet that's plotted is in hang.txt once, and is either measured or has two
    marks in common with the earlier sheet that its line names. With `--join all`, only the first is
    measured.
12. Sheets that I've already plotted still serve. Neither `--join` nor `--bottom` changes the
    orientation or a byte of a nonblank sheet's plot, and `--bottom` changes no link's plot either.
13. In a pattern that's saved with `--bottom`, the lowest ink is at just that height, once the sheets
    are hung where map.txt says.
14. A file with Ctrl-Z bytes gives the same pattern as one with zero bytes in their place, or both are
    refused.
15. hang.txt never has me measure to a sheet's right mark that's past the wall's right edge.

## Other rules
- There's no limit on a job's sheets or links. The time that `--join` adds grows with the square of the
  nonblank sheets: under a second for 9,000, and about 25 seconds for 90,000.
- The top row and the right column may overhang the wall, and so may their outer marks. Only the
  lettering limits `--bottom`, and it may touch the wall's top edge.
- `--bottom` without both `--width` and `--height` is refused before the plot is read.
- The summary gives the lettering's height on the wall whenever `--bottom` is given, even if that's
  where centering would have put it.
- Every count in the summary is in plain digits, with no commas.
- The drawing's size is that of its ink. Moves with the pen lifted don't count.
- A pen that's lowered and lifted in one place leaves a dot, which is ink. A bare `PD`, `PA` or `PR`
  leaves none if the pen is already down, so it's accepted while lines are dashed.
- A line or a dot that only touches a sheet at one point of its edge, to the nearest plotter unit, is
  left to the neighbor that reaches past that edge. Marks and a name don't make a sheet nonblank.
- Every sheet has all four marks, even beside a blank one. They're 10 mm across, or as wide as the
  overlap if that's less.
- `--join` takes digits alone, or `all` in small letters. `007` is 7, and `+7` is refused.
- In the hanging order, how near a sheet is to a hung sheet or link is their rows apart plus their
  columns apart. A tie goes to the earliest unhung sheet, and then to the earliest hung one: the lowest,
  and then the furthest left.
- Links go from the hung sheet along its row, and then up or down. If that takes more than `--join`
  allows, or nothing is hung yet, the earliest of all the unhung nonblank sheets is measured instead.
- A link is written like any other sheet, so its plot selects pen 1, and draws nothing with it, before
  the mark pen. It's neither nonblank nor "left blank".
- All the drawing's pens become one, and their widths are dropped.
- `IN` lifts the pen and returns it to 0,0, with absolute coordinates. `PG` lifts it where it is, and
  `SP` leaves it lifted or lowered as it was.
- A file that's damaged by zero bytes or Ctrl-Z is refused for that, whatever else is wrong with it.
- Sequences for the serial line, such as `ESC.I81;;17:`, are passed over between instructions.
- A semicolon or a line end doesn't end a file's last move if it's among a serial sequence's settings.
- Coordinates are read to six decimal places. They, and all lengths, are limited to HP-GL/2's range
  of 2^30 units. So are a plot's other numbers, except those of `WU`, `NP`, `LA`, `PC`, `QL`, `MT`,
  `TR`, `EC`, `OE`, `CO` and `BP`.
- The folder that's to hold `--out` has to exist, and `--out` can't be `.` or a symbolic link. An empty
  folder is replaced, so a terminal that's inside it has to enter it again to see the pattern.
- A run that's killed while saving leaves .partial-tree-of-NAME beside `--out`, until the next run
  with that name.
