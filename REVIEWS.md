# Reviews

## 2027-01-08, at 9d57fd6

**No bug found.**

Tried, all through the built program:
- 3,279 generated jobs against a separate model in exact fractions, with odd overlaps, square and tall
  paper, `--join`, and `--bottom` at 0, at its limit and one unit over. The orientation, each sheet's
  lettering and marks, map.txt's positions and hang.txt all matched. Neither option changed a byte of a
  nonblank sheet's plot. I also drew a map, a sheet and a link, and looked at them.
- Plots that are cut off, padded or given twice, comments that look like instructions, serial
  sequences, odd numbers and lengths, and the program's own plots as its input.
- Symbolic links, pipes and odd names for the plot and the folder, two runs into one folder, and a run
  that's killed while saving. No file was lost or mixed with another job's.
- A million lines, dots or comments (each under a second), and the example with `--join all` at 300 m
  (0.5 s) and at 3,000 m (20 s).

### For the owner to decide

README.md or NOTES.md allows each of these, but they could cost a painter paper or time. All exit with
0 and no warning. "The example" is examples/chop-bar.plt.

1. **A file that's cut at a line end gives part of the sign, at the wrong size.** The example's first 7
   lines at `--width 3m` give only CHOP, 1053 mm high on 83 sheets. The whole sign is 513 mm high, on 36.
   A cut inside a number passes too, once an editor adds a last line end: `IN;PU0,0;PD4000,0,4000,10`
   and a line feed give 1000 x 2.5 mm at `--width 1m`. Should a file that ends with the pen down get a
   warning?
2. **hang.txt may say to pin a mark beyond the wall.** `PU0,0;PD1000,0,1000,500;PU4000,0;PD;` with
   `--width 3m --height 1m --join 0` gives `7. R1C19: measure 2890 and 3050 mm across, 322.5 mm up`.
   Should a measured sheet be placed by two marks that are on the wall?
3. **Strokes after `SP0` are dropped.** With `SP0;` at the start of the example's line 8, BAR is lost,
   and CHOP fills the wall. Should drawing with no pen be refused?
4. **Two signs in one file are drawn over each other,** unless `PG` or `BP` parts them. The example has
   neither, so adding `IN;SP1;PU0,0;PD5850,1000;` to it strikes the sign through. Should an `IN` after
   ink count as a second page?
5. **A sheet's plot doesn't eject the paper,** and starts at the same 0,0 as every other. So plots that
   are sent in one go would land on one sheet, and README.md doesn't say to send them one at a time. I
   had no plotter to try this on.

### Smaller things

- `IN;PU0,0;PD4000,0,4000,10` followed by `ESC.N;19:` is refused as cut off, but is accepted if the
  sequence is itself cut to `ESC.N;`. NOTES.md says that a semicolon among a sequence's settings doesn't
  end a move, while README.md says that a cut in set-up looks whole.
- An empty `--out` folder that another user owns is refused, with the advice to "give --out a new or
  empty folder". One's own empty folder loses its group's right to write: mode 2775 became 755.
- Messages don't count a lone CR as a line end. `IN;`, `PU0,0;`, `LT2;` and `PD10,10;` on four such
  lines are refused at 1:17, and at 4:1 with CR LF.
