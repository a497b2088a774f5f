# Reviews

## 2027-01-08, at 9d57fd6

**No bug found.**

Tried, all through the built program:
- 3,279 generated jobs against a separate model in exact fractions, with odd overlaps, square and tall
  paper, `--join`, and `--bottom` at 0, at its limit and one unit over. The orientation, each sheet's
  lettering and marks, map.txt's positions and hang.txt all matched. Neither option changed a byte of a
  nonblank sheet's plot. I also drew a map, a sheet and a link, and looked at them.
- Plots that are cut off, padded or given twice, comments that look like instructions, serial
  sequences, odd numbers and lengths, and the program's own plots as its input.
- Symbolic links, pipes and odd names for the plot and the folder, two runs into one folder, and a run
  that's killed while saving. No file was lost or mixed with another job's.
- A million lines, dots or comments (each under a second), and the example with `--join all` at 300 m
  (0.5 s) and at 3,000 m (20 s).

### For the owner to decide

README.md or NOTES.md allows each of these, but they could cost a painter paper or time. All exit with
0 and no warning. "The example" is examples/chop-bar.plt.

1. **A file that's cut at a line end gives part of the sign, at the wrong size.** The example's first 7
   lines at `--width 3m` give only CHOP, 1053 mm high on 83 sheets. The whole sign is 513 mm high, on 36.
   A cut inside a number passes too, once an editor adds a last line end: `IN;PU0,0;PD4000,0,4000,10`
   and a line feed give 1000 x 2.5 mm at `--width 1m`. Should a file that ends with the pen down get a
   warning?
2. **hang.txt may say to pin a mark beyond the wall.** `PU0,0;PD1000,0,1000,500;PU4000,0;PD;` with
   `--width 3m --height 1m --join 0` gives `7. R1C19: measure 2890 and 3050 mm across, 322.5 mm up`.
   Should a measured sheet be placed by two marks that are on the wall?
3. **Strokes after `SP0` are dropped.** With `SP0;` at the start of the example's line 8, BAR is lost,
   and CHOP fills the wall. Should drawing with no pen be refused?
4. **Two signs in one file are drawn over each other,** unless `PG` or `BP` parts them. The example has
   neither, so adding `IN;SP1;PU0,0;PD5850,1000;` to it strikes the sign through. Should an `IN` after
   ink count as a second page?
5. **A sheet's plot doesn't eject the paper,** and starts at the same 0,0 as every other. So plots that
   are sent in one go would land on one sheet, and README.md doesn't say to send them one at a time. I
   had no plotter to try this on.

### Smaller things

- `IN;PU0,0;PD4000,0,4000,10` followed by `ESC.N;19:` is refused as cut off, but is accepted if the
  sequence is itself cut to `ESC.N;`. NOTES.md says that a semicolon among a sequence's settings doesn't
  end a move, while README.md says that a cut in set-up looks whole.
- An empty `--out` folder that another user owns is refused, with the advice to "give --out a new or
  empty folder". One's own empty folder loses its group's right to write: mode 2775 became 755.
- Messages don't count a lone CR as a line end. `IN;`, `PU0,0;`, `LT2;` and `PD10,10;` on four such
  lines are refused at 1:17, and at 4:1 with CR LF.

## 2027-01-08, at 16159c4, looking where the first review didn't

**No bug found.**

Tried, all through the built program:
- 6,000 generated files against a separate model of a plotter. They mixed absolute and relative steps,
  fractions, pens, line types, pages, resets, comments and set-up, in either case and with odd
  separators. Each gave the same files or refusal as its ink spelled plainly, or was refused at the
  right line and column for dashed ink or a second page.
- The maps of 1,500 generated jobs, with flat and upright lines, strips of paper, no margin, links and a
  second pen. map.svg's lettering matched the sheets, and map.plt matched map.svg.
- Options that are repeated, reordered or oddly spelled, and `--out` with `..`, a last slash, a 255-byte
  name, or inside another pattern.
- Saves that fail for limits on a file's size or on open files, SIGINT, SIGTERM and SIGHUP while joining
  and while saving, and a file that's put in `--out` during the save. None left part of a pattern in
  `--out`, or lost a file.
- 30,000 hatch lines across a 12 m wall, one `PD` with two million points, numbers of ten million digits,
  and links across a 3,000 m gap. None took over 1.2 s.

### For the owner to decide

Neither SPEC.md, README.md nor NOTES.md settles these against the program. All exit with 0 and no
warning.

1. **Each sheet's blank margin covers lettering on the sheet beneath.** For the example at `--width 3m
   --height 1m`, R1C2's ink starts 160 mm across, so its paper starts at 145 mm. The C's strokes between
   the two are only on R1C1, under that margin, and R1C1's right marks are covered too. Should the
   directions say to trim the margins, or to use paper that shows through? I worked this out from the
   plots, and tried no paper.
2. **An inch mark at a comment's end can swallow strokes.**
   `CO "12"";PU0,0;PD1000,500;CO "6"";PU2000,0;PD3000,500;` at `--width 1m` loses its first stroke, and
   is 500 mm high in place of 166.675. That follows the rule that two quotes stand for one. Should a
   number straight after a closing quote be refused?
3. **Ctrl-Z bytes in the middle of a file are passed over,** though zero bytes there are refused as damage.
   With three of them over the `PU;` of `PU0,0;PD1000,0;PU;PA2000,500;PD3000,500;`, a line joins the two
   strokes. Should they be allowed only at a file's end? Neither README.md nor NOTES.md mentions them.
4. **A line end inside a number makes it two numbers.** `PU0,0;PD4000,0,4000,1000;`, wrapped after
   `PD40` and after `,10`, gives 1000 x 100000 mm on 829 sheets at `--width 1m`, in place of 1000 x 250 mm
   on 5. It takes two such breaks in one move, and wrapping the example at each width from 40 to 132 never
   gave a wrong pattern. Should a line end between two digits be refused?

### Smaller things

- `--width 3.3333333m` is refused with "must be a length in mm, cm, m, in or ft". Nothing says that a
  length has at most six decimal places.
- A plot that's saved as UTF-16, or wrapped in PCL (`ESC E`, `ESC%0B`), is refused at 1:1 with "expected a
  two-letter instruction", which doesn't say what to change.
