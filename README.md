# signtile

signtile is for a sign painter who paints walls by hand from paper patterns, and has only a small pen
plotter to draw them with. It enlarges a plot of the lettering to the size of the wall, and splits it
into overlapping sheets. Each sheet has alignment marks, and an assembly map shows where it goes.

Build it with `stet build`, which writes the command to tmp/main. The examples below run from this
folder.

## From a drawing to the wall

### 1. Make the pattern

Give the command your drawing, the wall's size, and a new or empty folder. The drawing is a
[plot file](#plot-files) in plain HP-GL, with its lettering as outlines of solid, straight lines.

    $ tmp/main examples/chop-bar.plt --width 3m --height 1m --out tmp/chop-bar
    Wall:       3000 x 1000 mm
    Lettering:  3000 x 512.825 mm
    Sheets:     36 portrait (landscape would take 48)
    Layout:     2 rows by 19 columns, with 2 left blank

A length needs its unit, which is `mm`, `cm`, `m`, `in` or `ft`. It has at most six decimal places, not
counting zeros at their end.

The lettering is made as large as fits, and is centered. The sheets are A4 unless you give
[another size](#options), and they're turned whichever way takes fewer. The folder then holds these files:

| File | What it holds |
|-|-|
| R1C1.plt, R1C2.plt, … | A plot for each nonblank sheet and each [link](#joining-a-pattern-across-its-gaps), by row and column from the bottom left |
| map.svg | The assembly map, to open in a browser |
| map.plt | The same map, to plot on one sheet |
| map.txt | How to put the sheets together, and where every mark goes on the wall |
| hang.txt | The order to hang the sheets in, if you gave `--join` |

### 2. Look it over

Open tmp/chop-bar/map.svg before you use any paper. It shows the wall, the lettering, and each sheet's
corners and name. Check that the whole sign is there, since a plot file that has lost its last lines
can still be accepted.

You can plot map.plt to take to the wall. It's always one sheet, so a large job's names get too small to
read. For those, use map.svg, which can be zoomed.

### 3. Plot the sheets

Send the plots to the plotter one at a time, and change the paper between them, since none ejects its
sheet.

Load every sheet the same way, since the plots are already turned to suit. A named paper's long side
goes along the plotter's x axis, and so does the first side of a size that you give.

### 4. Cut the margins

Cut the margin off each edge that will lie over another sheet. It's blank, so it would hide that sheet's
lettering. map.txt gives its width, and with `--margin 0mm` there's nothing to cut.

### 5. Hang the sheets

Measure the first sheet's place from the wall's bottom left corner, as map.txt gives it. In the example,
R1C1's bottom left mark is 10 mm across and 253.575 mm up.

Hang each sheet with its name upright at the bottom, and overlap it with its neighbors until the diamond
marks meet. Push a pin through the centers of matching marks. The top sheet covers the mark beneath, so
the pin is how you know that they meet.

Where blank sheets leave a gap, as between two words, measure the next sheet's place from map.txt, or
join the pattern.

## Joining a pattern across its gaps

`--join` fills the gaps with **links**: sheets that have their marks and their name, and no lettering.

    $ tmp/main examples/chop-bar.plt --width 3m --height 1m --join all --out tmp/joined
    Wall:       3000 x 1000 mm
    Lettering:  3000 x 512.825 mm
    Sheets:     36 portrait (landscape would take 48)
    Layout:     2 rows by 19 columns, with 1 left blank
    Hanging:    37 in all (1 to link, 1 to measure)

Plot all 37 sheets, and hang them in the order of hang.txt:

    1. R1C1: measure 10 and 170 mm across, 253.575 mm up
    2. R1C2: right of R1C1
    …
    20. R2C10: above R1C10
    21. R1C11 (link): right of R1C10
    22. R1C12: right of R1C11
    …

Where a line says `measure`, pin the sheet's two bottom marks at those distances from the wall's bottom
left corner. Otherwise put it `right of`, `left of`, `above` or `below` the sheet that's named, so that
two of its marks lie on two of that sheet's. Leave the links up until every sheet is hung.

If a measured sheet's right marks are past the wall's right edge, its line has only one distance across:

    7. R1C19: measure 2890 mm across, 322.5 mm up, and level it

Pin its bottom left mark there, and turn the sheet about the pin until it's level. A mark that's exactly
on the edge is on the wall. Lettering that's narrower or lower than half the overlap may have even the
bottom left mark off the wall.

The nonblank sheet that's nearest to those already hung always comes next. With `--join all`, only the
first is measured. To save paper, `--join 2` spends at most 2 links on one gap, and when no sheet is that
near, has you measure the lowest one that's left. `--join 0` gives an order with no links.

## Choosing the lettering's height on the wall

The lettering is centered, unless `--bottom` says how far its lowest ink is above the wall's bottom edge:

    $ tmp/main examples/chop-bar.plt --width 4m --height 3m --bottom 2.1m --out tmp/over-door
    Wall:       4000 x 3000 mm
    Lettering:  4000 x 683.75 mm, 2100 mm up
    Sheets:     67 portrait (landscape would take 74)
    Layout:     3 rows by 25 columns, with 8 left blank

It only moves up or down, and the sheets move with it. The maps and hang.txt give their new places,
and the sheets' plots don't change, so any that you've already plotted still serve.

A height that would put the lettering's top above the wall is refused, and the message gives the
highest that fits: 2316.25mm here, or 0mm for lettering that fills the wall's height.

## Options

| Option | Default | Meaning |
|-|-|-|
| `--out`, `-o` | | A new or empty folder for the pattern |
| `--width`, `--height` | | The wall, or the part of it to paint. Give one and the other follows. With both, the lettering is as large as fits, and centered |
| `--bottom` | centered | The height of the lettering's lowest ink above the wall's bottom edge, which may be `0mm`. It needs both `--width` and `--height` |
| `--paper` | `a4` | `a4` to `a1`, `letter`, `tabloid`, or a size such as `900x600mm`, whose first side is the one along the plotter's x axis |
| `--margin` | `15mm` | The edge of the paper that the pen can't reach |
| `--overlap` | `20mm` | How much of the drawing neighbors share: from 5 mm to a third of the short side inside the margins |
| `--mark-pen` | `1` | The pen for marks and names. Lettering uses pen 1 |
| `--join` | | The most links for one gap: 0 to 1000, or `all` for no limit |

The exit code is 1 for a plot that can't be used, 2 for wrong options or a file that can't be read, and
3 if the pattern can't be saved. If the pattern is saved but its summary can't be printed, it's 101, or
141 for a closed pipe.

## Plot files

The drawing is a file, or `-` for standard input. It has to be plain HP-GL, and not saved as UTF-16 or
wrapped in PCL. `PU` lifts the pen, `PD` lowers it, and `PA` and `PR` choose absolute or relative
coordinates. Each may have x,y pairs to move through. A line end parts two numbers, so don't let an
editor wrap a line in the middle of one.

The set-up instructions `IN`, `DF`, `SP`, `PG`, `VS`, `FS`, `AS`, `PT`, `PW`, `PS`, `IP`, `WU`, `NP`,
`LA`, `PC`, `QL`, `MT`, `TR`, `EC` and `OE` are accepted, and so are `SC`, `IW` and `RO` where they switch
their effect off. `BP` does what `PG` and then `IN` do.

`SP0` puts the pen away, so strokes after it aren't drawn until `SP`, `IN` or `BP` takes a pen again.

Put each sign in its own file. `PG` ends a page that has ink on it, and drawing on a second page is
refused. But `IN` starts no new page, so two signs with only an `IN` between them are drawn over each other.

`CO` is a comment, and is passed over. It and `BP` may have texts in double quotes among their numbers.
A text runs over semicolons and line ends, and two quotes together stand for one. A text that's never
closed is refused as cut off.

A quote inside a text, such as an inch mark, has to be written twice: `CO "12"""`. A digit, a sign or a
decimal point straight after a closing quote suggests that one wasn't, and is refused with its line and
column. That can't catch them all: other stray quotes can still hide the instructions between them.

`LT` with numbers makes lines dashed or dotted, until `LT` alone, `IN`, `DF` or `BP`. An instruction
that leaves ink meanwhile, even a dot, is refused with its line and column. So is any that isn't named
here, such as an arc or a label, so export lettering as outlines made of solid, straight lines.

If a file's last instruction is `PU`, `PD`, `PA` or `PR`, a semicolon or a line end has to come after
its last name or number. Otherwise it's refused as cut off, so add a semicolon if it's whole. That
can't catch every cut: a file that's cut just after a semicolon or a line end, or in set-up, looks whole.

Zero bytes and Ctrl-Z may pad a file's end, in any mix. A semicolon or a line end after either is
padding too, and doesn't end the last move. Anywhere else, even in a text, they may stand where a `PU`
was, so the file is refused as damaged, with the line and column of the first.

## What's proved

The proofs run from the lines that were read to the text of each sheet that's handed over to be
saved. They cover every run that gets that far, and don't rule out a panic or running out of memory.
Positions are right to the nearest plotter unit (0.025 mm) each time that they're rounded, which is once
in scaling and once in clipping.

The proofs take each sheet to be hung where the program planned it. They also take it that a plotter
draws a straight line for `PD`, and nothing for `PU`, that it has 40 units to the millimetre, and that
its 0,0 is at the margins' corner. No plot has been tried on a real plotter.

| What's proved | Where it's claimed |
|-|-|
| **Clipping never draws where the pen was lifted.** A move with the pen lifted, or put away by `SP0`, leaves no ink. One with the pen down adds just its own lines. A sheet's plot draws only pieces of the enlarged lines, its marks and its name | `Plotter.follow`, `tile`, `sheet_plot.write` |
| **No dashed line is plotted solid.** While a dashed or dotted line type is in force, an instruction is refused or adds no ink | `Plotter.follow` |
| **Ctrl-Z is treated as a zero byte is.** A file counts as damaged just if more of the plot comes after one of them. Otherwise what's left to read is all that comes before the first | `damage.without_padding`, `ctrl_z_is_read_as_zero` |
| **No lettering is missing.** Every part of every line that was read is on some plotted sheet. Each sheet has all the lettering that it covers, except that a single point on its edge is left to the neighbor that overlaps there | `clip`, `tile`, `choose` |
| **Matching marks on neighboring sheets have identical wall coordinates,** in whole plotter units. Each sheet's plot has a cross at each of its four marks' places | marks.stet, `sheet_plot.write` |
| **The chosen orientation needs no more nonblank sheets than the other.** Both counts are exact, for sheets laid from the lettering's bottom left corner. A sheet counts even if its only lettering is in an overlap | `choose` |
| **The hanging order has each nonblank sheet and each link once.** Links are only at blank places. Each sheet is measured, or has two marks in common with the earlier sheet that it's hung from. With `--join all`, only the first is measured | `hanging.order`, `Job.links`, `marks_meet_on_that_side` |
| **A right mark that's past the wall's right edge is never picked for measuring.** Otherwise both bottom marks are. For any sheet that's laid over lettering on the wall, at least half the overlap wide and high, each mark that's picked is on the wall | `marks_to_measure` |
| hang.txt is written from the hanging order, step by step | `hanging_list.write`, main.stet |
| Joining changes neither the orientation nor any nonblank sheet's lettering or marks | `Job.join`, main.stet |
| The lettering is as large as fits the wall, is all on the wall, and isn't stretched or mirrored. It's centered, except that `--bottom` moves it straight up or down. The wall has the sides that you gave | `scale.fit`, `job.plan` |
| **With `--bottom`, the lowest lettering on the sheets is at exactly that height** | `job.plan`, main.stet |
| With the paper turned the same way, moving the lettering up or down leaves each piece of it on the same sheet, at the same place on the paper | `moving_keeps_each_piece`, `moving_keeps_plotted_points` |
| No sheet's plot, nor map.plt, sends the pen outside the margins, even lifted. That's checked as it runs, too | `write_page`, `assembly_map.plot`, `plot_writer.write` |
| A run that succeeds has asked to save every sheet's and link's plot under its own name, the three maps, and with `--join`, hang.txt. It saves one folder, and never asks to replace one that has files in it | main.stet |

## What's only tested

These are tested, and no proof covers them. The first two gaps apply to every row of the table above.

- **Reading your plot** is only tested: turning the file into instructions, and following each in turn.
  That includes which files are refused, such as one that's cut off, and that a comment or set-up that's
  passed over changes nothing. It also includes that the run stops at a refused instruction or a damaged
  file, and that it reads just what comes before the padding.
- **The places that map.txt and hang.txt print** are only tested. The saved sheets of generated drawings
  are hung by their marks where map.txt says, and compared with the drawing. Tests follow hang.txt for
  generated drawings and walls, to see that each step is one line, with the right names and the
  measurements of just the marks that were picked.
- **The assembly maps,** map.plt and map.svg, are compared with those hung sheets, for the lettering and
  for each sheet's corners and name. The margin that map.txt says to cut off is compared with a sheet's
  blank edges.
- **The choice of the next sheet to hang** is compared with a slow version that looks at every pair of
  sheets. So are the places of its links, and whether a gap is too long for them.
- **Sheets that you've already plotted still serve.** Tests show that `--bottom` doesn't turn the paper or
  change a byte of a sheet's or a link's plot, and that `--join` changes no byte of a nonblank sheet's.
- **Reading the options** is only tested: lengths, paper sizes, `--join`, and which heights a run accepts
  for `--bottom`. Tests also show that the maps and hang.txt move with the sheets.
- **The guides' looks** are only tested: the marks' size and diamonds, the font, and where a name sits on
  its sheet.
- **Saving** is tested through simulated crashes, power cuts and two runs at once. The files hold what was
  handed over, and a pattern's folder is saved whole or not at all, and overwrites nothing.
- Tests alone cover the wall's other side when only one is given, that landscape wins a tie, the printed
  summary and the exit codes.
