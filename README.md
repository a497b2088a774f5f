# signtile

Enlarges a pen plot to the size of a wall, and splits it into overlapping sheets for a small
plotter. Each sheet has alignment marks, and an assembly map shows where it goes.

Build it with `stet build`, which writes the command to tmp/main. Then:

    $ tmp/main examples/chop-bar.plt --width 3m --height 1m --out tmp/chop-bar
    Wall:       3000 x 1000 mm
    Lettering:  3000 x 512.825 mm
    Sheets:     36 portrait (landscape would take 48)
    Layout:     2 rows by 19 columns, with 2 left blank

| File | What it holds |
|-|-|
| R1C1.plt, R1C2.plt, … | A plot for each nonblank sheet, by row and column from the bottom left |
| map.plt | The assembly map, to plot on one sheet |
| map.svg | The same map, to look over in a browser before you use any paper |
| map.txt | Where every mark goes on the wall |

Load every sheet into the plotter the same way, with its long side along the plotter's x axis:
portrait plots are already turned. Hang each one with its name upright at the bottom, and overlap
it with its neighbors until the diamond marks meet. Where blank sheets leave a gap, as between two
words, measure the next sheet's place from map.txt.

## Options

| Option | Default | Meaning |
|-|-|-|
| `--out`, `-o` | | A new or empty folder for the pattern |
| `--width`, `--height` | | The wall, or the part of it to paint. Give one and the other follows. With both, the lettering is as large as fits, and centered |
| `--paper` | `a4` | `a4` to `a1`, `letter`, `tabloid`, or a size such as `900x600mm`, whose first side is the one along the plotter's x axis |
| `--margin` | `15mm` | The edge of the paper that the pen can't reach |
| `--overlap` | `20mm` | How much of the drawing neighbors share: from 5 mm to a third of the short side inside the margins |
| `--mark-pen` | `1` | The pen for marks and names. Lettering uses pen 1 |

A length needs its unit: `mm`, `cm`, `m`, `in` or `ft`. The exit code is 1 for a plot that can't be
used, 2 for wrong options or a file that can't be read, and 3 if the pattern can't be saved.

## Plot files

The drawing is an HP-GL file, or `-` for standard input. `PU` lifts the pen, `PD` lowers it, and
`PA` and `PR` choose absolute or relative steps. Each may have x,y pairs to move through. The usual
set-up instructions, such as `IN`, `SP` and `VS`, are accepted. Anything else, such as an arc or a
label, is refused with its line and column, so export lettering as outlines made of straight lines.

## What's proved, and what's tested

Proved, wherever the code returns an answer:
- **Clipping never draws where the pen was lifted.** A move with the pen lifted leaves no line. Each
  piece of lettering on a sheet lies on one of the enlarged drawing's lines, to the nearest plotter
  unit (0.025 mm). The pen moves made for a list of pieces draw exactly those pieces. Reading and
  writing the instructions' text is only tested.
- **Matching marks on neighboring sheets have identical wall coordinates,** in whole plotter units.
  That's proved of their centers. Their shape, and their listing in map.txt, are only tested.
- **The chosen orientation needs no more sheets than the other,** and no blank sheet is counted.
- Clipping never drops a line that enters a sheet. That it keeps all of the part inside, and that
  every sheet a line crosses is found, are only tested.
- Scaled lettering stays on the wall. That it fills the wall, and isn't stretched or mirrored, is
  only tested.

Checked as it runs: every point that's plotted is inside the paper's margins.

Also tested: the saved sheets of generated drawings are hung by their marks and compared with the
drawing. A pattern's folder is saved whole or not at all, through simulated crashes, power cuts and
two runs at once, and overwrites nothing. No plot has been tried on a real plotter.
