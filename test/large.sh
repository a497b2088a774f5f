#!/bin/sh
# Runs jobs far larger than a shop's through the built program, $PROGRAM.
set -e

# A circle of a million lines, 10 m across.
awk 'BEGIN {
  print "PU1000000,0;"
  for (i = 1; i <= 1000000; i++) {
    angle = i * 6.283185307 / 1000000
    printf "PD%.3f,%.3f;\n", 1000000 * cos(angle), 1000000 * sin(angle)
  }
}' > circle.plt
"$PROGRAM" circle.plt --width 10m --out circle > summary
set -- circle/R*.plt
grep -q "^Sheets: *$# " summary
[ "$(cat "$@" | grep -c '^PD')" -gt 1000000 ]

# The corners of a plotter's range, on the largest wall. Billions of sheets between them are blank.
printf 'PU-1073741824,-1073741824;PD;PU1073741824,1073741824;PD;' > corners.plt
"$PROGRAM" corners.plt --width 26843m --out corners > summary
grep -q '^Sheets: *2 ' summary

# The longest line, on the largest paper and on paper that cuts it.
printf 'PU-1073741824,1073741824;PD1073741824,-1073741824;' > diagonal.plt
"$PROGRAM" diagonal.plt --width 26843m --paper 26843x26843m --overlap 8000m --out whole > summary
grep -q '^Sheets: *3 ' summary
"$PROGRAM" diagonal.plt --width 26843m --paper 300x200m --out cut > summary
set -- cut/R*.plt
grep -q "^Sheets: *$# " summary

# Lettering that's moved to the very top of the largest wall keeps its plots.
printf 'PU0,0;PD7,3,14,0,14,7;' > flag.plt
largest='--width 26843m --height 26843m --paper 300x200m --join all'
"$PROGRAM" flag.plt $largest --out centered > summary
"$PROGRAM" flag.plt $largest --bottom 13421.5m --out raised > summary
grep -q '^Lettering: *26843000 x 13421500 mm, 13421500 mm up$' summary
diff -r -x 'map.*' -x hang.txt centered raised

# The example at 300 m, joined into one piece. Each sheet that's saved is in hang.txt once.
timeout 10 "$PROGRAM" - --width 300m --join all --out joined \
  < "$(dirname "$0")/../examples/chop-bar.plt" > summary
(cd joined && ls | sed -n 's/^\(R.*\)\.plt$/\1/p') | sort > plotted
sed 's/^[0-9]*\. \([RC0-9]*\).*/\1/' joined/hang.txt | sort | cmp - plotted
grep -q "^Hanging: *$(grep -c . plotted) in all ([0-9]* to link, 1 to measure)$" summary
