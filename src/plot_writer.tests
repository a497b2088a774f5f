import ./helpers { SmallLine, lines_of, read_units }

test "the pen is lifted over a gap, and between layers" {
  first = Layer { pen: 1, lines: [Line(0, 0, 1, 1), Line(1, 1, 2, 0), Line(5, 5, 6, 6)] }
  second = Layer { pen: 2, lines: [Line(6, 6, 7, 7)] }
  expect write([first, second]).replace("\n", "")
    == "IN;PA;SP1;PU0,0;PD1,1;PD2,0;PU5,5;PD6,6;PU;SP2;PU6,6;PD7,7;PU;SP0;"
}

test "a plot reads back as the lines that were written" (small: List<SmallLine>) {
  // The reader merges a dot into a line that starts on it, so dots have their own test.
  lines = lines_of(small).filter(line => not line.is_dot())
  expect read_units(write([Layer { pen: 1, lines }])) == lines
}

test "dots read back too" {
  lines: List<Line> = [Line(1, 1, 1, 1), Line(2, 1, 2, 1)]
  expect read_units(write([Layer { pen: 1, lines }])) == lines
}
