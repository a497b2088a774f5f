// Does what the painter does: plots a job, hangs each sheet by its marks where map.txt says, and
// compares the wall with the drawing. It shares only the plot reader and the font with the program.
import server/scenarios { read_file, run_command }
import ./font
import ./geometry { Line, Point, Rect }
import ./helpers { Small, looks_like, read_units }
import ./main

data Move { x: Small, y: Small, is_down: Bool }

// The sheet's marks are at the corners of `frame`. Everything is in wall coordinates.
data HungSheet { frame: Rect, lettering: List<Line> }

fn hang(row: Str) -> HungSheet {
  words = row.words().list()
  [left, right, bottom, top] =
    words[1..5].filter_map(word => word.to_int()) else panic("four numbers")
  plot = read_file("job/{words[0]}.plt") else panic("each listed sheet has a plot")
  (lettering, some(guides)) = plot.cut_text("SP2;") else panic("marks have their own pen")

  // Each mark has six lines, and the first runs through its center.
  centers = read_units(guides)[..24].chunks(6).map(mark => middle(mark[0]))

  // Two pins fix the sheet. It's turned and slid to meet them, and never flipped.
  pin = centers[0]
  (cos, sin) = ((centers[1].x - pin.x).sign(), (centers[1].y - pin.y).sign())
  placing = Placing { pin, cos, sin, on_wall: Point(left, bottom) }
  expect centers.map(center => placing.apply(center))
    == [Point(left, bottom), Point(right, bottom), Point(left, top), Point(right, top)]

  // The lettering starts at the wall's corner, so a sheet's place says what its name has to be.
  (row_name, column_name) = ("R{bottom / (top - bottom) + 1}", "C{left / (right - left) + 1}")
  expect words[0] == row_name + column_name

  // That name is plotted upright, between the two bottom marks.
  name = placing.apply_to_lines(read_units(guides)[24..])
  between = Rect { left: left + 200, bottom: bottom - 200, right: right - 200, top: bottom + 200 }
  expect looks_like(name, font.draw([row_name + column_name]))
  expect name.all(line => between.has_line(line))

  HungSheet {
    frame: Rect { left, bottom, right, top },
    lettering: placing.apply_to_lines(read_units(lettering)),
  }
}

data Placing { pin: Point, cos: Int, sin: Int, on_wall: Point }

fn Placing.apply(self, point: Point) -> Point {
  (x, y) = (point.x - @pin.x, point.y - @pin.y)
  Point(@on_wall.x + x * @cos + y * @sin, @on_wall.y - x * @sin + y * @cos)
}

fn Placing.apply_to_lines(self, lines: [Line]) -> List<Line> {
  lines.map(line => Line { from: @apply(line.from), to: @apply(line.to) })
}

fn middle(line: Line) -> Point {
  Point((line.from.x + line.to.x) / 2, (line.from.y + line.to.y) / 2)
}

// Rounding to whole units can move a point by half the diagonal of one.
fn is_on(point: Point, line: Line) -> Bool {
  (dx, dy) = (F64(line.to.x - line.from.x), F64(line.to.y - line.from.y))
  (x, y) = (F64(point.x - line.from.x), F64(point.y - line.from.y))
  along = if line.from == line.to {
    0.0
  } else {
    ((x * dx + y * dy) / (dx * dx + dy * dy)).clamp(0.0, 1.0)
  }

  (x - along * dx).hypot(y - along * dy) < 0.71
}

test "the sheets, hung by their marks, show the drawing and nothing else" (
  moves: List<Move>,
  is_fed_sideways: Bool,
) with scenarios {
  // Two dots make the drawing 40 units square, so a wall of 500 mm enlarges it 500 times.
  var plot = "PU40,40;PD;PU0,0;PD;", at = Point(0, 0)
  var drawn: List<Line> = [Line(20_000, 20_000, 20_000, 20_000), Line(0, 0, 0, 0)]
  for move in moves {
    plot.add(if move.is_down { "PD{move.x},{move.y};" } else { "PU{move.x},{move.y};" })
    to = Point(500 * move.x, 500 * move.y)
    if move.is_down { drawn.push(Line { from: at, to }) }
    at = to
  }

  scenarios.run(main.main, autostart: false, () => {
    // The overlap is an odd number of units, so a sheet reaches at least 400 beyond its marks.
    paper = if is_fed_sideways { "210x297mm" } else { "a4" }
    command = "- --width 500mm --overlap 20.025mm --paper {paper} --mark-pen 2 -o job"
    expect run_command(command, input: plot).exit_code == 0
    list = read_file("job/map.txt") else panic("the list was saved")
    sheets =
      (list.split_text("\n\n").last() else panic("it ends with a table")).lines()[1..].map(hang)

    for sheet in sheets {
      expect not sheet.lettering.is_empty()
      for piece in sheet.lettering {
        expect drawn.any(line => is_on(piece.from, line) and is_on(piece.to, line))
      }
    }

    for line in drawn { expect_shown(line, sheets) }
  })
}

fn expect_shown(line: Line, sheets: [HungSheet]) {
  (dx, dy) = (line.to.x - line.from.x, line.to.y - line.from.y)
  for step in 0..=50 {
    point = Point(line.from.x + dx * step / 50, line.from.y + dy * step / 50)
    expect sheets.any(sheet => sheet.covers(point))
    for sheet in sheets {
      if sheet.covers(point) { expect sheet.lettering.any(piece => is_on(point, piece)) }
    }
  }
}

fn HungSheet.covers(self, point: Point) -> Bool {
  @frame.left - 400 <= point.x <= @frame.right + 400
    and @frame.bottom - 400 <= point.y <= @frame.top + 400
}
