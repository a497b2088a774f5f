import ./geometry { Point }
import ./helpers { SmallLine, lines_of }

const paper = PlotArea { width: 100, height: 60, overlap: 10 }

fn places(tiling: Tiling) -> List<(Int, Int)> {
  tiling.sheets.map(sheet => (sheet.cell.row, sheet.cell.column))
}

test "a stroke that leaves a sheet and comes back isn't joined up" {
  drawing = [Line(0, 0, 150, 0), Line(150, 0, 150, 40), Line(150, 40, 0, 40)]
  expect tile(drawing, paper, :landscape).sheets.map(sheet => sheet.lines) == [
    [Line(0, 0, 100, 0), Line(100, 40, 0, 40)],
    [Line(90, 0, 150, 0), Line(150, 0, 150, 40), Line(150, 40, 90, 40)],
  ]
}

test "the sheets between two words are left out, but a full stop gets one" {
  expect places(tile([Line(0, 0, 50, 0), Line(350, 0, 350, 0)], paper, :landscape))
    == [(0, 0), (0, 3)]
}

test "a line that only touches a sheet leaves it blank" {
  expect places(tile([Line(0, 0, 90, 0), Line(190, 0, 250, 0)], paper, :landscape))
    == [(0, 0), (0, 2)]
}

test "a line that cuts a sheet's corner by less than half a unit leaves it blank" {
  // The line enters the top right sheet at 90,50.33 and leaves it at 90.33,50.
  drawing = [Line(0, 0, 0, 0), Line(40, 101, 115, 25)]
  expect places(tile(drawing, paper, :landscape)) == [(0, 0), (0, 1), (1, 0)]
}

test "the paper is turned to suit the drawing, and landscape wins a tie" {
  expect choose([Line(0, 0, 190, 10)], paper).chosen.grid.orientation == :landscape
  expect choose([Line(0, 0, 10, 190)], paper).chosen.grid.orientation == :portrait
  expect choose([Line(0, 0, 10, 10)], paper).chosen.grid.orientation == :landscape
}

test "blank sheets don't count against an orientation" {
  Choice { chosen, other } = choose([Line(0, 0, 0, 100), Line(280, 0, 280, 100)], paper)
  expect places(chosen) == [(0, 0), (0, 5)]

  // Both grids have six places, so counting those would have chosen landscape.
  expect places(other) == [(0, 0), (0, 2), (1, 0), (1, 2)]
}

// Lays sheets until the drawing is covered, and tries every line on every one.
fn plain_sheets(drawing: [Line], width: Int, height: Int, overlap: Int) -> List<Sheet> {
  around = geometry.bounds(drawing)
  var sheets = List<Sheet>()
  for row, bottom in plain_starts(around.bottom, around.top, height, overlap) {
    for column, left in plain_starts(around.left, around.right, width, overlap) {
      window = Rect { left, bottom, right: left + width, top: bottom + height }
      lines = drawing.filter_map(line => {
        piece = try clip(line, window)
        is_shown = piece.from != piece.to or surrounds(window, piece.from, around)
        if is_shown { some(piece) } else { none }
      })

      if not lines.is_empty() { sheets.push(Sheet { cell: Cell { row, column }, lines }) }
    }
  }

  sheets
}

// Whether the window has each point next to this one that's within the drawing.
fn surrounds(window: Rect, point: Point, drawing: Rect) -> Bool {
  next_to = [(-1, 0), (1, 0), (0, -1), (0, 1)].map(((x, y)) => Point(point.x + x, point.y + y))
  next_to.all(near => window.has(near) or not drawing.has(near))
}

fn plain_starts(from: Int, to: Int, size: Int, overlap: Int) -> List<Int> {
  var starts: List<Int> = [from], end = from + size
  while end < to {
    starts.push(end - overlap)
    end += size - overlap
  }

  starts
}

type Extra = Int where 0 <= it <= 4

test "matches trying every line on every sheet" (
  first: SmallLine,
  rest: List<SmallLine>,
  extra: (Extra, Extra, Extra),
) {
  drawing = lines_of(rest) + [first.line()]
  overlap = 2 + extra.0
  short = 3 * overlap + extra.1
  long = short + 2 * extra.2
  wide = plain_sheets(drawing, long, short, overlap)
  tall = plain_sheets(drawing, short, long, overlap)

  Choice { chosen, other } = choose(drawing, PlotArea { width: long, height: short, overlap })
  expect (chosen.sheets, other.sheets)
    == if tall.size < wide.size { (tall, wide) } else { (wide, tall) }
}

test "inking a line's points again never changes which sheets are plotted" (
  first: SmallLine,
  rest: List<SmallLine>,
  orientation: Orientation,
) {
  drawing = lines_of(rest) + [first.line()]
  area = PlotArea { width: 9, height: 6, overlap: 2 }
  expect places(tile(drawing + drawing.flat_map(dots_along), area, orientation))
    == places(tile(drawing, area, orientation))
}

// A dot at each whole point that's exactly on the line.
fn dots_along(line: Line) -> List<Line> {
  (dx, dy) = (line.to.x - line.from.x, line.to.y - line.from.y)
  parts = max(dx.abs().gcd(dy.abs()), 1)
  List.filled_by(parts + 1, index => {
    at = Point(line.from.x + dx / parts * index, line.from.y + dy / parts * index)
    Line { from: at, to: at }
  })
}
