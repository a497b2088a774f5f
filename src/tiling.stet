// Shares a drawing out among sheets, and chooses which way to turn them.
import ./clip { clip, is_part_of }
import ./geometry { Line, Rect }
import ./grid { Cell, Grid, Orientation, PlotArea }

// The lettering that one sheet shows, in wall coordinates.
pub data Sheet { cell: Cell, lines: List<Line> }

// `sheets` leaves out the blank ones, and goes row by row from the bottom left.
pub data Tiling { grid: Grid, sheets: List<Sheet> }

pub data Choice { chosen: Tiling, other: Tiling }

// Chooses the orientation that needs fewer sheets. Landscape wins a tie.
pub fn choose(drawing: [Line], area: PlotArea) -> Choice {
  require not drawing.is_empty()
  claim result.chosen.sheets.size <= result.other.sheets.size
  claim every orientation: Orientation {
    result.chosen == tile(drawing, area, orientation)
      or result.other == tile(drawing, area, orientation)
  }

  claim shows_only(result.chosen, drawing)

  landscape = tile(drawing, area, :landscape)
  portrait = tile(drawing, area, :portrait)
  if portrait.sheets.size < landscape.sheets.size {
    Choice { chosen: portrait, other: landscape }
  } else {
    Choice { chosen: landscape, other: portrait }
  }
}

// Whether there are some pieces, and each is a part of a drawn line that's inside the window.
spec fn are_cut_from(pieces: [Line], drawing: [Line], window: Rect) -> Bool {
  pieces.size > 0 and every piece in pieces {
    window.has_line(piece) and any line in drawing { is_part_of(piece, line) }
  }
}

spec fn shows_only(tiling: Tiling, drawing: [Line]) -> Bool {
  every sheet in tiling.sheets {
    are_cut_from(sheet.lines, drawing, tiling.grid.window(sheet.cell))
  }
}

pub fn tile(drawing: [Line], area: PlotArea, orientation: Orientation) -> Tiling {
  require not drawing.is_empty()
  claim result.grid.area == area and result.grid.orientation == orientation
  claim shows_only(result, drawing)

  grid = Grid { covered: geometry.bounds(drawing), area, orientation }
  var by_cell = Map<Cell, List<Line>>()
  for line in drawing {
    invariant every cell, pieces in by_cell { are_cut_from(pieces, drawing, grid.window(cell)) }

    for cell in cells_along(line, grid) {
      piece = clip(line, grid.window(cell)) else continue

      // A line that only touches a sheet leaves it blank.
      if piece.is_dot() and not line.is_dot() { continue }
      by_cell.get_or_insert(cell, []).push(piece)
    }
  }

  var sheets = by_cell.map((cell, lines) => Sheet { cell, lines })
  sheets.sort_by(sheet => sheet.cell)
  Tiling { grid, sheets }
}

// The sheets that a line may cross. It's followed a column at a time, so a long diagonal costs its
// length and not the area around it.
fn cells_along(line: Line, grid: Grid) -> List<Cell> {
  var cells = List<Cell>()
  (first_column, last_column) = grid.columns_over(line.bounds())
  for column in first_column..=last_column {
    strip = Rect { ..grid.window(Cell { row: 0, column }), top: grid.covered.top }
    in_strip = clip(line, strip) else panic("a line enters every column that it spans")
    (first_row, last_row) = grid.rows_over(in_strip.bounds())
    for row in first_row..=last_row { cells.push(Cell { row, column }) }
  }

  cells
}
