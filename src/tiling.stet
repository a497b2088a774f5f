// Shares a drawing out among sheets, and chooses which way to turn them.
part proofs/tiling

import ./clip as clipping { Place, clip, is_cut, is_part_of }
import ./geometry { Line, Rect, is_well_inside }
import ./grid { Cell, Grid, Orientation, PlotArea, some_sheet_is_around }
import ./measure { max_units }

// The lettering that one sheet shows, in wall coordinates.
pub data Sheet { cell: Cell, lines: List<Line> }

// `sheets` leaves out the blank ones, and goes row by row from the bottom left.
pub data Tiling { grid: Grid, sheets: List<Sheet> }

pub data Choice { chosen: Tiling, other: Tiling }

// Chooses the orientation that needs fewer sheets. Landscape wins a tie.
pub fn choose(drawing: [Line], area: PlotArea) -> Choice {
  require not drawing.is_empty()
  claim result.chosen.sheets.size <= result.other.sheets.size
  claim every orientation: Orientation {
    result.chosen == tile(drawing, area, orientation)
      or result.other == tile(drawing, area, orientation)
  }

  claim shows_only(result.chosen, drawing)

  // No lettering is lost between sheets, or with a sheet that it only touches.
  claim if result.chosen.grid.covered.is_up_to(max_units) { shows_all(result.chosen, drawing) } by {
    nothing_is_lost(result.chosen, drawing, area)
  }

  // Cutting and rounding neither spread the ink nor change the height of its lowest point.
  claim if result.chosen.grid.covered.is_up_to(max_units) {
    result.chosen.has_ink_within(result.chosen.grid.covered)
      and result.chosen.has_ink_at_height(result.chosen.grid.covered.bottom)
  } by {
    ink_keeps_its_bounds(result.chosen, drawing, result.chosen.grid.covered)
  }

  // Both counts are the true ones.
  claim result.chosen.is_of(drawing, area) and result.other.is_of(drawing, area)
  claim result.chosen.grid.orientation != result.other.grid.orientation

  landscape = tile(drawing, area, :landscape)
  portrait = tile(drawing, area, :portrait)
  if portrait.sheets.size < landscape.sheets.size {
    Choice { chosen: portrait, other: landscape }
  } else {
    Choice { chosen: landscape, other: portrait }
  }
}

// Whether there are some pieces, and each is a part of a drawn line that the cell covers.
spec fn are_cut_from(pieces: [Line], drawing: [Line], grid: Grid, cell: Cell) -> Bool {
  pieces.size > 0 and grid.covers_all(cell, pieces) and every piece in pieces {
    any line in drawing { is_part_of(piece, line) }
  }
}

pub spec fn shows_only(tiling: Tiling, drawing: [Line]) -> Bool {
  every sheet in tiling.sheets { are_cut_from(sheet.lines, drawing, tiling.grid, sheet.cell) }
}

// Whether the piece is all of the line that the sheet at `cell` covers, and is more than a touch.
spec fn belongs_on(piece: Line, line: Line, grid: Grid, cell: Cell) -> Bool {
  any window: Rect {
    grid.lays(cell, window)
      and is_cut(piece, line, window)
      and (piece.from != piece.to or is_well_inside(piece.from, window, grid.covered))
  }
}

spec fn all_belong_on(pieces: [Line], drawing: [Line], grid: Grid, cell: Cell) -> Bool {
  pieces.size > 0 and every piece in pieces {
    any line in drawing { belongs_on(piece, line, grid, cell) }
  }
}

spec fn Tiling.has_all_of(self, line: Line) -> Bool {
  every cell: Cell, piece: Line {
    if belongs_on(piece, line, @grid, cell) {
      any sheet in @sheets { sheet.cell == cell and sheet.lines.has(piece) }
    }
  }
}

// Whether some sheet covers this place, and has the piece of the line that goes through it.
spec fn Tiling.shows(self, line: Line, place: Place) -> Bool {
  any window: Rect {
    place.is_inside(line, window) and any sheet in @sheets {
      @grid.lays(sheet.cell, window) and any piece in sheet.lines { is_cut(piece, line, window) }
    }
  }
}

pub spec fn shows_all(tiling: Tiling, drawing: [Line]) -> Bool {
  every line in drawing {
    every place: Place { tiling.shows(line, place) }
  }
}

pub spec fn Tiling.has_ink_within(self, around: Rect) -> Bool {
  every sheet in @sheets {
    every piece in sheet.lines { around.has_line(piece) }
  }
}

pub spec fn Tiling.has_ink_at_height(self, height: Int) -> Bool {
  any sheet in @sheets {
    any piece in sheet.lines { piece.from.y == height or piece.to.y == height }
  }
}

// Whether there's one sheet for each cell that isn't blank, with just the pieces that belong on it.
pub spec fn Tiling.is_of(self, drawing: [Line], area: PlotArea) -> Bool {
  @grid.area == area
    and @grid.covered.is_bounds_of(drawing)
    and @sheets.all_distinct(sheet => sheet.cell)
    and (every sheet in @sheets { all_belong_on(sheet.lines, drawing, @grid, sheet.cell) })
    and (every line in drawing { @has_all_of(line) })
}

pub fn tile(drawing: [Line], area: PlotArea, orientation: Orientation) -> Tiling {
  require not drawing.is_empty()
  claim result.grid.area == area and result.grid.orientation == orientation
  claim shows_only(result, drawing)
  claim result.is_of(drawing, area)

  grid = Grid { covered: geometry.bounds(drawing), area, orientation }
  var by_cell = Map<Cell, List<Line>>()
  for done, line in drawing {
    // Pieces are only ever added, so a line that has been shared out stays so.
    invariant is_tiled_up_to(done, drawing, grid, by_cell)

    cells = cells_along(line, grid)
    for tried, cell in cells {
      invariant is_tiled_up_to(done, drawing, grid, by_cell)
      invariant every earlier in cells[..tried] { is_shared_out(line, grid, earlier, by_cell) }

      piece = clip(line, grid.window(cell)) else continue

      // Ink that only touches a sheet's edge leaves it blank, since a neighbor shows that place.
      if piece.is_dot() and grid.is_on_shared_edge(cell, piece.from) { continue }
      by_cell.get_or_insert(cell, []).push(piece)
    }
  }

  var sheets = by_cell.map((cell, lines) => Sheet { cell, lines })
  sheets.sort_by(sheet => sheet.cell)
  Tiling { grid, sheets }
}

// The sheets that a line may cross. It's followed a column at a time, so a long diagonal costs its
// length and not the area around it.
fn cells_along(line: Line, grid: Grid) -> List<Cell> {
  proved require grid.covered.has_line(line)
  claim every cell in result { grid.has(cell) }
  claim every cell: Cell, piece: Line {
    if belongs_on(piece, line, grid, cell) { result.has(cell) }
  }

  var cells = List<Cell>()
  proof cut_windows_meet_line(line)
  (first_column, last_column) = grid.columns_over(line.bounds())
  for column in first_column..last_column + 1 {
    invariant every cell in cells { grid.has(cell) }
    invariant every cell: Cell, piece: Line {
      if belongs_on(piece, line, grid, cell) and cell.column < column { cells.has(cell) }
    }

    strip = Rect { ..grid.window(Cell { row: 0, column }), top: grid.covered.top }
    in_strip = clip(line, strip) else panic("a line enters every column that it spans")
    proof cut_windows_meet_strip(line, strip, in_strip)
    (first_row, last_row) = grid.rows_over(in_strip.bounds())
    prove every cell: Cell, piece: Line {
      if belongs_on(piece, line, grid, cell) and cell.column == column {
        first_row <= cell.row <= last_row
      }
    }

    for row in first_row..last_row + 1 {
      invariant every cell: Cell {
        if cell.column == column and first_row <= cell.row < row { cells.has(cell) }
      }

      cells.push(Cell { row, column })
    }
  }

  cells
}
