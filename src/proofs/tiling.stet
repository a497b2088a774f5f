part of tiling

// Whether the line's piece for this cell has been added, if it has one.
spec fn is_shared_out(line: Line, grid: Grid, cell: Cell, by_cell: Map<Cell, List<Line>>) -> Bool {
  every piece: Line {
    if belongs_on(piece, line, grid, cell) {
      by_cell.get(cell) is some(pieces) and pieces.has(piece)
    }
  }
}

// Whether the first `done` lines are shared out, and no cell has a piece that it shouldn't.
spec fn is_tiled_up_to(
  done: Size,
  drawing: [Line],
  grid: Grid,
  by_cell: Map<Cell, List<Line>>,
) -> Bool {
  (every cell, pieces in by_cell { all_belong_on(pieces, drawing, grid, cell) })
    and (every cell, pieces in by_cell { are_cut_from(pieces, drawing, grid, cell) })
    and every line in drawing[..min(done, drawing.size)] {
      every cell: Cell { is_shared_out(line, grid, cell, by_cell) }
    }
}

proof fn cut_windows_meet_line(line: Line) {
  claim every piece: Line, window: Rect {
    if is_cut(piece, line, window) {
      window.left <= line.bounds().right and line.bounds().left <= window.right
    }
  } by {
    prove every place: Place {
      if place.is_inside(line, window) { window.has(place.point(line)) }
    }
  }
}

// The piece in a column's strip is rounded, but it still reaches each row that the line enters.
proof fn cut_windows_meet_strip(line: Line, strip: Rect, in_strip: Line) {
  require is_cut(in_strip, line, strip)
  require strip.bottom <= line.bounds().bottom, line.bounds().top <= strip.top
  claim every piece: Line, window: Rect {
    if is_cut(piece, line, window) and window.left == strip.left and window.right == strip.right {
      window.bottom <= in_strip.bounds().top and in_strip.bounds().bottom <= window.top
    }
  } by {
    prove every place: Place {
      if place.is_inside(line, window) {
        window.bottom <= in_strip.bounds().top and in_strip.bounds().bottom <= window.top
      }
    } by {
      clipping.cut_reaches(in_strip, line, strip, place)
    }
  }
}

proof fn nothing_is_lost(tiling: Tiling, drawing: [Line], area: PlotArea) {
  require tiling.is_of(drawing, area), tiling.grid.covered.is_up_to(max_units)
  claim every line in drawing {
    every place: Place { tiling.shows(line, place) }
  } by {
    place_is_shown(tiling, line, place)
  }
}

proof fn place_is_shown(tiling: Tiling, line: Line, place: Place) {
  spec covered = tiling.grid.covered

  require covered.is_up_to(max_units), covered.has_line(line), tiling.has_all_of(line)

  claim tiling.shows(line, place)

  some_sheet_is_around(tiling.grid, place.point(line))
  prove every cell: Cell, window: Rect {
    if tiling.grid.lays(cell, window)
        and window.is_up_to(2 * max_units)
        and is_well_inside(place.point(line), window, covered) {
      tiling.shows(line, place)
    }
  } by {
    clipping.enters_properly(place, line, window)
    clipping.cut_exists(place, line, window)
  }
}

proof fn ink_keeps_its_bounds(tiling: Tiling, drawing: [Line], around: Rect) {
  require around.is_bounds_of(drawing), shows_only(tiling, drawing), shows_all(tiling, drawing)
  claim tiling.has_ink_within(around)
  claim tiling.has_ink_at_height(around.bottom)

  prove every line in drawing {
    tiling.has_ink_at_height(line.from.y) and tiling.has_ink_at_height(line.to.y)
  } by {
    // A sheet that covers an end of a line has that very point.
    prove tiling.shows(line, Place { part: 0, whole: 1 })
    prove tiling.shows(line, Place { part: 1, whole: 1 })
  }
}

// Once a drawing is moved up or down, each sheet still has every piece that it had, moved by the
// same distance. Moving it back shows that no sheet or piece was gained.
pub proof fn moving_keeps_each_piece(
  before: Tiling,
  after: Tiling,
  drawing: [Line],
  moved: [Line],
  rise: Int,
) {
  require geometry.are_raised(moved, drawing, rise)
  require before.is_of(drawing, before.grid.area), after.is_of(moved, before.grid.area)
  require before.grid.covered.is_up_to(max_units), after.grid.covered.is_up_to(max_units)
  require after.grid.orientation == before.grid.orientation
  claim after.grid.is_raised(before.grid, rise)
  claim every sheet in before.sheets {
    every piece in sheet.lines { after.has_raised(piece, sheet.cell, rise) }
  }

  prove every index, line in drawing {
    every cell: Cell, piece: Line {
      if belongs_on(piece, line, before.grid, cell) { after.has_raised(piece, cell, rise) }
    }
  } by {
    piece_is_raised(before.grid, after, line, moved[index], piece, cell, rise)
  }
}

spec fn Tiling.has_raised(self, piece: Line, cell: Cell, rise: Int) -> Bool {
  any sheet in @sheets {
    sheet.cell == cell and any moved in sheet.lines { moved.is_raised(piece, rise) }
  }
}

proof fn piece_is_raised(
  grid: Grid,
  after: Tiling,
  line: Line,
  moved: Line,
  piece: Line,
  cell: Cell,
  rise: Int,
) {
  require belongs_on(piece, line, grid, cell), after.has_all_of(moved)
  require moved.is_raised(line, rise), after.grid.is_raised(grid, rise)
  require grid.covered.is_up_to(max_units), after.grid.covered.is_up_to(max_units)
  claim after.has_raised(piece, cell, rise)

  prove every window: Rect {
    if grid.lays(cell, window) and is_cut(piece, line, window) {
      belongs_on(piece.raised(rise), moved, after.grid, cell)
    }
  } by {
    raised = Rect { ..window, bottom: window.bottom + rise, top: window.top + rise }
    clipping.cut_is_raised(piece, line, window, moved, raised, rise)
  }
}
