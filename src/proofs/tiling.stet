part of tiling

// Whether the line's piece for this cell has been added, if it has one.
spec fn is_shared_out(line: Line, grid: Grid, cell: Cell, by_cell: Map<Cell, List<Line>>) -> Bool {
  every piece: Line {
    if belongs_on(piece, line, grid, cell) {
      by_cell.get(cell) is some(pieces) and pieces.has(piece)
    }
  }
}

proof fn cut_windows_meet_line(line: Line) {
  claim every piece: Line, window: Rect {
    if is_cut(piece, line, window) {
      window.left <= line.bounds().right and line.bounds().left <= window.right
    }
  } by {
    cut_enters_window(piece, line, window)
    prove every place: Place {
      if place.is_inside(line, window) { window.has(place.point(line)) }
    } by {
      point_stays_inside(place, line, window)
    }
  }
}

// The piece in a column's strip is rounded, but it still reaches each row that the line enters.
proof fn cut_windows_meet_strip(line: Line, strip: Rect, in_strip: Line) {
  require is_cut(in_strip, line, strip)
  require strip.bottom <= line.bounds().bottom, line.bounds().top <= strip.top
  claim every piece: Line, window: Rect {
    if is_cut(piece, line, window) and window.left == strip.left and window.right == strip.right {
      window.bottom <= in_strip.bounds().top and in_strip.bounds().bottom <= window.top
    }
  } by {
    cut_enters_window(piece, line, window)
    prove every place: Place {
      if place.is_inside(line, window) {
        window.bottom <= in_strip.bounds().top and in_strip.bounds().bottom <= window.top
      }
    } by {
      point_stays_inside(place, line, window)
      prove place.is_inside(line, strip)
      cut_reaches(in_strip, line, strip, place)
    }
  }
}
