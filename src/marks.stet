// Alignment marks. Each corner of a sheet has one, in the middle of the square that it shares with
// its neighbors. So sheets that meet along a side have two in common, which fixes their angle too.
import ./geometry { Line, Point, Rect }
import ./grid { Cell, Grid }

const largest_radius = 200  // 5 mm

pub table Corner | rows_up: Int | columns_right: Int {
  bottom_left    | 0            | 0
  bottom_right   | 0            | 1
  top_left       | 1            | 0
  top_right      | 1            | 1
}

// Where a mark is on the wall.
pub fn center(grid: Grid, cell: Cell, corner: Corner) -> Point {
  // Every mark is worked out as some sheet's bottom left one. Measuring in from a right or a top
  // edge would put it a unit out when the overlap is odd.
  window =
    grid.window(Cell { row: cell.row + corner.rows_up, column: cell.column + corner.columns_right })
  Point(window.left + grid.area.overlap / 2, window.bottom + grid.area.overlap / 2)
}

// The rectangle that has a sheet's marks at its corners.
pub fn frame(grid: Grid, cell: Cell) -> Rect {
  Line { from: center(grid, cell, :bottom_left), to: center(grid, cell, :top_right) }.bounds()
}

pub fn radius(grid: Grid) -> Int { min(grid.area.overlap / 2, largest_radius) }

// Whether the lines have a cross whose arms meet at `at`, and each go `reach` from there.
spec fn has_cross(drawn: [Line], at: Point, reach: Int) -> Bool {
  reach >= 1
    and (any line in drawn { is_through(line, at, reach, 0) })
    and (any line in drawn { is_through(line, at, 0, reach) })
}

spec fn is_through(line: Line, at: Point, across: Int, up: Int) -> Bool {
  line.from.x == at.x - across
    and line.from.y == at.y - up
    and line.to.x == at.x + across
    and line.to.y == at.y + up
}

spec fn is_near(point: Point, at: Point, reach: Int) -> Bool {
  at.x - reach <= point.x <= at.x + reach and at.y - reach <= point.y <= at.y + reach
}

// Whether the lines have a cross at each of the sheet's four centers, and nothing away from those.
pub spec fn are_marks_of(drawn: [Line], grid: Grid, cell: Cell) -> Bool {
  (every corner: Corner { has_cross(drawn, center(grid, cell, corner), radius(grid)) })
    and every line in drawn {
      any corner: Corner {
        is_near(line.from, center(grid, cell, corner), radius(grid))
          and is_near(line.to, center(grid, cell, corner), radius(grid))
      }
    }
}

// A sheet's four marks, in wall coordinates.
pub fn lines(grid: Grid, cell: Cell) -> List<Line> {
  claim are_marks_of(result, grid, cell)
  claim grid.covers_all(cell, result)

  Corner.all.flat_map(corner => shape(center(grid, cell, corner), radius(grid)))
}

// A cross in a diamond, which can't be taken for lettering.
fn shape(at: Point, reach: Int) -> List<Line> {
  claim if reach >= 1 {
    has_cross(result, at, reach) and every line in result {
      is_near(line.from, at, reach) and is_near(line.to, at, reach)
    }
  }

  (left, right, bottom, top) = (at.x - reach, at.x + reach, at.y - reach, at.y + reach)
  [
    Line(at.x, bottom, at.x, top),
    Line(left, at.y, right, at.y),
    Line(right, at.y, at.x, top),
    Line(at.x, top, left, at.y),
    Line(left, at.y, at.x, bottom),
    Line(at.x, bottom, right, at.y),
  ]
}

pub proof fn marks_match_side_by_side(grid: Grid, left: Cell, right: Cell) {
  require right.row == left.row, right.column == left.column + 1
  claim center(grid, left, :bottom_right) == center(grid, right, :bottom_left)
  claim center(grid, left, :top_right) == center(grid, right, :top_left)
}

pub proof fn marks_match_one_above_another(grid: Grid, lower: Cell, upper: Cell) {
  require upper.row == lower.row + 1, upper.column == lower.column
  claim center(grid, lower, :top_left) == center(grid, upper, :bottom_left)
  claim center(grid, lower, :top_right) == center(grid, upper, :bottom_right)
}
