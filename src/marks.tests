import ./geometry { Rect }
import ./grid { PlotArea }

fn grid_with(overlap: Int) -> Grid {
  covered = Rect { left: 0, bottom: 0, right: 9000, top: 9000 }
  Grid { covered, area: PlotArea { width: 4000, height: 3000, overlap }, orientation: :landscape }
}

test "marks are in the middle of the overlaps, rounded down if those are odd" {
  expect Corner.all.map(corner => center(grid_with(101), Cell { row: 0, column: 0 }, corner))
    == [Point(50, 50), Point(3949, 50), Point(50, 2949), Point(3949, 2949)]
}

type Overlap = Int where 2 <= it <= 1000

test "where two sheets overlap, they show the very same marks" (overlap: Overlap) {
  grid = grid_with(overlap)
  here = Cell { row: 1, column: 1 }
  for (row, column, shared_marks) in [(1, 2, 2), (2, 1, 2), (2, 2, 1), (0, 2, 1), (1, 3, 0)] {
    there = Cell { row, column }
    ours = lines(grid, here).filter(line => grid.window(there).has_line(line))
    theirs = lines(grid, there).filter(line => grid.window(here).has_line(line))
    expect ours == theirs
    expect ours.size == 6 * shared_marks
  }
}

test "a mark is a cross in a diamond, 10 mm across or as wide as the overlap" {
  (overlap, low, middle, high) = each((800, 200, 400, 600), (300, 0, 150, 300))
  expect lines(grid_with(overlap), Cell { row: 0, column: 0 })[..6] == [
    Line(middle, low, middle, high),
    Line(low, middle, high, middle),
    Line(high, middle, middle, high),
    Line(middle, high, low, middle),
    Line(low, middle, middle, low),
    Line(middle, low, high, middle),
  ]
}
