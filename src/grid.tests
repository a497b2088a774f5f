fn grid_over(width: Int, height: Int, orientation: Orientation = :landscape) -> Grid {
  covered = Rect { left: 5, bottom: 7, right: 5 + width, top: 7 + height }
  Grid { covered, area: PlotArea { width: 100, height: 60, overlap: 10 }, orientation }
}

test "each sheet starts one overlap before the last one ends" {
  cell = Cell { row: 1, column: 2 }
  expect grid_over(300, 300).window(cell) == Rect { left: 185, bottom: 57, right: 285, top: 117 }
  expect grid_over(300, 300, :portrait).window(cell)
    == Rect { left: 105, bottom: 97, right: 165, top: 197 }
}

test "a sheet is added only when the drawing passes the last one" {
  expect [0, 100, 101, 190, 191].map(width => grid_over(width, 0).column_count()) == [1, 1, 2, 2, 3]
  expect [0, 60, 61, 110, 111].map(height => grid_over(0, height).row_count()) == [1, 1, 2, 2, 3]
}

test "a place in an overlap is on both sheets" {
  grid = grid_over(300, 0)
  columns =
    [94, 95, 105, 106].map(x => grid.columns_over(Rect { left: x, bottom: 7, right: x, top: 7 }))
  expect columns == [(0, 0), (0, 1), (0, 1), (1, 1)]
}

test "a sheet is turned to lie in the plotter, and isn't mirrored" {
  cell = Cell { row: 0, column: 0 }
  letter_l = [Point(5, 27), Point(5, 7), Point(15, 7)]
  expect letter_l.map(point => grid_over(50, 50).on_plotter(cell, point))
    == [Point(0, 20), Point(0, 0), Point(10, 0)]
  expect letter_l.map(point => grid_over(50, 50, :portrait).on_plotter(cell, point))
    == [Point(80, 0), Point(100, 0), Point(100, 10)]
}
