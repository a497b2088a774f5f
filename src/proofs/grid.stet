part of grid

// A sheet that has the place, and not on an edge where the run goes on.
spec fn Run.sheet_around(self, place: Int) -> Int {
  opaque

  require @start <= place <= @end, 3 * @overlap <= @size
  claim @has(result) and 0 <= 4 * result <= place - @start
  claim @start <= @start_of(result) <= place
  claim place < @start_of(result) + @size or @end <= @start_of(result) + @size
  claim @start_of(result) < place or @start_of(result) == @start

  first = max(place - @start - @size, 0).ceil_div(@size - @overlap)
  proof mul_monotonic(4, @size - @overlap, first)
  if @start_of(first) + @size == place and place < @end { first + 1 } else { first }
}

pub proof fn some_sheet_is_around(grid: Grid, point: Point) {
  require grid.covered.is_up_to(max_units), grid.covered.has(point)
  claim any cell: Cell, window: Rect {
    grid.lays(cell, window)
      and window.is_up_to(2 * max_units)
      and is_well_inside(point, window, grid.covered)
  }

  column = grid.across().sheet_around(point.x)
  row = grid.up().sheet_around(point.y)
  left = grid.across().start_of(column)
  bottom = grid.up().start_of(row)
  window = Rect {
    left,
    bottom,
    right: left + grid.sheet_width(),
    top: bottom + grid.sheet_height(),
  }

  prove grid.lays(Cell { row, column }, window) and is_well_inside(point, window, grid.covered)
}

// A point that moves with its sheet is plotted where it was before.
pub proof fn moving_keeps_plotted_points(
  before: Grid,
  after: Grid,
  cell: Cell,
  point: Point,
  moved: Point,
) {
  require moved.x == point.x, after.is_raised(before, moved.y - point.y)
  require before.window(cell).has(point), after.window(cell).has(moved)
  claim after.on_plotter(cell, moved) == before.on_plotter(cell, point)
}
