// Where the overlapping sheets lie on the wall. All lengths are in plotter units.
part proofs/grid

import ./geometry { Line, Point, Rect, is_well_inside }
import ./measure { Units, max_units }

// The part of the paper that the pen may use, along the plotter's own x and y, and how much of it
// neighbors share. A third of each side is left unshared, so only neighbors ever overlap.
pub data PlotArea { width: Units, height: Units, overlap: Int }
  where overlap >= 2, 3 * overlap <= width, 3 * overlap <= height

// How a sheet hangs on the wall. It always goes into the plotter the same way.
pub type Orientation = landscape | portrait

// A sheet's place, counted from 0 at the bottom left.
pub data Cell { row: Int, column: Int }

Cell is Ordered

// People count from 1, so the bottom left sheet is R1C1.
pub fn Cell.row_name(self) -> Text { "R{@row + 1}" }
pub fn Cell.column_name(self) -> Text { "C{@column + 1}" }

pub fn Cell.name(self) -> Text {
  claim result == "R{@row + 1}C{@column + 1}"

  @row_name() + @column_name()
}

// Sheets are laid from the bottom left corner of `covered` until all of it is covered.
pub data Grid { covered: Rect, area: PlotArea, orientation: Orientation }

pub fn Grid.sheet_width(self) -> Int {
  match @orientation {
    :landscape => max(@area.width, @area.height)
    :portrait => min(@area.width, @area.height)
  }
}

pub fn Grid.sheet_height(self) -> Int {
  match @orientation {
    :landscape => min(@area.width, @area.height)
    :portrait => max(@area.width, @area.height)
  }
}

// Whether the grid has a sheet at `cell`, which shows `window`.
pub spec fn Grid.lays(self, cell: Cell, window: Rect) -> Bool {
  @across().lays(cell.column, window.left, window.right)
    and @up().lays(cell.row, window.bottom, window.top)
}

pub spec fn Grid.has(self, cell: Cell) -> Bool {
  @across().has(cell.column) and @up().has(cell.row)
}

pub spec fn Grid.is_raised(self, before: Grid, rise: Int) -> Bool {
  @covered.is_raised(before.covered, rise)
    and @area == before.area
    and @orientation == before.orientation
}

// Whether the point is in the cell's window.
pub spec fn Grid.covers(self, cell: Cell, point: Point) -> Bool {
  0 <= point.x - @across().start_of(cell.column) <= @sheet_width()
    and 0 <= point.y - @up().start_of(cell.row) <= @sheet_height()
}

pub spec fn Grid.covers_all(self, cell: Cell, lines: [Line]) -> Bool {
  every line in lines { @covers(cell, line.from) and @covers(cell, line.to) }
}

// The part of the wall that a sheet shows.
pub fn Grid.window(self, cell: Cell) -> Rect {
  claim every window: Rect { @lays(cell, window) == (@has(cell) and window == result) }
  claim every point: Point { result.has(point) == @covers(cell, point) }

  // It's the whole plot area, with its long side across in landscape, and up in portrait.
  claim (result.width(), result.height()) == (@area.width, @area.height)
    or (result.width(), result.height()) == (@area.height, @area.width)
  claim match @orientation {
    :landscape => result.width() >= result.height()
    :portrait => result.width() <= result.height()
  }

  left = @covered.left + cell.column * (@sheet_width() - @area.overlap)
  bottom = @covered.bottom + cell.row * (@sheet_height() - @area.overlap)
  Rect { left, bottom, right: left + @sheet_width(), top: bottom + @sheet_height() }
}

// Whether a point of the sheet is on one of its edges that a neighbor reaches past.
pub fn Grid.is_on_shared_edge(self, cell: Cell, point: Point) -> Bool {
  window = @window(cell)
  (point.x == window.left and point.x > @covered.left)
    or (point.x == window.right and point.x < @covered.right)
    or (point.y == window.bottom and point.y > @covered.bottom)
    or (point.y == window.top and point.y < @covered.top)
}

// The first and last columns that show some of `part`, which is inside what's covered.
pub fn Grid.columns_over(self, part: Rect) -> (Int, Int) {
  @across().sheets_over(part.left, part.right)
}

pub fn Grid.rows_over(self, part: Rect) -> (Int, Int) { @up().sheets_over(part.bottom, part.top) }

fn Grid.across(self) -> Run {
  Run { start: @covered.left, end: @covered.right, size: @sheet_width(), overlap: @area.overlap }
}

fn Grid.up(self) -> Run {
  Run { start: @covered.bottom, end: @covered.top, size: @sheet_height(), overlap: @area.overlap }
}

pub fn Grid.column_count(self) -> Int { @columns_over(@covered).1 + 1 }
pub fn Grid.row_count(self) -> Int { @rows_over(@covered).1 + 1 }

// A row or a column of sheets, which stops with the first sheet that reaches `end`.
data Run { start: Int, end: Int, size: Int, overlap: Int } where 2 <= overlap < size

spec fn Run.start_of(self, index: Int) -> Int { @start + index * (@size - @overlap) }

spec fn Run.has(self, index: Int) -> Bool {
  index == 0 or (index > 0 and @start_of(index) + @overlap < @end)
}

spec fn Run.lays(self, index: Int, low: Int, high: Int) -> Bool {
  @has(index) and low == @start_of(index) and high == low + @size
}

fn Run.sheets_over(self, low: Int, high: Int) -> (Int, Int) {
  claim every index: Int {
    if @start <= high {
      (result.0 <= index <= result.1)
        == (@has(index) and @start_of(index) <= high and low <= @start_of(index) + @size)
    }
  }

  last_begun = (high - @start) / (@size - @overlap)
  prove every index: Int {
    if @start <= high { (index <= last_begun) == (@start_of(index) <= high) }
  }

  (@first_to_reach(low), min(last_begun, @first_to_reach(@end)))
}

fn Run.first_to_reach(self, place: Int) -> Int {
  claim result >= 0
  claim every index: Int {
    (result <= index) == (index >= 0 and place <= @start_of(index) + @size)
  }

  claim every index: Int {
    (index <= result) == (index <= 0 or @start_of(index) + @overlap < place)
  }

  max(place - @start - @size, 0).ceil_div(@size - @overlap)
}

// Whether a sheet is turned a quarter turn clockwise between the plotter and the wall.
pub fn Grid.is_turned(self) -> Bool { @sheet_width() != @area.width }

// Where the plotter's pen has to go, to draw a point of the wall on this sheet.
pub fn Grid.on_plotter(self, cell: Cell, point: Point) -> Point {
  require @window(cell).has(point)
  proved require @covers(cell, point)
  claim 0 <= result.x <= @area.width and 0 <= result.y <= @area.height
  claim @hangs_at(cell, result, point)

  window = @window(cell)
  if @is_turned() {
    Point(window.top - point.y, point.x - window.left)
  } else {
    Point(point.x - window.left, point.y - window.bottom)
  }
}

// Whether a plotted point is at `on_wall` once its sheet is hung.
pub spec fn Grid.hangs_at(self, cell: Cell, plotted: Point, on_wall: Point) -> Bool {
  (x, y) = if @is_turned() { (plotted.y, @area.width - plotted.x) } else { (plotted.x, plotted.y) }
  on_wall.x == @window(cell).left + x and on_wall.y == @window(cell).bottom + y
}
