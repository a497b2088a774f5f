// Where the overlapping sheets lie on the wall. All lengths are in plotter units.
import ./geometry { Point, Rect }

// The part of the paper that the pen may use, along the plotter's own x and y, and how much of it
// neighbors share. A third of each side is left unshared, so only neighbors ever overlap.
pub data PlotArea { width: Int, height: Int, overlap: Int }
  where overlap >= 2, 3 * overlap <= width, 3 * overlap <= height

// How a sheet hangs on the wall. It always goes into the plotter the same way.
pub type Orientation = landscape | portrait

// A sheet's place, counted from 0 at the bottom left.
pub data Cell { row: Int, column: Int }

Cell is Ordered

// People count from 1, so the bottom left sheet is R1C1.
pub fn Cell.row_name(self) -> Text { "R{@row + 1}" }
pub fn Cell.column_name(self) -> Text { "C{@column + 1}" }
pub fn Cell.name(self) -> Text { @row_name() + @column_name() }

// Sheets are laid from the bottom left corner of `covered` until all of it is covered.
pub data Grid { covered: Rect, area: PlotArea, orientation: Orientation }

pub fn Grid.sheet_width(self) -> Int {
  match @orientation {
    :landscape => max(@area.width, @area.height)
    :portrait => min(@area.width, @area.height)
  }
}

pub fn Grid.sheet_height(self) -> Int {
  match @orientation {
    :landscape => min(@area.width, @area.height)
    :portrait => max(@area.width, @area.height)
  }
}

// The part of the wall that a sheet shows.
pub fn Grid.window(self, cell: Cell) -> Rect {
  left = @covered.left + cell.column * (@sheet_width() - @area.overlap)
  bottom = @covered.bottom + cell.row * (@sheet_height() - @area.overlap)
  Rect { left, bottom, right: left + @sheet_width(), top: bottom + @sheet_height() }
}

// The first and last columns that show some of `part`, which is inside what's covered.
pub fn Grid.columns_over(self, part: Rect) -> (Int, Int) {
  run = Run {
    start: @covered.left,
    end: @covered.right,
    size: @sheet_width(),
    overlap: @area.overlap,
  }

  run.sheets_over(part.left, part.right)
}

pub fn Grid.rows_over(self, part: Rect) -> (Int, Int) {
  run = Run {
    start: @covered.bottom,
    end: @covered.top,
    size: @sheet_height(),
    overlap: @area.overlap,
  }

  run.sheets_over(part.bottom, part.top)
}

pub fn Grid.column_count(self) -> Int { @columns_over(@covered).1 + 1 }
pub fn Grid.row_count(self) -> Int { @rows_over(@covered).1 + 1 }

// A row or a column of sheets, which stops with the first sheet that reaches `end`.
data Run { start: Int, end: Int, size: Int, overlap: Int }

fn Run.sheets_over(self, low: Int, high: Int) -> (Int, Int) {
  last_begun = (high - @start) / (@size - @overlap)
  (@first_to_reach(low), min(last_begun, @first_to_reach(@end)))
}

fn Run.first_to_reach(self, place: Int) -> Int {
  max(place - @start - @size, 0).ceil_div(@size - @overlap)
}

// Whether a sheet is turned a quarter turn clockwise between the plotter and the wall.
pub fn Grid.is_turned(self) -> Bool { @sheet_width() != @area.width }

// Where the plotter's pen has to go, to draw a point of the wall on this sheet.
pub fn Grid.on_plotter(self, cell: Cell, point: Point) -> Point {
  require @window(cell).has(point)
  claim 0 <= result.x <= @area.width and 0 <= result.y <= @area.height
  claim @hangs_at(cell, result, point)

  window = @window(cell)
  if @is_turned() {
    Point(window.top - point.y, point.x - window.left)
  } else {
    Point(point.x - window.left, point.y - window.bottom)
  }
}

// Whether a plotted point is at `on_wall` once its sheet is hung.
spec fn Grid.hangs_at(self, cell: Cell, plotted: Point, on_wall: Point) -> Bool {
  (x, y) = if @is_turned() { (plotted.y, @area.width - plotted.x) } else { (plotted.x, plotted.y) }
  on_wall.x == @window(cell).left + x and on_wall.y == @window(cell).bottom + y
}
