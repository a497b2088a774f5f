// Points, lines and rectangles with whole coordinates. x runs to the right, and y runs up.

pub data Point { x: Int, y: Int }

pub fn Point.new(x: Int, y: Int) -> Point { Point { x, y } }

// One straight move with the pen down. A drawing is a list of these. Moves with the pen lifted
// aren't kept at all, so nothing can mistake one for ink.
pub data Line { from: Point, to: Point }

pub fn Line.new(from_x: Int, from_y: Int, to_x: Int, to_y: Int) -> Line {
  Line { from: Point(from_x, from_y), to: Point(to_x, to_y) }
}

pub fn Line.is_dot(self) -> Bool { @from == @to }

// A negative `rise` lowers it.
pub fn Line.raised(self, rise: Int) -> Line { Line(@from.x, @from.y + rise, @to.x, @to.y + rise) }

pub spec fn Line.is_raised(self, before: Line, rise: Int) -> Bool {
  @from.x == before.from.x
    and @from.y == before.from.y + rise
    and @to.x == before.to.x
    and @to.y == before.to.y + rise
}

pub spec fn are_raised(after: [Line], before: [Line], rise: Int) -> Bool {
  after.size == before.size and every index, line in after { line.is_raised(before[index], rise) }
}

// A rectangle includes its edges.
pub data Rect { left: Int, bottom: Int, right: Int, top: Int }

pub fn Rect.width(self) -> Int { @right - @left }
pub fn Rect.height(self) -> Int { @top - @bottom }

pub fn Rect.has(self, point: Point) -> Bool {
  @left <= point.x <= @right and @bottom <= point.y <= @top
}

pub fn Rect.has_line(self, line: Line) -> Bool { @has(line.from) and @has(line.to) }

pub spec fn Rect.is_point(self) -> Bool { @left == @right and @bottom == @top }

pub spec fn Rect.is_raised(self, before: Rect, rise: Int) -> Bool {
  @left == before.left
    and @bottom == before.bottom + rise
    and @right == before.right
    and @top == before.top + rise
}

// Whether all its coordinates are from 0 to `limit`.
pub spec fn Rect.is_up_to(self, limit: Int) -> Bool {
  0 <= @left <= @right <= limit and 0 <= @bottom <= @top <= limit
}

// Whether a point of `whole` is in the window, and off each edge that has more of `whole` beyond
// it.
pub spec fn is_well_inside(point: Point, window: Rect, whole: Rect) -> Bool {
  (window.left < point.x or window.left <= whole.left)
    and (point.x < window.right or whole.right <= window.right)
    and (window.bottom < point.y or window.bottom <= whole.bottom)
    and (point.y < window.top or whole.top <= window.top)
}

pub fn Rect.union(self, other: Rect) -> Rect {
  Rect {
    left: min(@left, other.left),
    bottom: min(@bottom, other.bottom),
    right: max(@right, other.right),
    top: max(@top, other.top),
  }
}

pub fn Line.bounds(self) -> Rect {
  Rect {
    left: min(@from.x, @to.x),
    bottom: min(@from.y, @to.y),
    right: max(@from.x, @to.x),
    top: max(@from.y, @to.y),
  }
}

// Whether this is the smallest rectangle around the lines.
pub spec fn Rect.is_bounds_of(self, lines: [Line]) -> Bool {
  (every line in lines { @has_line(line) })
    and (any line in lines { line.from.x == @left or line.to.x == @left })
    and (any line in lines { line.from.x == @right or line.to.x == @right })
    and (any line in lines { line.from.y == @bottom or line.to.y == @bottom })
    and (any line in lines { line.from.y == @top or line.to.y == @top })
}

pub fn bounds(lines: [Line]) -> Rect {
  require not lines.is_empty()
  claim result.is_bounds_of(lines)

  var around = lines[0].bounds()
  for line in lines { around = around.union(line.bounds()) }
  around
}
