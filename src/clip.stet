// Cuts a line down to the part that's inside a window.
//
// This is Liang and Barsky's method in whole numbers. A line is divided into |dx| * |dy| equal
// ticks, so that it reaches each whole x and each whole y at a whole tick. Deciding what's inside
// is then exact, and only the two new ends are rounded.
part proofs/clip

import ./geometry { Line, Point, Rect, is_well_inside }
import ./measure { max_units }

// An exact place on a line, which is `part / whole` of the way along it.
pub spec data Place { part: Int, whole: Int } where 0 <= part <= whole, whole >= 1

spec fn Place.is_up_to(self, other: Place) -> Bool { @part * other.whole <= other.part * @whole }

// Whether a coordinate that goes from `start` to `end` is from `low` to `high` here.
spec fn Place.is_between(self, low: Int, high: Int, start: Int, end: Int) -> Bool {
  (low - start) * @whole <= (end - start) * @part <= (high - start) * @whole
}

pub spec fn Place.is_inside(self, line: Line, window: Rect) -> Bool {
  @is_between(window.left, window.right, line.from.x, line.to.x)
    and @is_between(window.bottom, window.top, line.from.y, line.to.y)
}

// Such a coordinate, to the nearest unit. A half goes toward `end`.
spec fn Place.rounded(self, start: Int, end: Int) -> Int {
  opaque

  claim min(start, end) <= result <= max(start, end)
  claim if start <= end {
    -@whole < 2 * ((result - start) * @whole - (end - start) * @part) <= @whole
  } else {
    -@whole <= 2 * ((result - start) * @whole - (end - start) * @part) < @whole
  }

  if start <= end {
    start + (2 * (end - start) * @part + @whole) / (2 * @whole)
  } else {
    start - (2 * (start - end) * @part + @whole) / (2 * @whole)
  }
}

pub spec fn Place.point(self, line: Line) -> Point {
  Point { x: @rounded(line.from.x, line.to.x), y: @rounded(line.from.y, line.to.y) }
}

// Whether the point is on the line and between its ends, to the nearest unit.
spec fn lies_on(point: Point, line: Line) -> Bool {
  any place: Place { point == place.point(line) }
}

pub spec fn is_part_of(piece: Line, line: Line) -> Bool {
  lies_on(piece.from, line) and lies_on(piece.to, line)
}

// Whether the piece is all of the line that's inside the window, to the nearest unit.
pub spec fn is_cut(piece: Line, line: Line, window: Rect) -> Bool {
  opaque

  (piece.from == line.from or is_at_edge(piece.from, line.from, window))
    and (piece.to == line.to or is_at_edge(piece.to, line.to, window))
    and any first: Place, last: Place {
      enters_and_leaves(line, window, first, last)
        and piece.from == first.point(line)
        and piece.to == last.point(line)
    }
}

// Whether the point is on an edge of the window that `beyond` is outside.
spec fn is_at_edge(point: Point, beyond: Point, window: Rect) -> Bool {
  (point.x == window.left and beyond.x < point.x)
    or (point.x == window.right and beyond.x > point.x)
    or (point.y == window.bottom and beyond.y < point.y)
    or (point.y == window.top and beyond.y > point.y)
}

// Whether these are the first and last places of the line that are inside the window.
spec fn enters_and_leaves(line: Line, window: Rect, first: Place, last: Place) -> Bool {
  first.is_inside(line, window) and last.is_inside(line, window) and every place: Place {
    if place.is_inside(line, window) { first.is_up_to(place) and place.is_up_to(last) }
  }
}

// How one coordinate changes along a line of `ticks` ticks.
data Axis { start: Int, end: Int, ticks: Int, ticks_per_unit: Int }
  where ticks >= 1,
    ticks_per_unit >= 1,
    start == end or ticks == (end - start).abs() * ticks_per_unit

// Whether the exact coordinate at this tick is from `low` to `high`.
spec fn Axis.is_within(self, tick: Int, low: Int, high: Int) -> Bool {
  moved = if @start < @end { tick } else if @start > @end { -tick } else { 0 }
  0 <= tick <= @ticks
    and (low - @start) * @ticks_per_unit <= moved <= (high - @start) * @ticks_per_unit
}

// The first and last ticks at which the coordinate is from `low` to `high`. If it never is, the
// first comes after the last.
fn Axis.ticks_within(self, low: Int, high: Int) -> (Int, Int) {
  claim every tick: Int {
    (result.0 <= tick <= result.1) == @is_within(tick, low, high)
  }

  claim every place: Place {
    if place.is_between(low, high, @start, @end) {
      result.0 * place.whole <= place.part * @ticks <= result.1 * place.whole
    }
  } by {
    mul_monotonic((@end - @start) * place.part, (high - @start) * place.whole, @ticks_per_unit)
    mul_monotonic((low - @start) * place.whole, (@end - @start) * place.part, @ticks_per_unit)
  }

  if @start == @end {
    return if low <= @start <= high { (0, @ticks) } else { (1, 0) }
  }

  to_low = (low - @start) * @ticks_per_unit
  to_high = (high - @start) * @ticks_per_unit
  (first, last) = if @start < @end { (to_low, to_high) } else { (-to_high, -to_low) }
  (max(first, 0), min(last, @ticks))
}

// The coordinate at a tick, to the nearest unit.
fn Axis.at(self, tick: Int) -> Int {
  require 0 <= tick <= @ticks
  claim result == Place { part: tick, whole: @ticks }.rounded(@start, @end)
  claim every low: Int, high: Int {
    if @is_within(tick, low, high) { low <= result <= high }
  }

  if @start == @end { return @start }
  units = (2 * tick + @ticks_per_unit) / (2 * @ticks_per_unit)
  if @start < @end { @start + units } else { @start - units }
}

// Returns none if the line misses the window.
pub fn clip(line: Line, window: Rect) -> Line? {
  claim if result is some(piece) { window.has_line(piece) and is_part_of(piece, line) }
  claim every place: Place {
    if place.is_inside(line, window) { result is not none }
  }

  // The piece is never cut short, and no other would do.
  claim if result is some(piece) { is_cut(piece, line, window) }
  claim every piece: Line {
    if is_cut(piece, line, window) { result == piece }
  } by {
    if result is some(ours) { cut_is_unique(piece, ours, line, window) }
  }

  width = max((line.to.x - line.from.x).abs(), 1)
  height = max((line.to.y - line.from.y).abs(), 1)
  ticks = width * height
  x = Axis { start: line.from.x, end: line.to.x, ticks, ticks_per_unit: height }
  y = Axis { start: line.from.y, end: line.to.y, ticks, ticks_per_unit: width }

  (first_x, last_x) = x.ticks_within(window.left, window.right)
  (first_y, last_y) = y.ticks_within(window.bottom, window.top)
  first = max(first_x, first_y)
  last = min(last_x, last_y)
  if first > last { return none }

  piece = Line(x.at(first), y.at(first), x.at(last), y.at(last))

  // Both ends are inside the window before they're rounded, and rounding can't pass a whole edge.
  prove x.is_within(first, window.left, window.right)
    and x.is_within(last, window.left, window.right)
    and y.is_within(first, window.bottom, window.top)
    and y.is_within(last, window.bottom, window.top)

  // The ticks say how far along the line each end is.
  spec entry = Place { part: first, whole: ticks }
  spec exit = Place { part: last, whole: ticks }
  prove piece.from == entry.point(line) and piece.to == exit.point(line)

  // Both are inside the window, and no place before the one or after the other is.
  proof tick_is_inside(x, y, first, line, window)
  proof tick_is_inside(x, y, last, line, window)
  prove enters_and_leaves(line, window, entry, exit)

  // An end that was cut is exactly on an edge.
  proof tick_is_at_limit(x, first, window.left, window.right)
  proof tick_is_at_limit(y, first, window.bottom, window.top)
  proof tick_is_at_limit(x, last, window.left, window.right)
  proof tick_is_at_limit(y, last, window.bottom, window.top)
  piece
}
