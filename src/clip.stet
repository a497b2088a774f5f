// Cuts a line down to the part that's inside a window.
//
// This is Liang and Barsky's method in whole numbers. A line is divided into |dx| * |dy| equal
// ticks, so that it reaches each whole x and each whole y at a whole tick. Deciding what's inside
// is then exact, and only the two new ends are rounded.
import ./geometry { Line, Point, Rect }

// Whether `value` is within half a unit of the place that's `part / whole` of the way to `end`.
spec fn is_rounded(value: Int, start: Int, end: Int, part: Int, whole: Int) -> Bool {
  -whole <= 2 * ((value - start) * whole - (end - start) * part) <= whole
}

spec fn lies_at(point: Point, line: Line, part: Int, whole: Int) -> Bool {
  0 <= part <= whole
    and whole >= 1
    and is_rounded(point.x, line.from.x, line.to.x, part, whole)
    and is_rounded(point.y, line.from.y, line.to.y, part, whole)
}

// Whether the point is on the line and between its ends, to the nearest unit.
spec fn lies_on(point: Point, line: Line) -> Bool {
  any part: Int, whole: Int { lies_at(point, line, part, whole) }
}

pub spec fn is_part_of(piece: Line, line: Line) -> Bool {
  lies_on(piece.from, line) and lies_on(piece.to, line)
}

// Whether the place that's `part / whole` of the way to `end` is from `low` to `high`.
spec fn is_between(low: Int, high: Int, start: Int, end: Int, part: Int, whole: Int) -> Bool {
  0 <= part <= whole
    and whole >= 1
    and (low - start) * whole <= (end - start) * part <= (high - start) * whole
}

spec fn is_inside_at(window: Rect, line: Line, part: Int, whole: Int) -> Bool {
  is_between(window.left, window.right, line.from.x, line.to.x, part, whole)
    and is_between(window.bottom, window.top, line.from.y, line.to.y, part, whole)
}

// How one coordinate changes along a line of `ticks` ticks.
data Axis { start: Int, end: Int, ticks: Int, ticks_per_unit: Int }
  where ticks >= 1,
    ticks_per_unit >= 1,
    start == end or ticks == (end - start).abs() * ticks_per_unit

// Whether the exact coordinate at this tick is from `low` to `high`.
spec fn Axis.is_within(self, tick: Int, low: Int, high: Int) -> Bool {
  moved = if @start < @end { tick } else if @start > @end { -tick } else { 0 }
  0 <= tick <= @ticks
    and (low - @start) * @ticks_per_unit <= moved <= (high - @start) * @ticks_per_unit
}

// The first and last ticks at which the coordinate is from `low` to `high`. If it never is, the
// first comes after the last.
fn Axis.ticks_within(self, low: Int, high: Int) -> (Int, Int) {
  claim every tick: Int {
    (result.0 <= tick <= result.1) == @is_within(tick, low, high)
  }

  claim every part: Int, whole: Int {
    if is_between(low, high, @start, @end, part, whole) {
      result.0 * whole <= part * @ticks <= result.1 * whole
    }
  } by {
    mul_monotonic((@end - @start) * part, (high - @start) * whole, @ticks_per_unit)
  }

  if @start == @end {
    return if low <= @start <= high { (0, @ticks) } else { (1, 0) }
  }

  to_low = (low - @start) * @ticks_per_unit
  to_high = (high - @start) * @ticks_per_unit
  (first, last) = if @start < @end { (to_low, to_high) } else { (-to_high, -to_low) }
  (max(first, 0), min(last, @ticks))
}

// The coordinate at a tick, to the nearest unit.
fn Axis.at(self, tick: Int) -> Int {
  require 0 <= tick <= @ticks
  claim is_rounded(result, @start, @end, tick, @ticks)
  claim every low: Int, high: Int {
    if @is_within(tick, low, high) { low <= result <= high }
  }

  if @start == @end { return @start }
  units = (2 * tick + @ticks_per_unit) / (2 * @ticks_per_unit)
  if @start < @end { @start + units } else { @start - units }
}

// Returns none if the line misses the window.
pub fn clip(line: Line, window: Rect) -> Line? {
  claim if result is some(piece) { window.has_line(piece) and is_part_of(piece, line) }
  claim every part: Int, whole: Int {
    if is_inside_at(window, line, part, whole) { result is not none }
  }

  run = max((line.to.x - line.from.x).abs(), 1)
  rise = max((line.to.y - line.from.y).abs(), 1)
  ticks = run * rise
  x = Axis { start: line.from.x, end: line.to.x, ticks, ticks_per_unit: rise }
  y = Axis { start: line.from.y, end: line.to.y, ticks, ticks_per_unit: run }

  (first_x, last_x) = x.ticks_within(window.left, window.right)
  (first_y, last_y) = y.ticks_within(window.bottom, window.top)
  first = max(first_x, first_y)
  last = min(last_x, last_y)
  if first > last { return none }

  piece = Line(x.at(first), y.at(first), x.at(last), y.at(last))

  // Both ends are inside the window before they're rounded, and rounding can't pass a whole edge.
  prove x.is_within(first, window.left, window.right)
    and x.is_within(last, window.left, window.right)
    and y.is_within(first, window.bottom, window.top)
    and y.is_within(last, window.bottom, window.top)

  // The ticks say how far along the line each end is.
  prove lies_at(piece.from, line, first, ticks) and lies_at(piece.to, line, last, ticks)
  piece
}
