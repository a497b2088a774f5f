part of clip

proof fn tick_is_inside(x: Axis, y: Axis, tick: Int, line: Line, window: Rect) {
  require line == Line(x.start, y.start, x.end, y.end), x.ticks == y.ticks
  require x.is_within(tick, window.left, window.right), y.is_within(tick, window.bottom, window.top)
  claim Place { part: tick, whole: x.ticks }.is_inside(line, window)

  // Each coordinate is taken by itself.
  tick_is_between(x, tick, window.left, window.right)
  tick_is_between(y, tick, window.bottom, window.top)
}

proof fn tick_is_between(axis: Axis, tick: Int, low: Int, high: Int) {
  require axis.is_within(tick, low, high)
  claim Place { part: tick, whole: axis.ticks }.is_between(low, high, axis.start, axis.end)
}

// A coordinate comes into a range, and leaves it, exactly at one of its limits.
proof fn tick_is_at_limit(axis: Axis, tick: Int, low: Int, high: Int) {
  require axis.is_within(tick, low, high)

  spec is_low = axis.is_within(tick, low, low)
  spec is_high = axis.is_within(tick, high, high)
  claim if tick == 0 { axis.is_within(tick, axis.start, axis.start) }
  claim if tick == axis.ticks { axis.is_within(tick, axis.end, axis.end) }
  claim if tick > 0 and not axis.is_within(tick - 1, low, high) {
    (is_low and axis.start < low) or (is_high and axis.start > high)
  }

  claim if tick < axis.ticks and not axis.is_within(tick + 1, low, high) {
    (is_low and axis.end < low) or (is_high and axis.end > high)
  }
}

proof fn rounding_keeps_order(early: Place, late: Place, start: Int, end: Int) {
  require early.is_up_to(late)
  claim if start <= end { early.rounded(start, end) <= late.rounded(start, end) }
  claim if start >= end { early.rounded(start, end) >= late.rounded(start, end) }
}

proof fn cut_is_unique(one: Line, other: Line, line: Line, window: Rect) {
  require is_cut(one, line, window), is_cut(other, line, window)
  claim one == other

  prove every a: Place, b: Place {
    if a.is_up_to(b) and b.is_up_to(a) { a.point(line) == b.point(line) }
  } by {
    rounding_keeps_order(a, b, line.from.x, line.to.x)
    rounding_keeps_order(b, a, line.from.x, line.to.x)
    rounding_keeps_order(a, b, line.from.y, line.to.y)
    rounding_keeps_order(b, a, line.from.y, line.to.y)
  }
}

pub proof fn cut_reaches(piece: Line, line: Line, window: Rect, place: Place) {
  require is_cut(piece, line, window), place.is_inside(line, window)
  claim piece.bounds().has(place.point(line))

  prove every first: Place, last: Place {
    if first.is_up_to(place) and place.is_up_to(last) {
      Line { from: first.point(line), to: last.point(line) }.bounds().has(place.point(line))
    }
  } by {
    rounding_keeps_order(first, place, line.from.x, line.to.x)
    rounding_keeps_order(first, place, line.from.y, line.to.y)
    rounding_keeps_order(place, last, line.from.x, line.to.x)
    rounding_keeps_order(place, last, line.from.y, line.to.y)
  }
}

// A place is inside a window if it's rounded to a point that's off each edge that the line crosses.
// The line then does more than touch the window.
pub proof fn enters_properly(place: Place, line: Line, window: Rect) {
  require is_well_inside(place.point(line), window, line.bounds())
  claim place.is_inside(line, window)
  claim every piece: Line {
    if is_cut(piece, line, window) and piece.from == piece.to { line.from == line.to }
  } by {
    cut_reaches(piece, line, window, place)
  }

  // Rounding moves each coordinate by at most half a unit.
  is_between_if_rounded_inside(place, window.left, window.right, line.from.x, line.to.x)
  is_between_if_rounded_inside(place, window.bottom, window.top, line.from.y, line.to.y)
}

proof fn is_between_if_rounded_inside(place: Place, low: Int, high: Int, start: Int, end: Int) {
  require low < place.rounded(start, end) or low <= min(start, end)
  require place.rounded(start, end) < high or max(start, end) <= high
  claim place.is_between(low, high, start, end)
}

// `clip` can't overflow on the largest wall, even if the largest sheet overhangs it.
pub proof fn cut_exists(place: Place, line: Line, window: Rect) {
  require line.bounds().is_up_to(max_units), window.is_up_to(2 * max_units)
  require place.is_inside(line, window)
  claim any piece: Line { is_cut(piece, line, window) }

  width = max((line.to.x - line.from.x).abs(), 1)
  height = max((line.to.y - line.from.y).abs(), 1)
  prove 1 <= width * height <= max_units * max_units
  x = Axis { start: line.from.x, end: line.to.x, ticks: width * height, ticks_per_unit: height }
  y = Axis { start: line.from.y, end: line.to.y, ticks: width * height, ticks_per_unit: width }
  axis_returns(x, window.left, window.right)
  axis_returns(y, window.bottom, window.top)
  prove clip(line, window) is some(piece) and is_cut(piece, line, window)
}

proof fn axis_returns(axis: Axis, low: Int, high: Int) {
  require 0 <= axis.start <= max_units, 0 <= axis.end <= max_units, axis.ticks_per_unit <= max_units
  require 0 <= low <= high <= 2 * max_units, axis.ticks <= max_units * max_units
  claim axis.ticks_within(low, high) returns _
  claim every tick in 0..=axis.ticks { axis.at(tick) returns _ }
}

// Cutting rounds the same way at any height.
pub proof fn cut_is_raised(
  piece: Line,
  line: Line,
  window: Rect,
  moved: Line,
  moved_window: Rect,
  rise: Int,
) {
  require is_cut(piece, line, window)
  require moved.is_raised(line, rise), moved_window.is_raised(window, rise)
  claim is_cut(piece.raised(rise), moved, moved_window)

  prove every place: Place {
    place.is_inside(moved, moved_window) == place.is_inside(line, window)
  }

  prove every place: Place { place.point(moved).y == place.point(line).y + rise }
}
