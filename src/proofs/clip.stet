part of clip

proof fn tick_is_between(axis: Axis, tick: Int, low: Int, high: Int) {
  require axis.is_within(tick, low, high)
  claim Place { part: tick, whole: axis.ticks }.is_between(low, high, axis.start, axis.end)
}

// A coordinate comes into a range, and leaves it, exactly at one of its limits.
proof fn tick_is_at_limit(axis: Axis, tick: Int, low: Int, high: Int) {
  require axis.is_within(tick, low, high)

  spec is_low = axis.is_within(tick, low, low)
  spec is_high = axis.is_within(tick, high, high)
  claim if tick == 0 { axis.is_within(tick, axis.start, axis.start) }
  claim if tick == axis.ticks { axis.is_within(tick, axis.end, axis.end) }
  claim if tick > 0 and not axis.is_within(tick - 1, low, high) {
    (is_low and axis.start < low) or (is_high and axis.start > high)
  }

  claim if tick < axis.ticks and not axis.is_within(tick + 1, low, high) {
    (is_low and axis.end < low) or (is_high and axis.end > high)
  }
}

proof fn rounding_keeps_order(early: Place, late: Place, start: Int, end: Int) {
  require early.is_up_to(late)
  claim if start <= end { early.rounded(start, end) <= late.rounded(start, end) }
  claim if start >= end { early.rounded(start, end) >= late.rounded(start, end) }
}

pub proof fn cut_enters_window(piece: Line, line: Line, window: Rect) {
  require is_cut(piece, line, window)
  claim any place: Place { place.is_inside(line, window) }
}

proof fn cut_is_unique(one: Line, other: Line, line: Line, window: Rect) {
  require is_cut(one, line, window), is_cut(other, line, window)
  claim one == other

  prove every a: Place, b: Place {
    if a.is_up_to(b) and b.is_up_to(a) { a.point(line) == b.point(line) }
  } by {
    rounding_keeps_order(a, b, line.from.x, line.to.x)
    rounding_keeps_order(b, a, line.from.x, line.to.x)
    rounding_keeps_order(a, b, line.from.y, line.to.y)
    rounding_keeps_order(b, a, line.from.y, line.to.y)
  }
}

// Rounding can't pass a whole edge.
pub proof fn point_stays_inside(place: Place, line: Line, window: Rect) {
  require place.is_inside(line, window)
  claim window.has(place.point(line))
}

pub proof fn cut_reaches(piece: Line, line: Line, window: Rect, place: Place) {
  require is_cut(piece, line, window), place.is_inside(line, window)
  claim piece.bounds().has(place.point(line))

  prove every first: Place, last: Place {
    if first.is_up_to(place) and place.is_up_to(last) {
      Line { from: first.point(line), to: last.point(line) }.bounds().has(place.point(line))
    }
  } by {
    rounding_keeps_order(first, place, line.from.x, line.to.x)
    rounding_keeps_order(first, place, line.from.y, line.to.y)
    rounding_keeps_order(place, last, line.from.x, line.to.x)
    rounding_keeps_order(place, last, line.from.y, line.to.y)
  }
}
