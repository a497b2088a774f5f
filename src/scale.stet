// Enlarges or shrinks a drawing to fit a rectangle, by the same factor in both directions.
import ./geometry { Line, Point, Rect }

// A length of `from` in the drawing becomes a length of `to`.
data Ratio { to: Int, from: Int } where to >= 0, from >= 1

fn Ratio.of_length(self, length: Int) -> Int {
  length.mul_div(@to, @from, :half_up) else panic("a scaled length fits its target")
}

spec fn Ratio.fits(self, length: Int, room: Int) -> Bool { length * @to <= room * @from }

// Where an offset along `length` goes, when that length is scaled and centered in `room`.
fn Ratio.place(self, offset: Int, length: Int, room: Int) -> Int {
  proved require 0 <= offset <= length, @fits(length, room)
  claim 0 <= result <= room

  (room - @of_length(length)) / 2 + @of_length(offset)
}

// The largest ratio at which `source` fits `target`. A lone dot fits at any ratio.
fn largest_ratio(source: Rect, target: Rect) -> Ratio {
  require source.width() >= 0, source.height() >= 0, target.width() >= 0, target.height() >= 0
  claim result.fits(source.width(), target.width())
  claim result.fits(source.height(), target.height())

  if source.height() == 0 {
    return Ratio { to: target.width(), from: max(source.width(), 1) }
  }

  if i128(source.width()) * target.height() > i128(target.width()) * source.height() {
    Ratio { to: target.width(), from: source.width() }
  } else {
    Ratio { to: target.height(), from: source.height() }
  }
}

// Where a point goes when `source` is made as large as fits in the middle of `target`. Each point
// is rounded by itself, so errors don't add up along a stroke.
fn fit_point(point: Point, source: Rect, target: Rect) -> Point {
  require source.has(point), target.left <= target.right, target.bottom <= target.top
  claim target.has(result)

  ratio = largest_ratio(source, target)
  Point(
    target.left + ratio.place(point.x - source.left, source.width(), target.width()),
    target.bottom + ratio.place(point.y - source.bottom, source.height(), target.height()),
  )
}

// Makes the lines as large as fits in the middle of `target`.
pub fn fit(lines: [Line], target: Rect) -> List<Line> {
  require not lines.is_empty(), target.left <= target.right, target.bottom <= target.top
  claim result.size == lines.size
  claim every line in result { target.has_line(line) }

  source = geometry.bounds(lines)
  lines.map(line => Line {
    from: fit_point(line.from, source, target),
    to: fit_point(line.to, source, target),
  })
}
