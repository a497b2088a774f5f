// Enlarges or shrinks a drawing to fit a rectangle, by the same factor in both directions.
part proofs/scale

import ./geometry { Line, Point, Rect }

// A length of `from` in the drawing becomes a length of `to`.
data Ratio { to: Int, from: Int } where to >= 0, from >= 1

// Whether `length` becomes `scaled`, to the nearest unit.
spec fn Ratio.scales(self, length: Int, scaled: Int) -> Bool {
  -@from < 2 * (scaled * @from - length * @to) <= @from
}

// Whether the point `before` in `source` becomes the point `after` in `image`.
spec fn Ratio.moves(self, before: Point, source: Rect, after: Point, image: Rect) -> Bool {
  @scales(before.x - source.left, after.x - image.left)
    and @scales(before.y - source.bottom, after.y - image.bottom)
}

spec fn Ratio.moves_all(self, before: [Line], source: Rect, after: [Line], image: Rect) -> Bool {
  after.size == before.size and every index, line in before {
    @moves(line.from, source, after[index].from, image)
      and @moves(line.to, source, after[index].to, image)
  }
}

fn Ratio.of_length(self, length: Int) -> Int {
  claim if length >= 0 { @scales(length, result) }

  length.mul_div(@to, @from, :half_up) else panic("a scaled length fits its target")
}

spec fn Ratio.fits(self, length: Int, room: Int) -> Bool { length * @to <= room * @from }

// Where an offset along `length` goes, when that length is scaled and centered in `room`.
fn Ratio.place(self, offset: Int, length: Int, room: Int) -> Int {
  proved require 0 <= offset <= length, @fits(length, room)
  claim 0 <= result <= room

  (room - @of_length(length)) / 2 + @of_length(offset)
}

// The largest ratio at which `source` fits `target`. A lone dot fits at any ratio.
fn largest_ratio(source: Rect, target: Rect) -> Ratio {
  require source.width() >= 0, source.height() >= 0, target.width() >= 0, target.height() >= 0
  claim result.fits(source.width(), target.width())
  claim result.fits(source.height(), target.height())
  claim source.is_point()
    or source.width() * result.to == target.width() * result.from
    or source.height() * result.to == target.height() * result.from

  if source.height() == 0 {
    return Ratio { to: target.width(), from: max(source.width(), 1) }
  }

  if i128(source.width()) * target.height() > i128(target.width()) * source.height() {
    Ratio { to: target.width(), from: source.width() }
  } else {
    Ratio { to: target.height(), from: source.height() }
  }
}

// Where a point goes when `source` is made as large as fits in the middle of `target`. Each point
// is rounded by itself, so errors don't add up along a stroke.
fn fit_point(point: Point, source: Rect, target: Rect) -> Point {
  require source.has(point), target.left <= target.right, target.bottom <= target.top
  claim target.has(result)
  claim largest_ratio(source, target)
    .moves(point, source, result, image_of(source, largest_ratio(source, target), target))

  ratio = largest_ratio(source, target)
  Point(
    target.left + ratio.place(point.x - source.left, source.width(), target.width()),
    target.bottom + ratio.place(point.y - source.bottom, source.height(), target.height()),
  )
}

// Whether `image` is inside `target`, with gaps on opposite sides that are within a unit of each
// other.
spec fn is_centered(image: Rect, target: Rect) -> Bool {
  (left, below) = (image.left - target.left, image.bottom - target.bottom)
  0 <= left <= target.right - image.right <= left + 1
    and 0 <= below <= target.top - image.top <= below + 1
}

spec fn spans(image: Rect, target: Rect) -> Bool {
  (image.left == target.left and image.right == target.right)
    or (image.bottom == target.bottom and image.top == target.top)
}

// Whether `fitted` is the same lines, as large as fits in the middle of `target`. One ratio, which
// isn't negative, serves for every x and y, so nothing is stretched or mirrored.
pub spec fn is_fitted(fitted: [Line], lines: [Line], target: Rect) -> Bool {
  any source: Rect, image: Rect, ratio: Ratio {
    source.is_bounds_of(lines)
      and image.is_bounds_of(fitted)
      and is_centered(image, target)
      and (spans(image, target) or source.is_point())
      and ratio.moves_all(lines, source, fitted, image)
  }
}

// Makes the lines as large as fits in the middle of `target`.
pub fn fit(lines: [Line], target: Rect) -> List<Line> {
  require not lines.is_empty(), target.left <= target.right, target.bottom <= target.top
  claim result.size == lines.size
  claim every line in result { target.has_line(line) }
  claim is_fitted(result, lines, target)

  source = geometry.bounds(lines)
  fitted = lines.map(line => Line {
    from: fit_point(line.from, source, target),
    to: fit_point(line.to, source, target),
  })

  // `fit_point` has run, so `largest_ratio` returns. That ratio and its image are the claim's.
  prove fitted[0].from == fit_point(lines[0].from, source, target)
  spec ratio = largest_ratio(source, target)
  spec image = image_of(source, ratio, target)
  proof bounds_are_kept(ratio, lines, source, fitted, image)
  prove is_centered(image, target)
  prove spans(image, target) or source.is_point()
  fitted
}
