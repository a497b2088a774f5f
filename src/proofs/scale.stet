part of scale

// Where `source` goes when it's scaled, and centered in `target`.
spec fn image_of(source: Rect, ratio: Ratio, target: Rect) -> Rect {
  require source.left <= source.right, source.bottom <= source.top
  require ratio.fits(source.right - source.left, target.right - target.left)
  require ratio.fits(source.top - source.bottom, target.top - target.bottom)

  width = ratio.within(source.right - source.left, target.right - target.left)
  height = ratio.within(source.top - source.bottom, target.top - target.bottom)
  left = target.left + (target.right - target.left - width) / 2
  bottom = target.bottom + (target.top - target.bottom - height) / 2
  Rect { left, bottom, right: left + width, top: bottom + height }
}

// What a length that fits in `room` is scaled to.
spec fn Ratio.within(self, length: Int, room: Int) -> Int {
  opaque

  require length >= 0, @fits(length, room)
  claim 0 <= result <= room and @scales(length, result)
  claim if length * @to == room * @from { result == room }
  claim every other: Int {
    if @scales(length, other) { other == result }
  }

  (2 * length * @to + @from) / (2 * @from)
}

proof fn bounds_are_kept(ratio: Ratio, before: [Line], source: Rect, after: [Line], image: Rect) {
  require source.is_bounds_of(before), ratio.moves_all(before, source, after, image)
  require ratio.scales(source.right - source.left, image.right - image.left)
  require ratio.scales(source.top - source.bottom, image.top - image.bottom)
  claim image.is_bounds_of(after)

  prove every index, line in before {
    keeps_edges(line.from, source, after[index].from, image)
      and keeps_edges(line.to, source, after[index].to, image)
  } by {
    // Either end of a line may be the one that touches an edge.
    edges_are_kept(ratio, line.from, source, after[index].from, image)
    edges_are_kept(ratio, line.to, source, after[index].to, image)
  }
}

// Whether `after` is in `image`, and on the same edges that `before` is on in `source`.
spec fn keeps_edges(before: Point, source: Rect, after: Point, image: Rect) -> Bool {
  image.has(after)
    and (before.x != source.left or after.x == image.left)
    and (before.x != source.right or after.x == image.right)
    and (before.y != source.bottom or after.y == image.bottom)
    and (before.y != source.top or after.y == image.top)
}

proof fn edges_are_kept(ratio: Ratio, before: Point, source: Rect, after: Point, image: Rect) {
  require source.has(before), ratio.moves(before, source, after, image)
  require ratio.scales(source.right - source.left, image.right - image.left)
  require ratio.scales(source.top - source.bottom, image.top - image.bottom)
  claim keeps_edges(before, source, after, image)
}
