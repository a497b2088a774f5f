import ./helpers { SmallLine }

const window = Rect { left: 10, bottom: 10, right: 30, top: 20 }

test "a line is cut where it crosses the window, and keeps its direction" {
  expect clip(Line(0, 15, 40, 15), window) == Line(10, 15, 30, 15)
  expect clip(Line(15, 40, 15, 0), window) == Line(15, 20, 15, 10)
  expect clip(Line(40, 40, 0, 0), window) == Line(20, 20, 10, 10)
  expect clip(Line(0, 12, 40, 15), window) == Line(10, 13, 30, 14)
}

test "what's inside or along an edge is left alone" {
  line = each(Line(11, 12, 29, 13), Line(10, 10, 10, 20), Line(30, 20, 30, 20))
  expect clip(line, window) == line
}

test "what's outside is dropped, even if it passes close to a corner" {
  expect clip(each(Line(0, 9, 40, 9), Line(0, 19, 19, 0), Line(9, 9, 9, 9)), window) is none
}

test "the longest line is cut exactly" {
  far = 1 << 30
  corner = Rect { left: far - 10, bottom: 0, right: 2 * far, top: 2 * far }
  expect clip(Line(0, 0, far, far), corner) == Line(far - 10, far - 10, far, far)
}

test "matches looking at many points along the line" (small: SmallLine) {
  line = small.line()
  (dx, dy) = (line.to.x - line.from.x, line.to.y - line.from.y)
  parts = 3 * max(dx.abs(), 1) * max(dy.abs(), 1)
  var inside = List<(F64, F64)>()
  for index in 0..=parts {
    x = F64(line.from.x) + F64(dx * index) / F64(parts)
    y = F64(line.from.y) + F64(dy * index) / F64(parts)
    if 10.0 <= x <= 30.0 and 10.0 <= y <= 20.0 { inside.push((x, y)) }
  }

  clipped = clip(line, window)
  expect (clipped is none) == inside.is_empty()
  piece = clipped else return
  for (point, (x, y)) in [(piece.from, inside[0]), (piece.to, inside[inside.size - 1])] {
    expect (F64(point.x) - x).abs() <= 0.5 and (F64(point.y) - y).abs() <= 0.5
  }
}
