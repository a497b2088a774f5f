import ./helpers { SmallLine, lines_of }

const wall = Rect { left: 0, bottom: 0, right: 1000, top: 400 }

test "a tall drawing fills the height, and is centered across" {
  expect fit([Line(-5, 20, -5, 10), Line(-5, 10, 0, 10)], wall)
    == [Line(400, 400, 400, 0), Line(400, 0, 600, 0)]
}

test "a wide drawing fills the width" {
  expect fit([Line(0, 0, 10, 1)], wall) == [Line(0, 150, 1000, 250)]
}

test "a drawing may have no width or no height" {
  expect fit([Line(0, 7, 3, 7)], wall) == [Line(0, 200, 1000, 200)]
  expect fit([Line(7, 0, 7, 3)], wall) == [Line(500, 0, 500, 400)]
  expect fit([Line(7, 7, 7, 7)], wall) == [Line(500, 200, 500, 200)]
}

test "the largest drawing fits the largest wall" {
  far = (1 << 30) * 1_000_000
  largest = Rect { left: 0, bottom: 0, right: 1 << 30, top: 1 << 30 }
  expect fit([Line(-far, far, far, -far)], largest) == [Line(0, 1 << 30, 1 << 30, 0)]
}

test "nothing is stretched or mirrored" (small: List<SmallLine>, width: u16, height: u16) {
  // This line sets the drawing's size to 40 by 50.
  lines = lines_of(small) + [Line(0, 0, 40, 50)]
  factor = min(F64(width) / 40.0, F64(height) / 50.0)
  fitted = fit(lines, Rect { left: 0, bottom: 0, right: width, top: height })
  for index, line in lines {
    for (before, after) in [(line.from, fitted[index].from), (line.to, fitted[index].to)] {
      // Rounding a point moves it by up to half a unit, and centering by up to three quarters.
      expect (F64(width) / 2.0 + F64(before.x - 20) * factor - F64(after.x)).abs() <= 1.25
      expect (F64(height) / 2.0 + F64(before.y - 25) * factor - F64(after.y)).abs() <= 1.25
    }
  }
}
