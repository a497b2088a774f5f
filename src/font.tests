test "characters go left to right, and rows go down" {
  expect draw(["77", "7"]).filter(line => line.from.y == line.to.y)
    == [Line(-6, 6, -2, 6), Line(0, 6, 4, 6), Line(-3, -2, 1, -2)]
}

test "each character is full height, fits its place and looks like no other" {
  glyphs = "0123456789RC".bytes.map(character => glyph(character, Point(0, 0)))
  for lines in glyphs {
    around = geometry.bounds(lines)
    expect around.left >= 0 and around.right <= 4 and (around.bottom, around.top) == (0, 6)
    expect glyphs.count(other => other == lines) == 1
  }
}

// Whether a line passes within half a unit of the point, along x or y.
fn passes(line: Line, point: Point) -> Bool {
  (dx, dy) = (line.to.x - line.from.x, line.to.y - line.from.y)
  aside = (point.x - line.from.x) * dy - (point.y - line.from.y) * dx
  line.bounds().has(point) and 2 * aside.abs() <= max(dx.abs(), dy.abs())
}

fn pixels(lines: [Line]) -> List<Text> {
  around = geometry.bounds(lines)
  var rows = List<Text>()
  for y in reverse around.bottom..around.top + 1 {
    var row = ""
    for x in around.left..=around.right {
      row.push(if lines.any(line => passes(line, Point(x, y))) { '#' } else { ' ' })
    }

    rows.push(row)
  }

  rows
}

test "each character reads as itself" {
  expect pixels(draw(["RC0123456789"])) == [
    "####   ###   ###    #    ###   ###     #  #####  ###  #####  ###   ### ",
    "#   # #   # #   #  ##   #   # #   #   ##  #     #        ## #   # #   #",
    "#   # #     #   #   #       #     #  ###  ####  ####     #  #   # #   #",
    "####  #     #   #   #      #    ##   # #      # #   #   ##   ###  #   #",
    "#  #  #     #   #   #     #       # #####     # #   #   #   #   #  ####",
    "#  #  #   # #   #   #    #    #   #    #  #   # #   #  ##   #   #     #",
    "#   #  ###   ###   ###  #####  ###     #   ###   ###   #     ###   ### ",
  ]
}
