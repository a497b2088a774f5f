test "characters go left to right, and rows go down" {
  expect draw(["77", "7"]).filter(line => line.from.y == line.to.y)
    == [Line(-6, 6, -2, 6), Line(0, 6, 4, 6), Line(-3, -2, 1, -2)]
}

test "each character is full height, fits its place and looks like no other" {
  glyphs = "0123456789RC".bytes.map(character => glyph(character, Point(0, 0)))
  for lines in glyphs {
    around = geometry.bounds(lines)
    expect around.left >= 0 and around.right <= 4 and (around.bottom, around.top) == (0, 6)
    expect glyphs.count(other => other == lines) == 1
  }
}
