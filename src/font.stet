// Draws sheet names as strokes, since many small plotters have no lettering of their own.
import ./geometry { Line, Point }

const advance = 6
const line_spacing = 8

// Each word is a stroke, and each pair of digits is a point on a grid that's 4 wide and 6 high.
table strokes(character: u8) -> Str? {
  '0'  => "103041453616050110"
  '1'  => "152620 1030"
  '2'  => "05163645440040"
  '3'  => "05163645443323 334241301001"
  '4'  => "30360242"
  '5'  => "460604344341301001"
  '6'  => "36160501103041433404"
  '7'  => "064610"
  '8'  => "13040516364544331302011030414233"
  '9'  => "10304145361605031242"
  'C'  => "4536160501103041"
  'R'  => "00063645443303 2340"
  else => none
}

// Draws rows of text, each centered below the last, at a size that's meant to be scaled.
pub fn draw(rows: [Text]) -> List<Line> {
  var lines = List<Line>()
  for row, text in rows {
    for index, character in text.bytes {
      origin = Point(index * advance - text.size * advance / 2, -row * line_spacing)
      lines.append(glyph(character, origin))
    }
  }

  lines
}

fn glyph(character: u8, origin: Point) -> List<Line> {
  var lines = List<Line>()
  for stroke in (strokes(character) else panic("a sheet's name has only R, C and digits")).words() {
    points = stroke.bytes.chunks(2)
      .map(pair => Point(origin.x + (pair[0] - '0'), origin.y + (pair[1] - '0')))
    for index in 1..points.size {
      lines.push(Line { from: points[index - 1], to: points[index] })
    }
  }

  lines
}
