// Writes lines as HP-GL, using only instructions that the smallest plotters know.
import ./geometry { Line, Point }

pub type PenNumber = Int where 1 <= it <= 255

// Lines in plotter units, which are drawn with one pen.
pub data Layer { pen: PenNumber, lines: List<Line> }

data Move { to: Point, is_down: Bool }

pub fn write(layers: [Layer]) -> Text {
  var text = "IN;PA;\n"
  for layer in layers {
    text.add("SP{layer.pen};\n")
    for move in moves_for(layer.lines) {
      name = if move.is_down { "PD" } else { "PU" }
      text.add("{name}{move.to.x},{move.to.y};\n")
    }

    text.add("PU;\n")
  }

  text + "SP0;\n"
}

// The lines that a plotter draws for moves that begin with the pen lifted.
spec fn drawn_by(moves: [Move]) -> [Line] {
  if moves.size < 2 { return [] }
  last = moves[moves.size - 1]
  before = drawn_by(moves[..moves.size - 1])
  if last.is_down {
    before + [Line { from: moves[moves.size - 2].to, to: last.to }]
  } else {
    before
  }
}

// The pen is lifted between two lines, unless the second starts where the first ends.
fn moves_for(lines: [Line]) -> List<Move> {
  claim drawn_by(result) == lines
  claim result.is_empty() or not result[0].is_down

  var moves = List<Move>()
  for line in lines {
    if moves.last()?.to != line.from { moves.push(Move { to: line.from, is_down: false }) }
    moves.push(Move { to: line.to, is_down: true })
  }

  moves
}
