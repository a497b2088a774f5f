// Writes lines as HP-GL, using only instructions that the smallest plotters know.
import ./geometry { Line, Point }

pub type PenNumber = Int where 1 <= it <= 255

// Lines in plotter units, which are drawn with one pen.
pub data Layer { pen: PenNumber, lines: List<Line> }

data Move { to: Point, is_down: Bool }

pub fn write(layers: [Layer]) -> Text {
  claim is_plot_of(result, layers)

  var text = "IN;PA;\n"
  for done, layer in layers {
    invariant starts_plot_of(text, layers[..done])

    spec before = text
    text.add("SP{layer.pen};\n")
    moves = moves_for(layer.lines)
    for index, move in moves {
      invariant text == before + "SP{layer.pen};\n" + moves[..index].flat_map(spelled)

      name = if move.is_down { "PD" } else { "PU" }
      text.add("{name}{move.to.x},{move.to.y};\n")
    }

    text.add("PU;\n")
  }

  text + "SP0;\n"
}

// Whether the text has a plotter draw each layer's lines with its pen, and nothing else.
pub spec fn is_plot_of(text: [u8], layers: [Layer]) -> Bool {
  any start: Text { starts_plot_of(start, layers) and text == start + "SP0;\n" }
}

spec fn starts_plot_of(text: [u8], layers: [Layer]) -> Bool {
  last = layers.last() else return text == "IN;PA;\n"
  any before: Text, moves: List<Move> {
    starts_plot_of(before, layers[..layers.size - 1]) and adds_layer(text, before, last, moves)
  }
}

spec fn adds_layer(text: [u8], before: [u8], layer: Layer, moves: [Move]) -> Bool {
  drawn_by(moves) == layer.lines
    and (moves.is_empty() or not moves[0].is_down)
    and stay_on(moves, layer.lines)
    and text == before + "SP{layer.pen};\n" + moves.flat_map(spelled) + "PU;\n"
}

spec fn spelled(move: Move) -> [u8] {
  if move.is_down { "PD{move.to.x},{move.to.y};\n" } else { "PU{move.to.x},{move.to.y};\n" }
}

// Whether the pen is only ever sent to the lines' ends, even while it's lifted.
spec fn stay_on(moves: [Move], lines: [Line]) -> Bool {
  every move in moves {
    any line in lines { move.to == line.from or move.to == line.to }
  }
}

// The lines that a plotter draws for moves that begin with the pen lifted.
spec fn drawn_by(moves: [Move]) -> [Line] {
  if moves.size < 2 { return [] }
  last = moves[moves.size - 1]
  before = drawn_by(moves[..moves.size - 1])
  if last.is_down {
    before + [Line { from: moves[moves.size - 2].to, to: last.to }]
  } else {
    before
  }
}

// The pen is lifted between two lines, unless the second starts where the first ends.
fn moves_for(lines: [Line]) -> List<Move> {
  claim drawn_by(result) == lines
  claim result.is_empty() or not result[0].is_down
  claim stay_on(result, lines)

  var moves = List<Move>()
  for line in lines {
    if moves.last()?.to != line.from { moves.push(Move { to: line.from, is_down: false }) }
    moves.push(Move { to: line.to, is_down: true })
  }

  moves
}
