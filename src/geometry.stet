// Points, lines and rectangles with whole coordinates. x runs to the right, and y runs up.

pub data Point { x: Int, y: Int }

pub fn Point.new(x: Int, y: Int) -> Point { Point { x, y } }

// One straight move with the pen down. A drawing is a list of these. Moves with the pen lifted
// aren't kept at all, so nothing can mistake one for ink.
pub data Line { from: Point, to: Point }

pub fn Line.new(from_x: Int, from_y: Int, to_x: Int, to_y: Int) -> Line {
  Line { from: Point(from_x, from_y), to: Point(to_x, to_y) }
}

pub fn Line.is_dot(self) -> Bool { @from == @to }
