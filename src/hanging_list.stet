// The painter's list of how to hang each sheet, in order.
import ./geometry { Point, Rect }
import ./grid { Cell, Grid }
import ./hanging { Step }
import ./marks { Corner, center }
import ./measure { in_mm }

// Whether the text has each step's line, in order, and nothing else.
pub spec fn is_list_of(text: [u8], wall: Rect, grid: Grid, order: [Step]) -> Bool {
  last = order.last() else return text.is_empty()
  any before: Text, number: Size {
    number == order.size
      and is_list_of(before, wall, grid, order[..order.size - 1])
      and text == before + line(wall, grid, number, last)
  }
}

pub fn write(wall: Rect, grid: Grid, order: [Step]) -> Text {
  claim is_list_of(result, wall, grid, order)

  var text = ""
  for index, step in order { text.add(line(wall, grid, index + 1, step)) }

  text
}

fn line(wall: Rect, grid: Grid, number: Int, step: Step) -> Text {
  kind = if step.is_link { " (link)" } else { "" }
  "{number}. {step.cell.name()}{kind}: {placing(wall, grid, step)}\n"
}

fn placing(wall: Rect, grid: Grid, step: Step) -> Text {
  if step.from is some(from) { return "{side(step.cell, from)} {from.name()}" }
  (left, maybe_right) = marks_to_measure(wall, grid, step.cell)
  up = "{in_mm(left.y)} mm up"
  right = maybe_right else return "measure {in_mm(left.x)} mm across, {up}, and level it"
  "measure {in_mm(left.x)} and {in_mm(right.x)} mm across, {up}"
}

// A sheet's bottom left mark, and its bottom right one if the wall reaches that far.
fn marks_to_measure(wall: Rect, grid: Grid, cell: Cell) -> (Point, Point?) {
  claim result.0 == center(grid, cell, :bottom_left)

  // No right mark is measured past the wall's edge, and none that's on the wall is left out.
  claim if result.1 is some(mark) {
    mark == center(grid, cell, :bottom_right) and mark.x <= wall.right
  } else {
    center(grid, cell, :bottom_right).x > wall.right
  }

  // Unless the lettering is narrower or lower than half the overlap, there's wall behind each pin.
  claim if grid.has(cell)
      and wall.has(Point(grid.covered.left, grid.covered.bottom))
      and wall.has(Point(grid.covered.right, grid.covered.top))
      and min(grid.covered.width(), grid.covered.height()) >= grid.area.overlap / 2 {
    wall.has(result.0) and if result.1 is some(mark) { wall.has(mark) }
  }

  right = center(grid, cell, :bottom_right)
  (center(grid, cell, :bottom_left), if right.x <= wall.right { right } else { none })
}

fn side(cell: Cell, neighbor: Cell) -> Str {
  claim result is "right of" | "left of" | "above" | "below"

  match (cell.row - neighbor.row, cell.column - neighbor.column) {
    (0, 1) => "right of"
    (0, -1) => "left of"
    (1, 0) => "above"
    (-1, 0) => "below"
    else => panic("a sheet is only hung from one that it meets along a side")
  }
}

// A sheet has two marks in common with its neighbor, on the side that its line names.
pub proof fn marks_meet_on_that_side(
  grid: Grid,
  cell: Cell,
  neighbor: Cell,
  pair: (Corner, Corner),
) {
  require hanging.apart(cell, neighbor) == 1, should_meet(side(cell, neighbor), pair)
  claim center(grid, cell, pair.0) == center(grid, neighbor, pair.1)
}

// Whether the painter lays this corner of the sheet over that corner of its neighbor.
spec fn should_meet(words: Str, pair: (Corner, Corner)) -> Bool {
  match pair {
    (:bottom_left, :bottom_right) | (:top_left, :top_right) => words == "right of"
    (:bottom_right, :bottom_left) | (:top_right, :top_left) => words == "left of"
    (:bottom_left, :top_left) | (:bottom_right, :top_right) => words == "above"
    (:top_left, :bottom_left) | (:top_right, :bottom_right) => words == "below"
    else => false
  }
}
