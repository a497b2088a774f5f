// The painter's list of how to hang each sheet, in order.
import ./grid { Cell, Grid }
import ./hanging { Step }
import ./marks
import ./measure { in_mm }

pub fn write(grid: Grid, order: [Step]) -> Text {
  var text = ""
  for index, step in order { text.add(line(grid, index + 1, step)) }
  text
}

fn line(grid: Grid, number: Int, step: Step) -> Text {
  kind = if step.is_link { " (link)" } else { "" }
  "{number}. {step.cell.name()}{kind}: {placing(grid, step)}\n"
}

fn placing(grid: Grid, step: Step) -> Text {
  if step.from is some(from) { return "{side(step.cell, from)} {from.name()}" }
  frame = marks.frame(grid, step.cell)
  "measure {in_mm(frame.left)} and {in_mm(frame.right)} mm across, {in_mm(frame.bottom)} mm up"
}

fn side(cell: Cell, neighbor: Cell) -> Str {
  match (cell.row - neighbor.row, cell.column - neighbor.column) {
    (0, 1) => "right of"
    (0, -1) => "left of"
    (1, 0) => "above"
    (-1, 0) => "below"
    else => panic("a sheet is only hung from one that it meets along a side")
  }
}
