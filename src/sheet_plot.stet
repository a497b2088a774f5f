// The plot for one sheet: its lettering, and then its marks and its name.
import ./font
import ./geometry { Line, Rect }
import ./grid { Cell, Grid }
import ./marks
import ./plot_writer { Layer, PenNumber }
import ./scale
import ./tiling { Sheet }

pub const lettering_pen = 1

pub fn write(grid: Grid, sheet: Sheet, mark_pen: PenNumber) -> Text {
  guides = marks.lines(grid, sheet.cell) + name_lines(grid, sheet.cell)
  write_page(grid, sheet.cell, sheet.lines, guides, mark_pen)
}

// Plots lines that are given in wall coordinates, and lie inside the cell's window.
pub fn write_page(
  grid: Grid,
  cell: Cell,
  lettering: [Line],
  guides: [Line],
  mark_pen: PenNumber,
) -> Text {
  plot_writer.write([
    Layer { pen: lettering_pen, lines: on_plotter(grid, cell, lettering) },
    Layer { pen: mark_pen, lines: on_plotter(grid, cell, guides) },
  ])
}

fn on_plotter(grid: Grid, cell: Cell, lines: [Line]) -> List<Line> {
  lines.map(line => Line {
    from: grid.on_plotter(cell, line.from),
    to: grid.on_plotter(cell, line.to),
  })
}

// The name goes between the two bottom marks, so it also shows which way up the sheet hangs.
fn name_lines(grid: Grid, cell: Cell) -> List<Line> {
  left = marks.center(grid, cell, :bottom_left)
  right = marks.center(grid, cell, :bottom_right)
  half_height = marks.radius(grid) / 2
  clearance = marks.radius(grid) + half_height
  room = Rect {
    left: left.x + clearance,
    bottom: left.y - half_height,
    right: right.x - clearance,
    top: left.y + half_height,
  }

  scale.fit(font.draw([cell.name()]), room)
}
