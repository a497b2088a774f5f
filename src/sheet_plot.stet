// The plot for one sheet: its lettering, and then its marks and its name.
import ./font
import ./geometry { Line, Rect }
import ./grid { Cell, Grid, PlotArea }
import ./marks
import ./plot_writer { Layer, PenNumber, is_plot_of }
import ./scale
import ./tiling { Sheet }

pub const lettering_pen = 1

// Whether the plot shows the sheet's lettering, its marks and its name, and nothing else.
pub spec fn shows_sheet(plot: [u8], grid: Grid, sheet: Sheet, mark_pen: PenNumber) -> Bool {
  any guides: List<Line>, mark_lines: List<Line>, name: List<Line> {
    shows(plot, grid, sheet.cell, sheet.lines, guides, mark_pen)
      and guides == mark_lines + name
      and marks.are_marks_of(mark_lines, grid, sheet.cell)
      and is_name_of(name, sheet.cell)
  }
}

spec fn is_name_of(lines: [Line], cell: Cell) -> Bool {
  any room: Rect { scale.is_fitted(lines, font.draw([cell.name()]), room) }
}

// Whether the plot shows these lines of the wall, once it's hung at `cell`.
pub spec fn shows(
  plot: [u8],
  grid: Grid,
  cell: Cell,
  lettering: [Line],
  guides: [Line],
  mark_pen: PenNumber,
) -> Bool {
  any first: Layer, second: Layer {
    is_plot_of(plot, [first, second])
      and first.pen == lettering_pen
      and hang_as(first.lines, lettering, grid, cell)
      and second.pen == mark_pen
      and hang_as(second.lines, guides, grid, cell)
  }
}

// Whether the plotted lines are inside the margins, and are at `on_wall` once their sheet is hung.
spec fn hang_as(plotted: [Line], on_wall: [Line], grid: Grid, cell: Cell) -> Bool {
  reach = Rect { left: 0, bottom: 0, right: grid.area.width, top: grid.area.height }
  plotted.size == on_wall.size and every index, line in plotted {
    reach.has_line(line)
      and grid.hangs_at(cell, line.from, on_wall[index].from)
      and grid.hangs_at(cell, line.to, on_wall[index].to)
  }
}

// Whether the plot keeps the pen inside the margins.
pub spec fn stays_within(plot: [u8], area: PlotArea) -> Bool {
  reach = Rect { left: 0, bottom: 0, right: area.width, top: area.height }
  any first: Layer, second: Layer {
    is_plot_of(plot, [first, second])
      and (every line in first.lines { reach.has_line(line) })
      and (every line in second.lines { reach.has_line(line) })
  }
}

pub fn write(grid: Grid, sheet: Sheet, mark_pen: PenNumber) -> Text {
  proved require grid.covers_all(sheet.cell, sheet.lines)
  claim shows_sheet(result, grid, sheet, mark_pen)

  guides = marks.lines(grid, sheet.cell) + name_lines(grid, sheet.cell)
  write_page(grid, sheet.cell, sheet.lines, guides, mark_pen)
}

// Plots lines that are given in wall coordinates, and lie inside the cell's window.
pub fn write_page(
  grid: Grid,
  cell: Cell,
  lettering: [Line],
  guides: [Line],
  mark_pen: PenNumber,
) -> Text {
  proved require grid.covers_all(cell, lettering), grid.covers_all(cell, guides)
  claim shows(result, grid, cell, lettering, guides, mark_pen)

  plot_writer.write([
    Layer { pen: lettering_pen, lines: on_plotter(grid, cell, lettering) },
    Layer { pen: mark_pen, lines: on_plotter(grid, cell, guides) },
  ])
}

fn on_plotter(grid: Grid, cell: Cell, lines: [Line]) -> List<Line> {
  proved require grid.covers_all(cell, lines)
  claim hang_as(result, lines, grid, cell)

  lines.map(line => Line {
    from: grid.on_plotter(cell, line.from),
    to: grid.on_plotter(cell, line.to),
  })
}

// The name goes between the two bottom marks, so it also shows which way up the sheet hangs.
fn name_lines(grid: Grid, cell: Cell) -> List<Line> {
  claim is_name_of(result, cell) and grid.covers_all(cell, result)

  left = marks.center(grid, cell, :bottom_left)
  right = marks.center(grid, cell, :bottom_right)
  half_height = marks.radius(grid) / 2
  clearance = marks.radius(grid) + half_height
  room = Rect {
    left: left.x + clearance,
    bottom: left.y - half_height,
    right: right.x - clearance,
    top: left.y + half_height,
  }

  scale.fit(font.draw([cell.name()]), room)
}
