import ./grid { Orientation, PlotArea }
import ./helpers { looks_like, read_units }

const cell = Cell { row: 0, column: 1 }
const covered = Rect { left: 0, bottom: 0, right: 20_000, top: 6000 }

test "a sheet is plotted from its own corner, with its marks and name in their own pen" {
  area = PlotArea { width: 10_000, height: 7000, overlap: 800 }
  sheet = Sheet { cell, lines: [Line(9200, 3000, 12_000, 4000)] }
  plot = write(Grid { covered, area, orientation: :landscape }, sheet, 2)
  expect plot.starts_with(
    "IN;PA;\nSP1;\nPU0,3000;\nPD2800,4000;\nPU;\nSP2;\nPU400,200;\nPD400,600;\n"
  )

  name = geometry.bounds(read_units(plot)[1 + 4 * 6..])
  expect name == Rect { left: 4633, bottom: 300, right: 5366, top: 500 }
}

test "each sheet is plotted with its own name" (row: u8, column: u8) {
  area = PlotArea { width: 10_000, height: 7000, overlap: 800 }
  sheet = Sheet { cell: Cell { row, column }, lines: [] }
  lines = read_units(write(Grid { covered, area, orientation: :landscape }, sheet, 1))
  expect looks_like(lines[4 * 6..], font.draw(["R{Int(row) + 1}C{Int(column) + 1}"]))
}

test "marks and names stay inside the margins of any paper" (
  extra: (u8, u16, u16),
  orientation: Orientation,
  row: u16,
) {
  overlap = 2 + Int(extra.0)
  area = PlotArea { width: 3 * overlap + extra.1, height: 3 * overlap + extra.2, overlap }
  sheet = Sheet { cell: Cell { row, column: 3 }, lines: [] }
  lines = read_units(write(Grid { covered, area, orientation }, sheet, 1))
  reach = Rect { left: 0, bottom: 0, right: area.width, top: area.height }
  expect lines.all(line => reach.has_line(line))
}
