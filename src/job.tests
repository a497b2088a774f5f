import ./helpers { SmallLine, lines_of }
import ./measure { a4, mm }
import ./sheet_plot

const area = PlotArea { width: 267 * 40, height: 180 * 40, overlap: 20 * 40 }
const frame = [Line(0, 0, 2, 0), Line(2, 0, 2, 1), Line(2, 1, 0, 1), Line(0, 1, 0, 0)]

test "the margins and the overlap have to suit the paper" {
  expect plot_area(a4, mm(15), mm(20)) == area
  expect plot_area(a4, mm(15), mm(each(5, 60))).width == area.width
  expect plot_area(a4, mm(15), mm(4)) fails :small_overlap
  expect plot_area(a4, mm(15), mm(61)) fails :large_overlap
  expect plot_area(a4, mm(105), mm(20)) fails :wide_margin
}

test "either side of the wall gives the other" {
  wall = Rect { left: 0, bottom: 0, right: 40_000, top: 20_000 }
  expect plan(frame, mm(1000), none, area).wall == wall
  expect plan(frame, none, mm(500), area).wall == wall
}

test "the lettering exactly fills a side that's given alone" (across: u8, up: u8, size: u8) {
  drawing = [Line(0, 0, Int(across) + 1, Int(up) + 1)]
  side = Length { units: Int(size) + 1 }
  expect plan(drawing, side, none, area).grid().covered.width() == side.units
  expect plan(drawing, none, side, area).grid().covered.height() == side.units
}

test "what can't be scaled is refused" {
  expect plan([], mm(9), none, area) fails :blank
  expect plan([Line(1, 1, 1, 1)], mm(9), mm(9), area) fails :lone_dot
  expect plan(frame, none, none, area) fails :no_wall_size
  expect plan(frame, mm(9), mm(0), area) fails :empty_wall
  expect plan([Line(0, 0, each(0, 1), 1 << 40)], mm(9), none, area) fails :too_tall
  expect plan([Line(0, 0, 1 << 40, each(0, 1))], none, mm(9), area) fails :too_wide
}

test "the lettering may be set anywhere from the wall's bottom edge to its top, and no higher" {
  up = each(0, 1, 6000, 11_999, 12_000)
  planned = plan(frame, mm(1000), mm(800), area, Length { units: up })
  expect planned.grid().covered == Rect { left: 0, bottom: up, right: 40_000, top: up + 20_000 }
  above = Length { units: each(12_001, 1 << 30) }
  expect plan(frame, mm(1000), mm(800), area, above) fails :too_high(Length { units: 12_000 })
}

test "lettering that fills the wall's height can't be raised, and stays centered across" {
  expect plan(frame, mm(3000), mm(500), area, mm(0)).grid().covered
    == Rect { left: 40_000, bottom: 0, right: 80_000, top: 20_000 }
  expect plan(frame, mm(3000), mm(500), area, Length { units: 1 }) fails :too_high(Length {
    units: 0,
  })
}

test "a level line may lie along the wall's top edge" {
  expect plan([Line(0, 7, 3, 7)], mm(100), mm(50), area, mm(50)).sheets()[0].lines
    == [Line(0, 2000, 4000, 2000)]
}

fn Job.plots(self) -> List<(Cell, Text)> {
  @sheets().map(sheet => (sheet.cell, sheet_plot.write(@grid(), sheet, 1)))
}

test "however the lettering is rounded, moving it changes no plot" (
  small: List<SmallLine>,
  width: u16,
  up: u16,
) {
  // This line sets the drawing's size to 47 by 41, so few widths enlarge it exactly.
  drawing = lines_of(small) + [Line(0, 41, 47, 0)]
  (across, tall) = (Length { units: Int(width) + 1 }, mm(4000))
  expect plan(drawing, across, tall, area, Length { units: up }).plots()
    == plan(drawing, across, tall, area).plots()
}
