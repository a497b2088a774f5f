// The assembly map, which shows where each sheet goes on the wall.
import markup
import ./font
import ./geometry { Line, Rect }
import ./grid { Cell, Grid, Orientation }
import ./job { Job }
import ./marks
import ./plot_writer { PenNumber }
import ./scale
import ./sheet_plot

// The guides are the wall's outline, and each sheet's corners and name.
data Picture { lettering: List<Line>, guides: List<Line> }

// The map on one sheet of the job's paper.
pub fn plot(job: Job, mark_pen: PenNumber) -> Text {
  claim sheet_plot.stays_within(result, job.choice.chosen.grid.area)

  full_size = picture(job)
  around = geometry.bounds(full_size.guides)
  orientation: Orientation = if around.width() >= around.height() { :landscape } else { :portrait }
  page = Grid { ..job.grid(), orientation }
  cell = Cell { row: 0, column: 0 }
  fitted = full_size.fit(page.window(cell))
  sheet_plot.write_page(page, cell, fitted.lettering, fitted.guides, mark_pen)
}

// The same map for a screen, so that a job can be looked over before it uses any paper.
pub fn svg(job: Job) -> Html {
  Picture { lettering, guides } = picture(job)
  around = geometry.bounds(guides)
  border = job.grid().area.overlap
  stroke = job.grid().sheet_height() / 150
  view = "{around.left - border} {-around.top - border} {around.width() + 2 * border} {around.height() + 2 * border}"
  """
    <svg xmlns="http://www.w3.org/2000/svg" viewBox="{view}" fill="none" stroke-linecap="round">
    <path stroke="steelblue" stroke-width="{stroke}" d="{svg_path(guides)}"/>
    <path stroke="black" stroke-width="{3 * stroke}" d="{svg_path(lettering)}"/>
    </svg>

    """
}

// SVG's y runs down.
fn svg_path(lines: [Line]) -> Text {
  var path = ""
  for line in lines {
    path.add("M{line.from.x} {-line.from.y}L{line.to.x} {-line.to.y}")
  }

  path
}

// The lettering is put together from the sheets, so the map shows what will really be plotted.
fn picture(job: Job) -> Picture {
  var lettering = List<Line>(), guides = outline(job.wall)
  for sheet in job.sheets() { lettering.extend(sheet.lines) }
  for cell in job.plotted_cells() {
    frame = marks.frame(job.grid(), cell)
    name = font.draw([cell.row_name(), cell.column_name()])
    guides.append(corners(frame))
    guides.append(scale.fit(name, middle_third(frame)))
  }

  Picture { lettering, guides }
}

fn Picture.fit(self, target: Rect) -> Picture {
  var lettering = scale.fit(@lettering + @guides, target)
  guides = lettering.split_off(@lettering.size)
  Picture { lettering, guides }
}

fn outline(rect: Rect) -> List<Line> {
  Rect { left, bottom, right, top } = rect
  [
    Line(left, bottom, right, bottom),
    Line(right, bottom, right, top),
    Line(right, top, left, top),
    Line(left, top, left, bottom),
  ]
}

// With one pen, whole outlines of the sheets would hide the lettering.
fn corners(rect: Rect) -> List<Line> {
  arm = min(rect.width(), rect.height()) / 8
  var lines = List<Line>()
  for (x, inward_x) in [(rect.left, arm), (rect.right, -arm)] {
    for (y, inward_y) in [(rect.bottom, arm), (rect.top, -arm)] {
      lines.extend([Line(x + inward_x, y, x, y), Line(x, y, x, y + inward_y)])
    }
  }

  lines
}

fn middle_third(rect: Rect) -> Rect {
  (across, up) = (rect.width() / 3, rect.height() / 3)
  Rect {
    left: rect.left + across,
    bottom: rect.bottom + up,
    right: rect.right - across,
    top: rect.top - up,
  }
}
