// The written part of the assembly map: how to put the sheets together, and where each mark goes.
import unicode
import ./grid { Cell, Grid }
import ./job { Job }
import ./marks
import ./measure { Length, in_mm }
import ./summary

const joined_directions = """
  Hang them in the order that hang.txt gives.
  It says which to measure, and which are links, with marks but no lettering.
  """

fn directions(job: Job, margin: Length) -> Text {
  gaps = if job.order is none {
    "Where blank sheets leave a gap, measure."
  } else {
    joined_directions
  }

  cutting = if margin.units == 0 {
    ""
  } else {
    "Cut the {in_mm(margin.units)} mm margin off each edge that will lie over another sheet.\n"
  }

  """
    R1C1 is at the bottom left. Rows go up the wall, and columns go to the right.
    Hold each sheet with its name upright at the bottom, and overlap it with its
    neighbors so that their marks meet. {gaps}

    {cutting}Push a pin through the centers of matching marks.

    Every position is from the wall's bottom left corner. A sheet's four marks are
    where its Left and Right meet its Bottom and Top, in plotter units (40 to 1 mm).
    Across and Up give its bottom left mark again, in mm.
    """
}

const headings: List<Text> = ["Sheet", "Left", "Right", "Bottom", "Top", "Across", "Up"]

pub fn write(job: Job, margin: Length) -> Text {
  rows = [headings] + job.plotted_cells().map(cell => row(job.grid(), cell))
  positions = unicode.format_table(rows, [:left, :right, :right, :right, :right, :right, :right])
  "{summary.write(job)}\n\n{directions(job, margin)}\n\n{positions}"
}

fn row(grid: Grid, cell: Cell) -> List<Text> {
  frame = marks.frame(grid, cell)
  in_units = [frame.left, frame.right, frame.bottom, frame.top].map(units => "{units}")
  [cell.name()] + in_units + [in_mm(frame.left), in_mm(frame.bottom)]
}
