// The summary of a job, which is printed, and is the start of map.txt.
import ./geometry { Rect }
import ./job { Job }
import ./measure { in_mm }
import ./tiling { Choice }

pub fn write(job: Job) -> Text {
  Choice { chosen, other } = job.choice
  grid = chosen.grid
  instead = "{other.grid.orientation.name} would take {other.sheets.size}"
  rows = count_text(grid.row_count(), "row")
  columns = count_text(grid.column_count(), "column")
  links = job.links().size
  blank = grid.row_count() * grid.column_count() - chosen.sheets.size - links
  up = if job.bottom is none { "" } else { ", {in_mm(grid.covered.bottom)} mm up" }
  summary = """
    Wall:       {size_text(job.wall)}
    Lettering:  {size_text(grid.covered)}{up}
    Sheets:     {chosen.sheets.size} {grid.orientation.name} ({instead})
    Layout:     {rows} by {columns}, with {blank} left blank
    """

  steps = job.order else return summary
  measured = steps.count(step => step.from is none)
  "{summary}\nHanging:    {steps.size} in all ({links} to link, {measured} to measure)"
}

fn size_text(rect: Rect) -> Text { "{in_mm(rect.width())} x {in_mm(rect.height())} mm" }

// Int.with_noun won't do, since it puts commas in a large count.
fn count_text(count: Int, noun: Str) -> Text {
  if count == 1 { "1 {noun}" } else { "{count} {noun}s" }
}
