import ./geometry { Line }
import ./measure { Paper, a4, mm }

test "the summary compares the two orientations" {
  frame = [Line(0, 0, 2, 0), Line(2, 0, 2, 1), Line(2, 1, 0, 1), Line(0, 1, 0, 0)]
  planned = job.plan(frame, mm(1000), mm(800), job.plot_area(a4, mm(15), mm(20)))
  expect write(planned).lines() == [
    "Wall:       1000 x 800 mm",
    "Lettering:  1000 x 500 mm",
    "Sheets:     10 landscape (portrait would take 14)",
    "Layout:     3 rows by 4 columns, with 2 left blank",
  ]
}

type Count = Int where 2 <= it <= 1200

test "the summary's counts are in plain digits, however large" (rows: Count, columns: Count) {
  // These sheets are 100 mm apart. An L, or its two ends with their links, takes a row and a
  // column.
  square = job.plot_area(Paper { width: mm(120), height: mm(120) }, mm(0), mm(20))
  plotted = rows + columns - 1
  (drawing, nonblank) = each(
    ([Line(0, 0, columns, 0), Line(columns, 0, columns, rows)], plotted),
    ([Line(0, 0, 0, 0), Line(columns, rows, columns, rows)], 2),
  )

  var planned = job.plan(drawing, mm(100 * columns), none, square)
  planned.join(:unlimited)
  expect write(planned).lines()[2..] == [
    "Sheets:     {nonblank} landscape (portrait would take {nonblank})",
    "Layout:     {rows} rows by {columns} columns, with {rows * columns - plotted} left blank",
    "Hanging:    {plotted} in all ({plotted - nonblank} to link, 1 to measure)",
  ]
}
