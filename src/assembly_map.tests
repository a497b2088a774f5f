import ./helpers { read_units }
import ./measure { a4, mm }

// A letter L of this size, on A4.
fn letter_job(width: Int, height: Int) -> Job {
  drawing = [Line(0, height, 0, 0), Line(0, 0, width, 0)]
  job.plan(drawing, mm(width), none, job.plot_area(a4, mm(15), mm(20)))
}

test "each plotted sheet has its corners and a name, and a blank one doesn't" {
  planned = letter_job(400, 300)
  guides = picture(planned).guides
  cell = Cell { row: each(0, 1), column: each(0, 1) }
  frame = marks.frame(planned.grid(), cell)
  is_plotted = cell.name() != "R2C2"
  expect corners(frame).all(arm => guides.has(arm)) == is_plotted
  expect guides.any(line => middle_third(frame).has_line(line)) == is_plotted
}

test "the map of a wide or a tall sign runs the length of one sheet" {
  (width, height) = each((2000, 300), (300, 2000))
  inked = geometry.bounds(read_units(plot(letter_job(width, height), 1)))
  expect (inked.left, inked.right) == (0, 267 * 40)
  expect inked.bottom >= 0 and inked.top <= 180 * 40
}

test "the map for a screen is the right way up" {
  text = svg(letter_job(100, 150)).text()
  expect text.contains(`viewBox="-800 -7600 11880 8400"`)
  expect text.contains(`d="M0 -6000L0 0M0 0L4000 0"`)
}
