import ./geometry { Line }
import ./measure { a4, mm }

test "marks are measured from the wall's corner, and not from the lettering's" {
  letter_l = [Line(0, 3, 0, 0), Line(0, 0, 4, 0)]
  planned = job.plan(letter_l, mm(1001), mm(300), job.plot_area(a4, mm(15), mm(20)))
  expect write(planned, mm(15)).starts_with(summary.write(planned))
  expect write(planned, mm(15)).lines().last_items(4) == [
    "Sheet   Left  Right  Bottom    Top  Across   Up",
    "R1C1   12420  22300     400   6800   310.5   10",
    "R1C2   22300  32180     400   6800   557.5   10",
    "R2C1   12420  22300    6800  13200   310.5  170",
  ]
}

test "only a joined job's directions point to hang.txt" {
  var planned = job.plan([Line(0, 0, 4, 3)], mm(400), none, job.plot_area(a4, mm(15), mm(20)))
  expect write(planned, mm(15)).contains("marks meet. Where blank sheets leave a gap, measure.\n\n")
  expect not write(planned, mm(15)).contains("hang.txt")
  planned.join(:at_most(0))
  expect write(planned, mm(15))
    .contains("marks meet. Hang them in the order that hang.txt gives.\n")
}
