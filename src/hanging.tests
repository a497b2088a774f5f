// The cells that have a # in a picture of the wall.
fn cells_in(picture: [Str]) -> List<Cell> {
  var cells = List<Cell>()
  for index, text in picture {
    for column, character in text.bytes {
      if character == '#' { cells.push(Cell { row: picture.size - 1 - index, column }) }
    }
  }

  cells
}

// Each sheet follows the one that it's hung from, if any, and a link is in parentheses.
fn spelled(picture: [Str], limit: LinkLimit) -> Text {
  words = order(cells_in(picture), limit).map(step => {
    name = if step.is_link { "({step.cell.name()})" } else { step.cell.name() }
    if step.from is some(from) { "{from.name()}>{name}" } else { name }
  })

  words.join(" ")
}

test "a limit is a whole number up to 1000, or all" {
  expect LinkLimit.read("0") == :at_most(0) and LinkLimit.read("1000") == :at_most(1000)
  expect LinkLimit.read("007") == :at_most(7) and LinkLimit.read("all") == :unlimited
  expect LinkLimit.read(each("", "1001", "-1", "-0", "+7", "1.5", "1.0", " 1", "1e2", "ALL"))
    is none
  expect LinkLimit.read("18446744073709551617") is none
}

test "a limit is shown as it's written" (limit: LinkLimit) {
  expect LinkLimit.read(limit.text()) == limit
}

test "links go along the hung sheet's row, and then up or down" {
  expect spelled(["..#", "#.."], :at_most(2)) == "R1C1 R1C1>(R1C2) R1C2>(R1C3) R1C3>R2C3"
  expect spelled(["#.", ".#"], :at_most(1)) == "R1C2 R1C2>(R1C1) R1C1>R2C1"
  expect spelled(["###.", "#..#", "#..."], :at_most(1)).ends_with("R3C3>(R3C4) R3C4>R2C4")
}

test "a sheet may be hung from a link" {
  expect spelled([".#.", "...", "#.#"], :at_most(1))
    == "R1C1 R1C1>(R1C2) R1C2>R1C3 R1C2>(R2C2) R2C2>R3C2"
}

test "a tie goes to the earliest unhung sheet, and then to the earliest hung one" {
  expect spelled(["##", "##"], :at_most(0)) == "R1C1 R1C1>R1C2 R1C1>R2C1 R1C2>R2C2"

  // R2C1 is hung after R4C3, and is as near to R4C1.
  expect spelled(["#.#", "..#", "#.#", "..#"], :unlimited).ends_with("R2C1>(R3C1) R3C1>R4C1")
}

test "beyond the limit, the earliest sheet is measured, and not the nearest" {
  expect spelled([".#...", "#...#"], :at_most(0)) == "R1C1 R1C5 R2C2"
}

test "only `all` crosses a gap of more than 1000 places" {
  ends = [Cell { row: 0, column: 0 }, Cell { row: 2, column: 1000 }]
  expect order(ends, :at_most(1000)).size == 2 and order(ends, :unlimited).size == 1003
  expect order([ends[0], Cell { row: 1, column: 1000 }], :at_most(1000)).size == 1002
}

// The order as its rules give it, which looks at every pair each time.
fn plain_order(nonblank: [Cell], limit: LinkLimit) -> List<Step> {
  var steps = List<Step>(), unhung = copy nonblank
  while unhung.min_by(cell => (cell.row, cell.column)) is some(earliest) {
    pairs = unhung.flat_map(to => steps.map(step => {
      from = step.cell
      apart = (to.row - from.row).abs() + (to.column - from.column).abs()
      (apart, (to.row, to.column), (from.row, from.column))
    }))

    if pairs.min() is some((apart, to, from)) and not (limit is :at_most(n) and apart > n + 1) {
      steps.append(plain_path(from, to))
    } else {
      steps.push(Step { cell: earliest, from: none, is_link: false })
    }

    unhung.retain(cell => cell != steps.last()?.cell)
  }

  steps
}

fn plain_path(from: (Int, Int), to: (Int, Int)) -> List<Step> {
  places = counting(from.1, to.1).map(column => Cell { row: from.0, column })
    + counting(from.0, to.0)[1..].map(row => Cell { row, column: to.1 })
  List.filled_by(places.size - 1, index => Step {
    cell: places[index + 1],
    from: places[index],
    is_link: index + 2 < places.size,
  })
}

fn counting(first: Int, last: Int) -> List<Int> {
  if first > last { return counting(last, first).reversed() }
  List.filled_by(last - first + 1, index => first + index)
}

type Place = Int where 0 <= it <= 12
type Few = Int where 0 <= it <= 5

test "the order is the plain one" (places: List<(Place, Place)>, most: Few) {
  cells = Set.of(places).map(((row, column)) => Cell { row, column })
  limit = each(LinkLimit.at_most(most), LinkLimit.unlimited)
  expect order(cells, limit) == plain_order(cells, limit)
}

test "the order is the plain one for every pattern of three rows by four columns" {
  limit = each(LinkLimit.at_most(0), LinkLimit.at_most(1), LinkLimit.unlimited)
  all_cells = List.filled_by(12, index => Cell { row: index / 4, column: index % 4 })
  for pattern in 0..4096 {
    cells = all_cells.filter(cell => (pattern >> (4 * cell.row + cell.column)) % 2 == 1)
    expect order(cells, limit) == plain_order(cells, limit)
  }
}
