// Does what the painter does: plots a job, hangs each sheet by its marks where map.txt says, and
// compares the wall with the drawing and the maps. It reads the saved files by itself.
import server/scenarios { read_file, run_command }
import ./font
import ./geometry { Line, Point, Rect }
import ./helpers { Small, looks_like }
import ./main

data Move { x: Small, y: Small, is_down: Bool }

// The sheet's marks are at the corners of `frame`. Everything is in wall coordinates.
data HungSheet { row_name: Text, column_name: Text, frame: Rect, lettering: List<Line> }

fn HungSheet.name(self) -> Text { @row_name + @column_name }

// A line for each PD. The program's reader won't do, since it merges a dot into the next line.
fn plotted(plot: Str) -> List<Line> {
  var lines = List<Line>(), at = Point(0, 0)
  for instruction in plot.lines() {
    (x, some(y)) = instruction.trim_suffix(";").cut(',') else continue
    to = Point(number(x[2..]), number(y))
    if x.starts_with("PD") { lines.push(Line { from: at, to }) }
    at = to
  }

  lines
}

fn number(text: Str) -> Int {
  text.to_int() else panic("every coordinate is a whole number")
}

fn hang(row: Str, lettering_corner: Point) -> HungSheet {
  words = row.words().list()
  [left, right, bottom, top] =
    words[1..5].filter_map(word => word.to_int()) else panic("four numbers")
  plot = read_file("job/{words[0]}.plt") else panic("each listed sheet has a plot")
  (lettering, some(guides)) = plot.cut_text("SP2;") else panic("marks have their own pen")

  // Each mark has six lines, and the first runs through its center.
  centers = plotted(guides)[..24].chunks(6).map(mark => middle(mark[0]))

  // Two pins fix the sheet. It's turned and slid to meet them, and never flipped.
  pin = centers[0]
  (cos, sin) = ((centers[1].x - pin.x).sign(), (centers[1].y - pin.y).sign())
  placing = Placing { pin, cos, sin, on_wall: Point(left, bottom) }
  expect centers.map(center => placing.apply(center))
    == [Point(left, bottom), Point(right, bottom), Point(left, top), Point(right, top)]

  // A sheet's place says what its name has to be.
  row_name = "R{(bottom - lettering_corner.y) / (top - bottom) + 1}"
  column_name = "C{(left - lettering_corner.x) / (right - left) + 1}"
  expect words[0] == row_name + column_name

  // That name is plotted upright, between the two bottom marks.
  name = placing.apply_to_lines(plotted(guides)[24..])
  between = Rect { left: left + 200, bottom: bottom - 200, right: right - 200, top: bottom + 200 }
  expect looks_like(name, font.draw([row_name + column_name]))
  expect name.all(line => between.has_line(line))

  HungSheet {
    row_name,
    column_name,
    frame: Rect { left, bottom, right, top },
    lettering: placing.apply_to_lines(plotted(lettering)),
  }
}

data Placing { pin: Point, cos: Int, sin: Int, on_wall: Point }

fn Placing.apply(self, point: Point) -> Point {
  (x, y) = (point.x - @pin.x, point.y - @pin.y)
  Point(@on_wall.x + x * @cos + y * @sin, @on_wall.y - x * @sin + y * @cos)
}

fn Placing.apply_to_lines(self, lines: [Line]) -> List<Line> {
  lines.map(line => Line { from: @apply(line.from), to: @apply(line.to) })
}

fn middle(line: Line) -> Point {
  Point((line.from.x + line.to.x) / 2, (line.from.y + line.to.y) / 2)
}

// Rounding to whole units can move a point by half the diagonal of one.
fn is_on(point: Point, line: Line) -> Bool {
  (dx, dy) = (F64(line.to.x - line.from.x), F64(line.to.y - line.from.y))
  (x, y) = (F64(point.x - line.from.x), F64(point.y - line.from.y))
  along = if line.from == line.to {
    0.0
  } else {
    ((x * dx + y * dy) / (dx * dx + dy * dy)).clamp(0.0, 1.0)
  }

  (x - along * dx).hypot(y - along * dy) < 0.71
}

// Saves the pattern in job/, and hangs all its sheets.
fn plot_and_hang(
  plot: Str,
  wall_options: Str,
  lettering_corner: Point,
  is_fed_sideways: Bool,
) -> List<HungSheet> {
  save_pattern(plot, wall_options, is_fed_sideways, "job").map(row => hang(row, lettering_corner))
}

// Returns each sheet's row of map.txt.
fn save_pattern(plot: Str, wall_options: Str, is_fed_sideways: Bool, folder: Str) -> List<Text> {
  // The overlap is an odd number of units, so a sheet reaches at least 400 beyond its marks.
  paper = if is_fed_sideways { "210x297mm" } else { "a4" }
  command = "- {wall_options} --overlap 20.025mm --paper {paper} --mark-pen 2 -o {folder}"
  expect run_command(command, input: plot).exit_code == 0
  list = read_file("{folder}/map.txt") else panic("the list was saved")
  positions = list.split_text("\n\n").last() else panic("it ends with a table")
  positions.lines()[1..].map(row => copy row)
}

// Two dots make the drawing 40 units square, so a wall of 500 mm enlarges it 500 times.
fn plot_of(moves: [Move]) -> Text {
  var plot = "PU40,40;PD;PU0,0;PD;"
  for move in moves {
    plot.add(if move.is_down { "PD{move.x},{move.y};" } else { "PU{move.x},{move.y};" })
  }

  plot
}

test "the sheets, hung by their marks, show the drawing and nothing else" (
  moves: List<Move>,
  is_fed_sideways: Bool,
) with scenarios {
  var drawn: List<Line> = [Line(20_000, 20_000, 20_000, 20_000), Line(0, 0, 0, 0)]
  var at = Point(0, 0)
  for move in moves {
    to = Point(500 * move.x, 500 * move.y)
    if move.is_down { drawn.push(Line { from: at, to }) }
    at = to
  }

  scenarios.run(main.main, autostart: false, () => {
    sheets = plot_and_hang(plot_of(moves), "--width 500mm", Point(0, 0), is_fed_sideways)
    for sheet in sheets {
      expect not sheet.lettering.is_empty()
      for piece in sheet.lettering {
        expect drawn.any(line => is_on(piece.from, line) and is_on(piece.to, line))
      }
    }

    for line in drawn { expect_shown(line, sheets) }
  })
}

fn expect_shown(line: Line, sheets: [HungSheet]) {
  (dx, dy) = (line.to.x - line.from.x, line.to.y - line.from.y)
  for index in 0..=50 {
    point = Point(line.from.x + dx * index / 50, line.from.y + dy * index / 50)
    expect sheets.any(sheet => sheet.covers(point))
    for sheet in sheets {
      if sheet.covers(point) { expect sheet.lettering.any(piece => is_on(point, piece)) }
    }
  }
}

fn HungSheet.covers(self, point: Point) -> Bool {
  @frame.left - 400 <= point.x <= @frame.right + 400
    and @frame.bottom - 400 <= point.y <= @frame.top + 400
}

type Margin = Int where 0 <= it <= 3000  // Any more leaves too little of A4 for the overlap.

test "a sheet that's cut as map.txt says has no blank edge to hide lettering, and loses no ink" (
  margin: Margin,
  is_fed_sideways: Bool,
) with scenarios {
  (width, height) = if is_fed_sideways { (210, 297) } else { (297, 210) }
  options = "--paper {width}x{height}mm --margin {F64(margin) / 40.0}mm {each("", "--join 0")}"
  scenarios.run(main.main, autostart: false, () => {
    // These two strokes run right across the first sheet, and on to its neighbors.
    command = "- --width 300mm {options} --mark-pen 2 -o job"
    expect run_command(command, input: "PU0,1;PD0,0,1,0;").exit_code == 0
    plot = read_file("job/R1C1.plt") else panic("the corner has a plot")
    ink = geometry.bounds(plotted(plot.cut_text("SP2;").0))
    cut = width_to_cut()
    expect (40 * width - 2 * cut, 40 * height - 2 * cut) == (ink.width(), ink.height())
  })
}

// How many units map.txt has the painter cut off an edge.
fn width_to_cut() -> Int {
  list = read_file("job/map.txt") else panic("the list was saved")
  (_, some(rest)) = list.cut_text("Cut the ") else return 0
  in_units(rest.cut_text(" mm").0)
}

fn in_units(millimetres: Str) -> Int {
  length = millimetres.to_float() else panic("a length is a number")
  (40.0 * length).round().to_int() else panic("a length is finite")
}

test "both maps show the hung sheets' lettering, and name each sheet at its place" (
  moves: List<Move>,
  is_fed_sideways: Bool,
) with scenarios {
  // One wall's map lies along the paper, and the other's is turned.
  (width, height) = each((800, 500), (500, 800))
  wall = Rect { left: 0, bottom: 0, right: 40 * width, top: 40 * height }
  scenarios.run(main.main, autostart: false, () => {
    options = "--width {width}mm --height {height}mm"
    corner = Point((wall.right - 20_000) / 2, (wall.top - 20_000) / 2)
    sheets = plot_and_hang(plot_of(moves), options, corner, is_fed_sideways)
    expect_on_map(plotted_map(), wall, sheets)
    expect_on_map(screen_map(), wall, sheets)
  })
}

test "joining adds only sheets with no lettering, which hang by their marks and are on the maps" (
  moves: List<Move>,
  is_fed_sideways: Bool,
) with scenarios {
  wall = Rect { left: 0, bottom: 0, right: 32_000, top: 32_000 }
  options = "--width 800mm --join {each("1", "all")}"
  scenarios.run(main.main, autostart: false, () => {
    sheets = plot_and_hang(plot_of(moves), options, Point(0, 0), is_fed_sideways)
    expect sheets.map(sheet => (sheet.frame.bottom, sheet.frame.left)).is_sorted()
    expect_on_map(plotted_map(), wall, sheets)
    expect_on_map(screen_map(), wall, sheets)

    unjoined = save_pattern(plot_of(moves), "--width 800mm", is_fed_sideways, "unjoined")
    nonblank = sheets.filter(sheet => not sheet.lettering.is_empty()).map(sheet => sheet.name())
    expect nonblank == unjoined.map(row => copy row.cut(' ').0)
    for name in nonblank {
      expect read_file("job/{name}.plt") == read_file("unjoined/{name}.plt")
    }
  })
}

test "following hang.txt hangs each sheet once, by measuring or by two marks of an earlier one" (
  moves: List<Move>,
) with scenarios {
  follow_hanging_list(moves, 40_000, 4000, each("0", "1", "all"))
}

type Side = Int where 1 <= it <= 24_000
type Spare = Int where 0 <= it <= 10_000  // The most is room for a whole sheet's marks.

test "on any wall, hang.txt measures to a right mark just if it isn't past the wall's edge" (
  moves: List<Move>,
  side: Side,
  spare: Spare,
) with scenarios {
  follow_hanging_list(moves, side, spare, "0")
}

// The lettering is a square as high as the wall, with `spare` units to its left and to its right.
fn follow_hanging_list(moves: [Move], side: Int, spare: Int, limit: Str) {
  wall = Rect { left: 0, bottom: 0, right: side + 2 * spare, top: side }
  options = "--width {F64(wall.right) / 40.0}mm --height {F64(wall.top) / 40.0}mm --join {limit}"
  scenarios.run(main.main, autostart: false, () => {
    var unhung = plot_and_hang(plot_of(moves), options, Point(spare, 0), false)
    var hung = Map<Text, Rect>()
    list = read_file("job/hang.txt") else panic("the order was saved")
    for index, line in list.lines() {
      (heading, some(placing)) = line.cut_text(": ") else panic("each line has a colon")
      at = unhung.find_where(sheet => heading == "{index + 1}. {sheet.title()}")
      sheet = unhung.remove(at else panic("each line is for a sheet that's still to hang"))
      expect placings_of(sheet.frame, hung, wall).has(placing)
      if limit == "all" { expect placing.starts_with("measure") == (index == 0) }
      hung[sheet.name()] = sheet.frame
    }

    expect unhung.is_empty()
  })
}

fn HungSheet.title(self) -> Text {
  if @lettering.is_empty() { "{@name()} (link)" } else { @name() }
}

// Every true way to say where the sheet with these marks goes, that a painter could follow.
fn placings_of(frame: Rect, hung: Map<Text, Rect>, wall: Rect) -> List<Text> {
  Rect { left, bottom, right, top } = frame
  (first, second, up) = (F64(left) / 40.0, F64(right) / 40.0, F64(bottom) / 40.0)
  measured = if right <= wall.right {
    "measure {first} and {second} mm across, {up} mm up"
  } else {
    "measure {first} mm across, {up} mm up, and level it"
  }

  var placings: List<Text> = [measured]
  for name, other in hung {
    common = corners_of(frame).filter(mark => corners_of(other).has(mark))
    if common.size != 2 { continue }
    if common.all(mark => mark.x == left) { placings.push("right of {name}") }
    if common.all(mark => mark.x == right) { placings.push("left of {name}") }
    if common.all(mark => mark.y == bottom) { placings.push("above {name}") }
    if common.all(mark => mark.y == top) { placings.push("below {name}") }
  }

  placings
}

// Lettering that's 500 mm high leaves this many units free on a wall of 800 mm.
const spare_height = 12_000

type Height = Int where 0 <= it <= spare_height

test "with --bottom, the very same plots hang with their lowest ink at that height" (
  moves: List<Move>,
  is_fed_sideways: Bool,
  up: Height,
) with scenarios {
  wall = Rect { left: 0, bottom: 0, right: 20_000, top: 32_000 }
  options = "--width 500mm --height 800mm {each("", "--join all")}"
  scenarios.run(main.main, autostart: false, () => {
    moved = "{options} --bottom {F64(up) / 40.0}mm"
    sheets = plot_and_hang(plot_of(moves), moved, Point(0, up), is_fed_sideways)
    expect geometry.bounds(sheets.flat_map(sheet => sheet.lettering))
      == Rect { ..wall, bottom: up, top: up + 20_000 }
    expect_on_map(plotted_map(), wall, sheets)
    expect_on_map(screen_map(), wall, sheets)

    centered = save_pattern(plot_of(moves), options, is_fed_sideways, "centered")
    names = sheets.map(sheet => sheet.name())
    expect names == centered.map(row => copy row.cut(' ').0)
    for name in names {
      expect read_file("job/{name}.plt") == read_file("centered/{name}.plt")
    }
  })
}

data AssemblyMap { lettering: List<Line>, guides: List<Line> }

fn plotted_map() -> AssemblyMap {
  plot = read_file("job/map.plt") else panic("the map was saved")
  (lettering, some(guides)) = plot.cut_text("SP2;") else panic("guides have their own pen")
  AssemblyMap { lettering: plotted(lettering), guides: plotted(guides) }
}

fn screen_map() -> AssemblyMap {
  svg = read_file("job/map.svg") else panic("the map was saved")
  AssemblyMap { lettering: path_in(svg, "black"), guides: path_in(svg, "steelblue") }
}

fn path_in(svg: Str, color: Str) -> List<Line> {
  elements = svg.lines()
  element = elements.first_where(line => line.contains(color)) else panic("a path has this color")
  (_, some(rest)) = element.cut_text(` d="`) else panic("a path has data")
  coordinates = rest.cut('"').0.replace("M", " ").replace("L", " ")
  numbers = coordinates.words().map(number)
  numbers.chunks(4).map(line => Line(line[0], -line[1], line[2], -line[3]))
}

fn expect_on_map(map: AssemblyMap, wall: Rect, sheets: [HungSheet]) {
  // The first guide is the wall's bottom edge, which says how to hold the map and what its scale
  // is.
  Line { from: pin, to: end } = map.guides[0]
  (cos, sin) = ((end.x - pin.x).sign(), (end.y - pin.y).sign())
  placing = Placing { pin, cos, sin, on_wall: Point(0, 0) }
  guides = placing.apply_to_lines(map.guides)
  factor = F64(guides[0].to.x) / F64(wall.right)

  lettering = sheets.flat_map(sheet => sheet.lettering)
  expect map.lettering.size == lettering.size
  for index, line in placing.apply_to_lines(map.lettering) {
    expect stands_for(line.from, lettering[index].from, factor)
    expect stands_for(line.to, lettering[index].to, factor)
  }

  for index, corner in corners_of(wall) {
    expect stands_for(guides[index].from, corner, factor)
    expect guides[index].to == guides[(index + 1) % 4].from
  }

  // After the wall's outline, each sheet has two arms at each corner, and then its name.
  var at = 4
  for sheet in sheets {
    arms = guides[at..at + 8]
    for corner in corners_of(sheet.frame) {
      expect arms.any(arm => stands_for(arm.to, corner, factor) and arm.from.x != arm.to.x)
      expect arms.any(arm => stands_for(arm.from, corner, factor) and arm.from.y != arm.to.y)
    }

    model = font.draw([sheet.row_name, sheet.column_name])
    name = guides[at + 8..].first_items(model.size)
    expect looks_like(name, model)
    expect name.all(line => geometry.bounds(arms).has_line(line))
    at += 8 + model.size
  }

  expect at == guides.size
}

fn corners_of(rect: Rect) -> List<Point> {
  Rect { left, bottom, right, top } = rect
  [Point(left, bottom), Point(right, bottom), Point(right, top), Point(left, top)]
}

// Rounding can put a point out by a unit. The factor comes from a rounded width, which adds up to
// 1.6 units at the top of the taller wall.
fn stands_for(on_map: Point, on_wall: Point, factor: F64) -> Bool {
  (F64(on_map.x) - F64(on_wall.x) * factor).abs() <= 2.6
    and (F64(on_map.y) - F64(on_wall.y) * factor).abs() <= 2.6
}
