// Does what the painter does: plots a job, hangs each sheet by its marks where map.txt says, and
// compares the wall with the drawing and the maps. It reads the saved files by itself.
import server/scenarios { read_file, run_command }
import ./font
import ./geometry { Line, Point, Rect }
import ./helpers { Small, looks_like }
import ./main

// --- Lengths and shapes ---

// The painter has a ruler of their own, so that a slip in measure.stet would show.
const units_per_mm = 40

fn mm(count: Int) -> Int { count * units_per_mm }
fn in_mm(units: Int) -> F64 { F64(units) / F64(units_per_mm) }

fn in_units(millimetres: Str) -> Int {
  length = millimetres.to_float() else panic("a length is a number")
  (F64(units_per_mm) * length).round().to_int() else panic("a length is finite")
}

fn wall_of(width: Int, height: Int) -> Rect {
  Rect { left: 0, bottom: 0, right: width, top: height }
}

fn corners_of(rect: Rect) -> List<Point> {
  Rect { left, bottom, right, top } = rect
  [Point(left, bottom), Point(right, bottom), Point(right, top), Point(left, top)]
}

fn middle(line: Line) -> Point {
  Point((line.from.x + line.to.x) / 2, (line.from.y + line.to.y) / 2)
}

// Rounding to whole units can move a point by half the diagonal of one.
fn is_on(point: Point, line: Line) -> Bool {
  (dx, dy) = (F64(line.to.x - line.from.x), F64(line.to.y - line.from.y))
  (x, y) = (F64(point.x - line.from.x), F64(point.y - line.from.y))
  along = if line.from == line.to {
    0.0
  } else {
    ((x * dx + y * dy) / (dx * dx + dy * dy)).clamp(0.0, 1.0)
  }

  (x - along * dx).hypot(y - along * dy) < 0.71
}

data Placing { pin: Point, cos: Int, sin: Int, on_wall: Point }

fn Placing.apply(self, point: Point) -> Point {
  (x, y) = (point.x - @pin.x, point.y - @pin.y)
  Point(@on_wall.x + x * @cos + y * @sin, @on_wall.y - x * @sin + y * @cos)
}

fn Placing.apply_to_lines(self, lines: [Line]) -> List<Line> {
  lines.map(line => Line { from: @apply(line.from), to: @apply(line.to) })
}

// --- Reading the saved files ---

fn saved(path: Str) -> Text { read_file(path) else panic("the file was saved") }

fn number(text: Str) -> Int {
  text.to_int() else panic("every coordinate is a whole number")
}

// A line for each PD. The program's reader won't do, since it merges a dot into the next line.
fn plotted(plot: Str) -> List<Line> {
  var lines = List<Line>(), at = Point(0, 0)
  for instruction in plot.lines() {
    (x, some(y)) = instruction.trim_suffix(";").cut(',') else continue
    to = Point(number(x[2..]), number(y))
    if x.starts_with("PD") { lines.push(Line { from: at, to }) }
    at = to
  }

  lines
}

// What a sheet or a map shows. The guides are all that isn't lettering.
data Picture { lettering: List<Line>, guides: List<Line> }

// The job has to have been saved with --mark-pen 2.
fn read_plot(path: Str) -> Picture {
  plot = saved(path)
  (lettering, some(guides)) = plot.cut_text("SP2;") else panic("guides have their own pen")
  Picture { lettering: plotted(lettering), guides: plotted(guides) }
}

fn path_in(svg: Str, color: Str) -> List<Line> {
  elements = svg.lines()
  element = elements.first_where(line => line.contains(color)) else panic("a path has this color")
  (_, some(rest)) = element.cut_text(` d="`) else panic("a path has data")
  coordinates = rest.cut('"').0.replace("M", " ").replace("L", " ")
  numbers = coordinates.words().map(number)
  numbers.chunks(4).map(line => Line(line[0], -line[1], line[2], -line[3]))
}

fn screen_map() -> Picture {
  svg = saved("job/map.svg")
  Picture { lettering: path_in(svg, "black"), guides: path_in(svg, "steelblue") }
}

// How many units map.txt has the painter cut off an edge.
fn width_to_cut() -> Int {
  list = saved("job/map.txt")
  (_, some(rest)) = list.cut_text("Cut the ") else return 0
  in_units(rest.cut_text(" mm").0)
}

// --- Making a pattern ---

// Every drawing is a square of this side, so the lettering is a square too.
const drawing_side = 40

// This is an odd number of units, so a mark can't be exactly in its middle.
const overlap = mm(20) + 1

data Move { x: Small, y: Small, is_down: Bool }

// Dots at two corners set the drawing's size, whatever the moves are.
fn plot_of(moves: [Move]) -> Text {
  var plot = "PU{drawing_side},{drawing_side};PD;PU0,0;PD;"
  for move in moves {
    plot.add(if move.is_down { "PD{move.x},{move.y};" } else { "PU{move.x},{move.y};" })
  }

  plot
}

// The lines of `plot_of(moves)` at a size that's a whole multiple of the drawing's.
fn enlarged(moves: [Move], side: Int) -> List<Line> {
  factor = side / drawing_side
  var lines: List<Line> = [Line(side, side, side, side), Line(0, 0, 0, 0)]
  var at = Point(0, 0)
  for move in moves {
    to = Point(factor * move.x, factor * move.y)
    if move.is_down { lines.push(Line { from: at, to }) }
    at = to
  }

  lines
}

fn options_for(wall: Rect) -> Text { "--width {in_mm(wall.right)}mm --height {in_mm(wall.top)}mm" }

// A pattern that the painter asks for.
data Request { moves: List<Move>, options: Text, is_fed_sideways: Bool = false }

fn Request.adding(self, option: Str) -> Request {
  Request { ..self, options: "{@options} {option}" }
}

// Returns each sheet's row of map.txt.
fn Request.save_in(self, folder: Str) -> List<Text> {
  paper = if @is_fed_sideways { "210x297mm" } else { "a4" }
  command = "- {@options} --overlap {in_mm(overlap)}mm --paper {paper} --mark-pen 2 -o {folder}"
  expect run_command(command, input: plot_of(@moves)).exit_code == 0
  list = saved("{folder}/map.txt")
  positions = list.split_text("\n\n").last() else panic("it ends with a table")
  positions.lines()[1..].map(row => copy row)
}

// --- Hanging it as map.txt says ---

const mark_radius = mm(5)
const lines_per_mark = 6

// The sheet's marks are at the corners of `frame`. Everything is in wall coordinates.
data HungSheet { row_name: Text, column_name: Text, frame: Rect, lettering: List<Line> }

fn HungSheet.name(self) -> Text { @row_name + @column_name }

fn HungSheet.title(self) -> Text {
  if @lettering.is_empty() { "{@name()} (link)" } else { @name() }
}

// A sheet reaches at least half the overlap beyond its marks.
fn HungSheet.covers(self, point: Point) -> Bool {
  reach = overlap / 2
  @frame.left - reach <= point.x <= @frame.right + reach
    and @frame.bottom - reach <= point.y <= @frame.top + reach
}

fn hang(row: Str, lettering_corner: Point) -> HungSheet {
  words = row.words().list()
  [left, right, bottom, top] =
    words[1..5].filter_map(word => word.to_int()) else panic("four numbers")
  Picture { lettering, guides } = read_plot("job/{words[0]}.plt")

  // The four marks come first, and each one's first line runs through its center.
  marks = guides[..4 * lines_per_mark]
  centers = marks.chunks(lines_per_mark).map(mark => middle(mark[0]))

  // Two pins fix the sheet. It's turned and slid to meet them, and never flipped.
  pin = centers[0]
  (cos, sin) = ((centers[1].x - pin.x).sign(), (centers[1].y - pin.y).sign())
  placing = Placing { pin, cos, sin, on_wall: Point(left, bottom) }
  expect centers.map(center => placing.apply(center))
    == [Point(left, bottom), Point(right, bottom), Point(left, top), Point(right, top)]

  // A sheet's place says what its name has to be.
  row_name = "R{(bottom - lettering_corner.y) / (top - bottom) + 1}"
  column_name = "C{(left - lettering_corner.x) / (right - left) + 1}"
  expect words[0] == row_name + column_name

  // That name is plotted upright, between the two bottom marks.
  name = placing.apply_to_lines(guides[marks.size..])
  between = Rect {
    left: left + mark_radius,
    bottom: bottom - mark_radius,
    right: right - mark_radius,
    top: bottom + mark_radius,
  }

  expect looks_like(name, font.draw([row_name + column_name]))
  expect name.all(line => between.has_line(line))

  HungSheet {
    row_name,
    column_name,
    frame: Rect { left, bottom, right, top },
    lettering: placing.apply_to_lines(lettering),
  }
}

// Saves the pattern in job/, and hangs all its sheets.
fn Request.plot_and_hang(self, lettering_corner: Point) -> List<HungSheet> {
  @save_in("job").map(row => hang(row, lettering_corner))
}

// --- Comparing the hung sheets with the drawing, another pattern, the maps and hang.txt ---

fn expect_shown(line: Line, sheets: [HungSheet]) {
  (dx, dy) = (line.to.x - line.from.x, line.to.y - line.from.y)
  for index in 0..=50 {
    point = Point(line.from.x + dx * index / 50, line.from.y + dy * index / 50)
    expect sheets.any(sheet => sheet.covers(point))
    for sheet in sheets {
      if sheet.covers(point) { expect sheet.lettering.any(piece => is_on(point, piece)) }
    }
  }
}

// The other request has to give just these sheets, with the very same plots as they have in job/.
fn expect_same_plots(sheets: [HungSheet], other: Request) {
  names = sheets.map(sheet => sheet.name())
  expect names == other.save_in("other").map(row => copy row.cut(' ').0)
  for name in names { expect saved("job/{name}.plt") == saved("other/{name}.plt") }
}

// Rounding can put a point out by a unit. The factor comes from a rounded width, which adds up to
// 1.6 units at the top of the taller wall.
fn stands_for(on_map: Point, on_wall: Point, factor: F64) -> Bool {
  (F64(on_map.x) - F64(on_wall.x) * factor).abs() <= 2.6
    and (F64(on_map.y) - F64(on_wall.y) * factor).abs() <= 2.6
}

fn expect_on_map(map: Picture, wall: Rect, sheets: [HungSheet]) {
  // The first guide is the wall's bottom edge, which says how to hold the map and what its scale
  // is.
  Line { from: pin, to: end } = map.guides[0]
  (cos, sin) = ((end.x - pin.x).sign(), (end.y - pin.y).sign())
  placing = Placing { pin, cos, sin, on_wall: Point(0, 0) }
  guides = placing.apply_to_lines(map.guides)
  factor = F64(guides[0].to.x) / F64(wall.right)

  lettering = sheets.flat_map(sheet => sheet.lettering)
  expect map.lettering.size == lettering.size
  for index, line in placing.apply_to_lines(map.lettering) {
    expect stands_for(line.from, lettering[index].from, factor)
    expect stands_for(line.to, lettering[index].to, factor)
  }

  for index, corner in corners_of(wall) {
    expect stands_for(guides[index].from, corner, factor)
    expect guides[index].to == guides[(index + 1) % 4].from
  }

  // After the wall's outline, each sheet has two arms at each corner, and then its name.
  var at = 4
  for sheet in sheets {
    arms = guides[at..at + 8]
    for corner in corners_of(sheet.frame) {
      expect arms.any(arm => stands_for(arm.to, corner, factor) and arm.from.x != arm.to.x)
      expect arms.any(arm => stands_for(arm.from, corner, factor) and arm.from.y != arm.to.y)
    }

    model = font.draw([sheet.row_name, sheet.column_name])
    name = guides[at + 8..].first_items(model.size)
    expect looks_like(name, model)
    expect name.all(line => geometry.bounds(arms).has_line(line))
    at += 8 + model.size
  }

  expect at == guides.size
}

fn expect_on_both_maps(wall: Rect, sheets: [HungSheet]) {
  expect_on_map(read_plot("job/map.plt"), wall, sheets)
  expect_on_map(screen_map(), wall, sheets)
}

// Every true way to say where the sheet with these marks goes, that a painter could follow.
fn directions_of(frame: Rect, hung: Map<Text, Rect>, wall: Rect) -> List<Text> {
  Rect { left, bottom, right, top } = frame
  (first, second, up) = (in_mm(left), in_mm(right), in_mm(bottom))
  measured = if right <= wall.right {
    "measure {first} and {second} mm across, {up} mm up"
  } else {
    "measure {first} mm across, {up} mm up, and level it"
  }

  var directions: List<Text> = [measured]
  for name, other in hung {
    common = corners_of(frame).filter(mark => corners_of(other).has(mark))
    if common.size != 2 { continue }
    if common.all(mark => mark.x == left) { directions.push("right of {name}") }
    if common.all(mark => mark.x == right) { directions.push("left of {name}") }
    if common.all(mark => mark.y == bottom) { directions.push("above {name}") }
    if common.all(mark => mark.y == top) { directions.push("below {name}") }
  }

  directions
}

// The lettering is a square as high as the wall, with `spare` units to its left and to its right.
fn follow_hanging_list(moves: [Move], side: Int, spare: Int, limit: Str) {
  wall = wall_of(side + 2 * spare, side)
  request = Request { moves, options: "{options_for(wall)} --join {limit}" }
  scenarios.run(main.main, autostart: false, () => {
    var unhung = request.plot_and_hang(Point(spare, 0))
    var hung = Map<Text, Rect>()
    list = saved("job/hang.txt")
    for index, line in list.lines() {
      (heading, some(direction)) = line.cut_text(": ") else panic("each line has a colon")
      at = unhung.find_where(sheet => heading == "{index + 1}. {sheet.title()}")
      sheet = unhung.remove(at else panic("each line is for a sheet that's still to hang"))
      expect directions_of(sheet.frame, hung, wall).has(direction)
      if limit == "all" { expect direction.starts_with("measure") == (index == 0) }
      hung[sheet.name()] = sheet.frame
    }

    expect unhung.is_empty()
  })
}

// --- The tests ---

test "the sheets, hung by their marks, show the drawing and nothing else" (
  moves: List<Move>,
  is_fed_sideways: Bool,
) with scenarios {
  side = mm(500)
  drawn = enlarged(moves, side)
  request = Request { moves, options: "--width {in_mm(side)}mm", is_fed_sideways }
  scenarios.run(main.main, autostart: false, () => {
    sheets = request.plot_and_hang(Point(0, 0))
    for sheet in sheets {
      expect not sheet.lettering.is_empty()
      for piece in sheet.lettering {
        expect drawn.any(line => is_on(piece.from, line) and is_on(piece.to, line))
      }
    }

    for line in drawn { expect_shown(line, sheets) }
  })
}

// Any more leaves too little of A4 for the overlap.
type Margin = Int where 0 <= it <= 75 * units_per_mm

test "a sheet that's cut as map.txt says has no blank edge to hide lettering, and loses no ink" (
  margin: Margin,
  is_fed_sideways: Bool,
) with scenarios {
  (width, height) = if is_fed_sideways { (210, 297) } else { (297, 210) }
  options = "--paper {width}x{height}mm --margin {in_mm(margin)}mm {each("", "--join 0")}"
  scenarios.run(main.main, autostart: false, () => {
    // These two strokes run right across the first sheet, and on to its neighbors.
    command = "- --width 300mm {options} --mark-pen 2 -o job"
    expect run_command(command, input: "PU0,1;PD0,0,1,0;").exit_code == 0
    ink = geometry.bounds(read_plot("job/R1C1.plt").lettering)
    cut = width_to_cut()
    expect (mm(width) - 2 * cut, mm(height) - 2 * cut) == (ink.width(), ink.height())
  })
}

test "both maps show the hung sheets' lettering, and name each sheet at its place" (
  moves: List<Move>,
  is_fed_sideways: Bool,
) with scenarios {
  // One wall's map lies along the paper, and the other's is turned.
  side = mm(500)
  wall = each(wall_of(mm(800), side), wall_of(side, mm(800)))
  request = Request { moves, options: options_for(wall), is_fed_sideways }
  scenarios.run(main.main, autostart: false, () => {
    corner = Point((wall.right - side) / 2, (wall.top - side) / 2)
    expect_on_both_maps(wall, request.plot_and_hang(corner))
  })
}

test "joining adds only sheets with no lettering, which hang by their marks and are on the maps" (
  moves: List<Move>,
  is_fed_sideways: Bool,
) with scenarios {
  side = mm(800)
  unjoined = Request { moves, options: "--width {in_mm(side)}mm", is_fed_sideways }
  joined = unjoined.adding("--join {each("1", "all")}")
  scenarios.run(main.main, autostart: false, () => {
    sheets = joined.plot_and_hang(Point(0, 0))
    expect sheets.map(sheet => (sheet.frame.bottom, sheet.frame.left)).is_sorted()
    expect_on_both_maps(wall_of(side, side), sheets)
    expect_same_plots(sheets.filter(sheet => not sheet.lettering.is_empty()), unjoined)
  })
}

test "following hang.txt hangs each sheet once, by measuring or by two marks of an earlier one" (
  moves: List<Move>,
) with scenarios {
  (side, spare) = (mm(1000), mm(100))
  follow_hanging_list(moves, side, spare, each("0", "1", "all"))
}

type Side = Int where 1 <= it <= 600 * units_per_mm
type Spare = Int where 0 <= it <= 250 * units_per_mm  // That's room for a whole sheet's marks.

test "on any wall, hang.txt measures to a right mark just if it isn't past the wall's edge" (
  moves: List<Move>,
  side: Side,
  spare: Spare,
) with scenarios {
  follow_hanging_list(moves, side, spare, "0")
}

// How much higher the wall is than the lettering.
const spare_height = mm(300)

type Height = Int where 0 <= it <= spare_height

test "with --bottom, the very same plots hang with their lowest ink at that height" (
  moves: List<Move>,
  is_fed_sideways: Bool,
  up: Height,
) with scenarios {
  side = mm(500)
  wall = wall_of(side, side + spare_height)
  centered =
    Request { moves, options: options_for(wall), is_fed_sideways }.adding(each("", "--join all"))
  scenarios.run(main.main, autostart: false, () => {
    sheets = centered.adding("--bottom {in_mm(up)}mm").plot_and_hang(Point(0, up))
    expect geometry.bounds(sheets.flat_map(sheet => sheet.lettering))
      == Rect { ..wall, bottom: up, top: up + side }
    expect_on_both_maps(wall, sheets)
    expect_same_plots(sheets, centered)
  })
}
