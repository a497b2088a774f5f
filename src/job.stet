// Plans a job from a drawing and the painter's measurements.
import ./geometry { Line, Rect }
import ./grid { Cell, Grid, PlotArea }
import ./hanging { LinkLimit, Step }
import ./measure { Length, Paper, Units, units_per_mm }
import ./scale { is_fitted }
import ./tiling { Choice, Sheet, shows_all, shows_only }

const smallest_overlap = 5 * units_per_mm

// Why a job is refused.
pub type Problem =
  | small_overlap
  | wide_margin
  | large_overlap
  | no_wall_size
  | empty_wall
  | blank
  | lone_dot
  | too_tall
  | too_wide
  | too_high(highest_bottom: Length)

pub fn Problem.message(self) -> Text {
  match self {
    :small_overlap => "--overlap must be at least 5mm, to leave room for the marks"
    :wide_margin => "--margin leaves no room on the paper"
    :large_overlap => "--overlap must be at most a third of the short side, inside the margins"
    :no_wall_size => "give the wall's --width, its --height or both"
    :empty_wall => "--width and --height must be more than 0"
    :blank => "the plot draws nothing"
    :lone_dot => "the plot is a single dot, so it can't be enlarged"
    :too_tall => "the drawing is too narrow to fill that --width: give a --height"
    :too_wide => "the drawing is too flat to fill that --height: give a --width"
    :too_high(highest) =>
      "the lettering would pass the top of the wall: --bottom must be at most {highest}"
  }
}

// Whether the drawing is at fault, so that no other options would help.
pub fn Problem.is_in_drawing(self) -> Bool {
  match self {
    :blank | :lone_dot => true
    :small_overlap | :wide_margin | :large_overlap => false
    :no_wall_size | :empty_wall | :too_tall | :too_wide | :too_high(_) => false
  }
}

// The wall's bottom left corner is 0,0, and it's measured in plotter units. With no `bottom`, the
// lettering is centered. Only a job that has been joined has an order to hang it in.
pub data Job { wall: Rect, bottom: Length?, choice: Choice, order: List<Step>? = none }

pub fn Job.grid(self) -> Grid { @choice.chosen.grid }

// The nonblank sheets. Claims read `choice` for themselves, so that they check this and `grid` too.
pub fn Job.sheets(self) -> [Sheet] { @choice.chosen.sheets }

pub fn plot_area(paper: Paper, margin: Length, overlap: Length) -> PlotArea {
  claim if succeeds { result.width + 2 * margin.units == paper.width.units }
  claim if succeeds { result.height + 2 * margin.units == paper.height.units }
  claim if succeeds { result.overlap == overlap.units }

  width = paper.width.units - 2 * margin.units
  height = paper.height.units - 2 * margin.units
  if min(width, height) <= 0 { fail Problem.wide_margin }
  if overlap.units < smallest_overlap { fail Problem.small_overlap }
  if 3 * overlap.units > min(width, height) { fail Problem.large_overlap }
  PlotArea { width, height, overlap: overlap.units }
}

// Whether the job's sheets show the drawing at its size and place on the wall, on the fewer sheets.
pub spec fn Job.is_of(self, drawing: [Line], area: PlotArea) -> Bool {
  Choice { chosen, other } = @choice
  any enlarged: List<Line> {
    is_placed(enlarged, drawing, @wall, @bottom)
      and shows_only(chosen, enlarged)
      and shows_all(chosen, enlarged)
      and chosen.is_of(enlarged, area)
      and other.is_of(enlarged, area)
      and chosen.grid.orientation != other.grid.orientation
      and chosen.sheets.size <= other.sheets.size
  }
}

// Whether `placed` is the drawing fitted to the wall, and then moved to `bottom` if there is one.
spec fn is_placed(placed: [Line], drawing: [Line], wall: Rect, bottom: Length?) -> Bool {
  lowest = bottom else return is_fitted(placed, drawing, wall)
  any centered: List<Line> {
    is_fitted(centered, drawing, wall) and is_moved_to(lowest, placed, centered, wall)
  }
}

// Whether the lines have all gone straight up or down by one distance, are still on the wall, and
// have their lowest point at `bottom`.
spec fn is_moved_to(bottom: Length, moved: [Line], lines: [Line], wall: Rect) -> Bool {
  (any rise: Int { geometry.are_raised(moved, lines, rise) })
    and (every line in moved { wall.has_line(line) })
    and any around: Rect { around.is_bounds_of(moved) and around.bottom == bottom.units }
}

// Whether all the lettering on the job's sheets is on the wall, and the lowest is at any `bottom`.
pub spec fn Job.has_ink_in_place(self) -> Bool {
  any ink: Rect {
    @choice.chosen.has_ink_within(ink)
      and @wall.left <= ink.left <= ink.right <= @wall.right
      and @wall.bottom <= ink.bottom <= ink.top <= @wall.top
      and @choice.chosen.has_ink_at_height(ink.bottom)
      and (@bottom is none or @bottom?.units == ink.bottom)
  }
}

pub fn plan(
  drawing: [Line],
  width: Length?,
  height: Length?,
  area: PlotArea,
  bottom: Length? = none,
) -> Job {
  claim if succeeds {
    result.is_of(drawing, area) and is_wall(result.wall, width, height) and result.bottom == bottom
  }

  claim if succeeds { result.has_ink_in_place() }

  // A drawing with a line in it is never refused for a wall that has both its sides, unless it's
  // set too high.
  claim if (width?.units else 0) > 0
      and (height?.units else 0) > 0
      and (any line in drawing { line.from != line.to }) {
    succeeds or (bottom is not none and fails :too_high(_))
  }

  if drawing.is_empty() { fail Problem.blank }
  wall = wall_for(geometry.bounds(drawing), width?.units, height?.units)
  var lettering = scale.fit(drawing, wall)
  if bottom is some(lowest) { lettering = move_to(lowest, lettering, wall) }
  Job { wall, bottom, choice: tiling.choose(lettering, area) }
}

// The lettering is already rounded to whole units, and the sheets are laid from its own corner, so
// they show the same at any height.
fn move_to(bottom: Length, lettering: [Line], wall: Rect) -> List<Line> {
  require not lettering.is_empty()
  proved require wall.bottom == 0, every line in lettering { wall.has_line(line) }
  claim if succeeds { is_moved_to(bottom, result, lettering, wall) }
  claim every around: Rect {
    if around.is_bounds_of(lettering) {
      fails == (bottom.units + around.top - around.bottom > wall.top)
    }
  }

  ink = geometry.bounds(lettering)
  highest = Length { units: wall.top - ink.height() }
  if bottom.units > highest.units { fail Problem.too_high(highest) }
  rise = bottom.units - ink.bottom
  moved = lettering.map(line => line.raised(rise))

  // This distance and this rectangle are the claim's.
  prove geometry.are_raised(moved, lettering, rise)
  prove Rect { ..ink, bottom: bottom.units, top: ink.top + rise }.is_bounds_of(moved)
  moved
}

// Whether the wall has the sides that were given.
pub spec fn is_wall(wall: Rect, width: Length?, height: Length?) -> Bool {
  wall.left == 0
    and wall.bottom == 0
    and (width is none or width?.units == wall.right)
    and (height is none or height?.units == wall.top)
}

// A side that isn't given follows from the drawing's shape.
fn wall_for(shape: Rect, width: Units?, height: Units?) -> Rect {
  if shape.width() == 0 and shape.height() == 0 { fail Problem.lone_dot }
  if width is none and height is none { fail Problem.no_wall_size }
  if width == 0 or height == 0 { fail Problem.empty_wall }

  right = width else in_proportion(height, shape.width(), shape.height()) else fail Problem.too_wide
  top = height else in_proportion(width, shape.height(), shape.width()) else fail Problem.too_tall
  Rect { left: 0, bottom: 0, right, top }
}

// Rounds up, so that the side that was given is the one that the lettering fills.
fn in_proportion(side: Units?, numerator: Int, denominator: Int) -> Units? {
  length = try side
  Units.of(try length.mul_div(numerator, denominator, :ceiling))
}

// Whether the job has an order that hangs all its sheets, or has no order if no limit was given.
pub spec fn Job.is_joined(self, limit: LinkLimit?) -> Bool {
  most = limit else return @order is none
  @order is some(steps)
    and hanging.is_order_of(steps, @choice.chosen.sheets.map(sheet => sheet.cell), most)
}

pub fn Job.join(edit self, limit: LinkLimit) {
  proved require @choice.chosen.sheets.all_distinct(sheet => sheet.cell)
  claim @is_joined(limit)

  // Neither the orientation nor any nonblank sheet changes.
  claim @wall == old @wall and @choice == old @choice

  @order = hanging.order(@nonblank_cells(), limit)
}

fn Job.nonblank_cells(self) -> List<Cell> { @sheets().map(sheet => sheet.cell) }

pub fn Job.links(self) -> List<Cell> {
  claim every cell: Cell {
    result.has(cell)
      == (@order is some(steps) and any step in steps { step.is_link and step.cell == cell })
  }

  steps = @order else return []
  steps.filter(step => step.is_link).map(step => step.cell)
}

// The nonblank sheets and the links, row by row from the bottom left.
pub fn Job.plotted_cells(self) -> List<Cell> { (@nonblank_cells() + @links()).sorted() }
