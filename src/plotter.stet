// Follows instructions as a plotter would, and refuses those whose ink a pattern can't show.
import ./geometry { Line, Point }
import ./instructions { Instruction, max_millionths, millionths_per_unit }
import ./pen { Pen, with_line }

pub type Plotter {
  pub readonly pen: Pen,
  is_relative: Bool = false,
  is_dashed: Bool = false,
  is_page_over: Bool = false,
}

pub fn Plotter.new() -> Plotter { Plotter { pen: Pen() } }

// Why an instruction can't be followed, in words that go after its name.
pub table Refusal | message: Str {
  unsupported     | "isn't supported: export the drawing as straight lines (PU, PD, PA and PR)"
  unpaired        | "has an x with no y"
  out_of_range    | "moves the pen beyond a plotter's range"
  bad_pen         | "takes one pen number"
  dashed          | "draws with dashed or dotted lines: export the drawing with solid ones"
  second_page     | "draws on a second page: put each sign in its own file"
}

pub fn Plotter.follow(edit self, instruction: Instruction) {
  // Only PD lowers the pen, and PU always lifts it.
  claim @pen.is_down == match instruction.name {
    "PD" => true
    "PU" | "IN" | "PG" | "BP" => false
    else => old @pen.is_down
  }

  // An instruction that's followed with the pen lifted, or put away, leaves no ink.
  claim if not @pen.is_down or not @pen.is_held { @pen.ink == old @pen.ink }
  claim if instruction.name is not "PD" | "PA" | "PR" { @pen.ink == old @pen.ink }

  // The pen goes through each of a move's points, and draws all the way if it's down.
  claim if succeeds and instruction.name is "PU" | "PD" | "PA" | "PR" {
    ink = if instruction.name == "PD" { (old @pen).ink_once_lowered() } else { old @pen.ink }
    path = Trace { ink, end: old @pen.at }.through(
      instruction.numbers,
      instruction.numbers.size / 2,
      @is_relative,
    )
    @pen.at == path.end and (not @pen.is_down or not @pen.is_held or @pen.ink == path.ink)
  }

  // Nothing else moves the pen, except that IN and BP send it home.
  claim if instruction.name is not "PU" | "PD" | "PA" | "PR" {
    @pen.at == if instruction.name is "IN" | "BP" { Point(0, 0) } else { old @pen.at }
  }

  // Only SP puts the pen away, and only SP, IN or BP takes one.
  claim if succeeds {
    @pen.is_held == match instruction.name {
      "SP" => instruction.numbers is not [] | [0]
      "IN" | "BP" => true
      else => old @pen.is_held
    }
  }

  claim @is_relative == match instruction.name {
    "PR" => true
    "PA" | "IN" | "DF" | "BP" => false
    else => old @is_relative
  }

  // Lines are dashed from an LT with numbers until they're made solid again.
  claim @is_dashed == match instruction.name {
    "LT" => instruction.numbers.size > 0
    "IN" | "DF" | "BP" => false
    else => old @is_dashed
  }

  // Nothing that the drawing has dashed is inked, not even a dot.
  claim if succeeds and old @is_dashed { @pen.ink == old @pen.ink }

  // PG and BP end the page, unless it's still blank.
  claim @is_page_over == match instruction.name {
    "PG" | "BP" => @pen.ink.size > 0
    else => old @is_page_over
  }

  was_lifted = not @pen.is_down
  match instruction.name {
    "PU" => @pen.lift()
    "PD" => @pen.lower()
    "PA" => @is_relative = false
    "PR" => @is_relative = true
    else => return @set_up(instruction)
  }

  leaves_ink = @pen.is_drawing() and (was_lifted or instruction.numbers.size >= 2)
  if @is_dashed and leaves_ink { fail Refusal.dashed }
  if @is_page_over and @pen.is_drawing() { fail Refusal.second_page }
  @move_through(instruction.numbers)
}

fn Plotter.set_up(edit self, instruction: Instruction) {
  match instruction.name {
    "IN" => @initialize()
    "SP" => match instruction.numbers {
      [] | [0] => @pen.set_held(false)
      [number] if number >= millionths_per_unit => @pen.set_held(true)
      else => fail Refusal.bad_pen
    }
    "DF" => @restore_defaults()
    "PG" => @end_page()
    "BP" => {
      @end_page()
      @initialize()
    }
    // A plotter lifts its pen between the dashes of any line type but the plain one.
    "LT" => @is_dashed = not instruction.numbers.is_empty()
    // Scaling, a window and rotation move lines, so they're accepted only if they're switched off.
    "SC" | "IW" if instruction.numbers.is_empty() => {}
    "RO" if instruction.numbers is [] | [0] => {}
    else => if not instruction.is_passed_over() { fail Refusal.unsupported }
  }
}

fn Plotter.end_page(edit self) {
  @pen.lift()
  @is_page_over = not @pen.ink.is_empty()
}

fn Plotter.initialize(edit self) {
  @pen.lift()
  @pen.move_to(Point(0, 0))
  @pen.set_held(true)
  @restore_defaults()
}

fn Plotter.restore_defaults(edit self) {
  @is_relative = false
  @is_dashed = false
}

spec data Trace { ink: List<Line>, end: Point }

// What a pen that's down leaves, as it goes through the first `count` x,y pairs in `numbers`.
spec fn Trace.through(self, numbers: [Int], count: Int, is_relative: Bool) -> Trace {
  require 2 * count <= numbers.size

  if count <= 0 { return self }
  before = @through(numbers, count - 1, is_relative)
  x = numbers[2 * count - 2] + if is_relative { before.end.x } else { 0 }
  y = numbers[2 * count - 1] + if is_relative { before.end.y } else { 0 }

  // Such a move is refused, and its target might not fit in a Point.
  if max(x.abs(), y.abs()) > max_millionths { return before }

  end = Point { x, y }
  Trace { ink: with_line(before.ink, Line { from: before.end, to: end }), end }
}

fn Plotter.move_through(edit self, coordinates: [Int]) {
  spec start = Trace { ink: old @pen.ink, end: old @pen.at }
  claim if succeeds {
    path = start.through(coordinates, coordinates.size / 2, @is_relative)
    @pen.at == path.end and (not @pen.is_down or not @pen.is_held or @pen.ink == path.ink)
  }

  for index, pair in coordinates.chunks(2) {
    invariant @pen.at == start.through(coordinates, index, @is_relative).end
    invariant if @pen.is_down and @pen.is_held {
      @pen.ink == start.through(coordinates, index, @is_relative).ink
    }

    [x, y] = pair else fail Refusal.unpaired
    prove 2 * index + 2 <= coordinates.size
      and x == coordinates[2 * index]
      and y == coordinates[2 * index + 1]
    target = if @is_relative { Point(@pen.at.x + x, @pen.at.y + y) } else { Point(x, y) }
    if max(target.x.abs(), target.y.abs()) > max_millionths { fail Refusal.out_of_range }
    @pen.move_to(target)
  }
}
