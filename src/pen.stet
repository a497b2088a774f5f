// A plotter's pen, and the ink that it has left.
import ./geometry { Line, Point }

pub type Pen {
  pub readonly at: Point = Point { x: 0, y: 0 },
  pub readonly is_down: Bool = false,
  pub readonly is_held: Bool = true,  // Many files never select a pen.
  pub readonly ink: List<Line> = [],
}

pub fn Pen.new() -> Pen {
  claim result.at == Point(0, 0) and not result.is_down and result.is_held and result.ink.is_empty()

  Pen {}
}

pub fn Pen.is_drawing(self) -> Bool { @is_down and @is_held }

pub fn Pen.lift(edit self) {
  claim not @is_down and @ink == old @ink
  claim @at == old @at and @is_held == old @is_held

  @is_down = false
}

// A pen leaves a dot where it lands.
pub fn Pen.lower(edit self) {
  claim @is_down and @at == old @at and @is_held == old @is_held
  claim @ink == (old self).ink_once_lowered()

  if @is_held and not @is_down { @ink.push(Line { from: @at, to: @at }) }
  @is_down = true
}

pub spec fn Pen.ink_once_lowered(self) -> [Line] {
  if @is_held and not @is_down { @ink + [Line { from: @at, to: @at }] } else { @ink }
}

pub fn Pen.set_held(edit self, is_held: Bool) {
  claim @is_held == is_held and @ink == old @ink
  claim @at == old @at and @is_down == old @is_down

  @is_held = is_held
}

pub fn Pen.move_to(edit self, target: Point) {
  claim @at == target and @is_down == old @is_down and @is_held == old @is_held
  claim if not old @is_down or not old @is_held { @ink == old @ink }
  claim if old @is_down and old @is_held {
    @ink == with_line(old @ink, Line { from: old @at, to: target })
  }

  if @is_drawing() {
    // The line covers the dot that it starts from.
    if @ink.last() == Line { from: @at, to: @at } { _ = @ink.pop() }
    @ink.push(Line { from: @at, to: target })
  }

  @at = target
}

// The ink after one more line is drawn.
pub spec fn with_line(ink: [Line], line: Line) -> [Line] {
  // That line is all that's added, and nothing is lost but a dot that it covers.
  claim result.last() == line
  claim every kept in result { kept == line or ink.has(kept) }
  claim every earlier in ink {
    result.has(earlier) or (earlier.from == line.from and earlier.to == line.from)
  }

  is_over_dot = ink.last() == Line { from: line.from, to: line.from }
  (if is_over_dot { ink[..ink.size - 1] } else { ink }) + [line]
}
