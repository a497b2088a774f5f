// A plotter's pen, and the ink that it has left.
import ./geometry { Line, Point }

pub type Pen {
  pub readonly at: Point = Point { x: 0, y: 0 },
  pub readonly is_down: Bool = false,
  pub readonly is_held: Bool = true,  // Many files never select a pen.
  pub readonly ink: List<Line> = [],
}

pub fn Pen.new() -> Pen { Pen {} }

pub fn Pen.is_drawing(self) -> Bool { @is_down and @is_held }

pub fn Pen.lift(edit self) {
  claim not @is_down and @ink == old @ink

  @is_down = false
}

// A pen leaves a dot where it lands.
pub fn Pen.lower(edit self) {
  if @is_held and not @is_down { @ink.push(Line { from: @at, to: @at }) }
  @is_down = true
}

pub fn Pen.set_held(edit self, is_held: Bool) { @is_held = is_held }

pub fn Pen.move_to(edit self, target: Point) {
  claim @at == target
  claim if not old @is_down or not old @is_held { @ink == old @ink }
  claim if old @is_down and old @is_held { @ink.last() == Line { from: old @at, to: target } }

  if @is_drawing() {
    // The line covers the dot that it starts from.
    if @ink.last() == Line { from: @at, to: @at } { _ = @ink.pop() }
    @ink.push(Line { from: @at, to: target })
  }

  @at = target
}
