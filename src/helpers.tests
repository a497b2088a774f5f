import ./geometry { Line }
import ./instructions
import ./plot_reader

// Small coordinates make generated lines often meet each other, and the edges of things.
pub type Small = Int where 0 <= it <= 40
pub data SmallLine { from_x: Small, from_y: Small, to_x: Small, to_y: Small }

pub fn SmallLine.line(self, times: Int = 1) -> Line {
  Line(@from_x * times, @from_y * times, @to_x * times, @to_y * times)
}

pub fn lines_of(small: [SmallLine], times: Int = 1) -> List<Line> {
  small.map(each => each.line(times))
}

// Reads a plot whose coordinates are whole, and returns its lines in plotter units.
pub fn read_units(plot: Str) -> List<Line> {
  n = instructions.millionths_per_unit
  lines = plot_reader.read(plot)
  lines.map(line => Line(line.from.x / n, line.from.y / n, line.to.x / n, line.to.y / n))
}

// Whether `lines` are the model at some other size and place, and neither turned nor flipped.
pub fn looks_like(lines: [Line], model: [Line]) -> Bool {
  if lines.size != model.size { return false }

  (here, there) = (geometry.bounds(lines), geometry.bounds(model))
  factor = F64(here.width() + here.height()) / F64(there.width() + there.height())
  for index, line in lines {
    for (point, original) in [(line.from, model[index].from), (line.to, model[index].to)] {
      across = F64(point.x - here.left) - F64(original.x - there.left) * factor
      up = F64(point.y - here.bottom) - F64(original.y - there.bottom) * factor

      // Rounding can put an offset out by a unit, and the size that gives the factor by another.
      if across.abs() > 2.0 or up.abs() > 2.0 { return false }
    }
  }

  true
}
