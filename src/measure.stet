// Lengths and paper sizes as people write them.

pub const units_per_mm = 40

// The range of a coordinate in HP-GL/2, which is nearly 27 km.
pub const max_units = 1 << 30

pub type Units = Int where 0 <= it <= max_units

type Amount = Decimal(6)

pub data Length { units: Units }

pub fn mm(count: Int) -> Length { Length { units: count * units_per_mm } }

pub Length is Shown, FromText {
  misfit = "must be a length in mm, cm, m, in or ft, such as 2.5m, and at most 26843m"

  fn text(self) -> Text { "{in_mm(@units)}mm" }

  // Rounds to the nearest plotter unit.
  fn read(text: Str) -> Length? {
    number = text.trim_suffix(unit_of(text))
    amount = try Amount.read(number)
    units = try amount.units.mul_div(try units_in(unit_of(text)), Amount(1).units, :half_up)
    Length { units: try Units.of(units) }
  }
}

table units_in(unit: Str) -> Int? {
  "mm" => units_per_mm
  "cm" => 400
  "m"  => 40_000
  "in" => 1016
  "ft" => 12_192
  else => none
}

const number_characters = ascii_set("0123456789.")

fn unit_of(length: Str) -> Str { length[length.skip(0, number_characters)..] }

// A number of plotter units as exact millimetres.
pub fn in_mm(units: Int) -> Text {
  Amount(units).div(units_per_mm, :down).text().without_trailing_zeros()
}

// The width lies along the plotter's x axis.
pub data Paper { width: Length, height: Length }

pub const a4 = Paper { width: mm(297), height: mm(210) }

table spelled_out(paper: Str) -> Str? {
  "a4"      => "297x210mm"
  "a3"      => "420x297mm"
  "a2"      => "594x420mm"
  "a1"      => "841x594mm"
  "letter"  => "11x8.5in"
  "tabloid" => "17x11in"
  else      => none
}

pub Paper is Shown, FromText {
  misfit = "must be a4, a3, a2, a1, letter, tabloid or a size such as 900x600mm"

  fn text(self) -> Text { "{in_mm(@width.units)}x{@height}" }

  fn read(text: Str) -> Paper? {
    name = text.lower_ascii()
    (width, some(height)) = (spelled_out(name) else name).cut('x') else return none
    shared_unit = if unit_of(width).is_empty() { unit_of(height) } else { "" }
    Paper { width: try Length.read("{width}{shared_unit}"), height: try Length.read(height) }
  }
}
