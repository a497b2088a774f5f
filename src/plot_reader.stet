// Reads a plot file in HP-GL, and returns the lines that a plotter would draw for it.
import scan
import ./damage
import ./geometry { Line }
import ./instructions { Instruction, read_instruction }
import ./plotter { Plotter }

// Returns the lines in the order they're drawn, with their coordinates in millionths of a unit.
pub fn read(text: Str) -> List<Line> {
  plot = damage.without_padding(text.trim_prefix("\u{feff}"))
  var scanner = scan.new(plot)
  var plotter = Plotter()
  var latest: Instruction? = none
  while read_instruction(edit scanner) is some(instruction) {
    plotter.follow(instruction) catch refusal {
      fail scanner.error_at(instruction.offset, "{instruction.name} {refusal.message}")
    }

    latest = instruction
  }

  if latest is some(last) { damage.refuse_if_cut_off(plot, last) }
  plotter.pen.ink
}
