// Reads a plot file in HP-GL, and returns the lines that a plotter would draw for it.
import scan
import ./geometry { Line }
import ./instructions { Instruction, read_instruction }
import ./plotter { Plotter }

const endings = ascii_set(";\r\n")

// Old programs pad a file with NUL or Ctrl-Z.
const padding_start = ascii_set("\u{0}\u{1a}")
const padding_bytes = ascii_set("\u{0}\u{1a}; \t\r\n")

// Returns the lines in the order they're drawn, with their coordinates in steps.
pub fn read(text: Str) -> List<Line> {
  plot = without_padding(text.trim_prefix("\u{feff}"))
  var scanner = scan.new(plot)
  var plotter = Plotter()
  var latest: Instruction? = none
  while read_instruction(edit scanner) is some(instruction) {
    plotter.follow(instruction) catch refusal {
      fail scanner.error_at(instruction.offset, "{instruction.name} {refusal.message}")
    }

    latest = instruction
  }

  if latest is some(last) and last.is_move() and not has_ending(plot[last.end..]) {
    advice = "if it's whole, add a semicolon to end this {last.name}"
    fail scanner.error_at(last.offset, "the file looks cut off: {advice}")
  }

  plotter.pen.ink
}

fn without_padding(file: Str) -> Str {
  claim fails == is_damaged(file)
  claim if succeeds { result.bytes == before_padding(file) }

  start = file.find_in(padding_start) else return file

  // With more of the plot after them, these bytes may stand where a PU was.
  if file.skip(start, padding_bytes) < file.size {
    kind = if file[start] == 0 { "zero" } else { "Ctrl-Z" }
    fail scan.new(file).error_at(start, "the file is damaged: it has {kind} bytes before its end")
  }

  file[..start]
}

spec fn is_zero_or_ctrl_z(byte: u8) -> Bool { byte is 0 | 26 }

// Whether more of the plot comes after a zero byte or a Ctrl-Z.
spec fn is_damaged(file: [u8]) -> Bool {
  any at, byte in file {
    is_zero_or_ctrl_z(byte) and any later in at..file.size {
      not is_zero_or_ctrl_z(file[later]) and file[later] is not ';' | ' ' | '\t' | '\r' | '\n'
    }
  }
}

spec fn before_padding(file: [u8]) -> [u8] {
  file[..file.find_where(byte => is_zero_or_ctrl_z(byte)) else file.size]
}

pub proof fn ctrl_z_is_read_as_zero(file: [u8], zeroed: [u8]) {
  require zeroed.size == file.size
  require every at, byte in file {
    zeroed[at] == if byte == 26 { 0 } else { byte }
  }

  claim is_damaged(file) == is_damaged(zeroed)
  claim before_padding(file) == before_padding(zeroed)
}

// Whether there's a semicolon or a line end in what follows the last instruction. The semicolons
// in a serial sequence's settings, which run up to its colon, don't count.
fn has_ending(tail: Str) -> Bool {
  tail.split('\u{1b}').any(piece => {
    (_, after_settings) = piece.cut_last(':')
    (after_settings else piece).find_in(endings) is not none
  })
}
