// Judges whether a plot file is whole, or has been damaged or cut off.
import scan
import ./instructions { Instruction }

const endings = ascii_set(";\r\n")

// Old programs pad a file with NUL or Ctrl-Z.
const padding_start = ascii_set("\u{0}\u{1a}")
const padding_bytes = ascii_set("\u{0}\u{1a}; \t\r\n")

pub fn without_padding(file: Str) -> Str {
  claim fails == is_damaged(file)
  claim if succeeds { result.bytes == before_padding(file) }

  start = file.find_in(padding_start) else return file

  // With more of the plot after them, these bytes may stand where a PU was.
  if file.skip(start, padding_bytes) < file.size {
    kind = if file[start] == 0 { "zero" } else { "Ctrl-Z" }
    fail scan.new(file).error_at(start, "the file is damaged: it has {kind} bytes before its end")
  }

  file[..start]
}

spec fn is_zero_or_ctrl_z(byte: u8) -> Bool { byte is 0 | 26 }

// Whether more of the plot comes after a zero byte or a Ctrl-Z.
spec fn is_damaged(file: [u8]) -> Bool {
  any at, byte in file {
    is_zero_or_ctrl_z(byte) and any later in at..file.size {
      not is_zero_or_ctrl_z(file[later]) and file[later] is not ';' | ' ' | '\t' | '\r' | '\n'
    }
  }
}

spec fn before_padding(file: [u8]) -> [u8] {
  file[..file.find_where(byte => is_zero_or_ctrl_z(byte)) else file.size]
}

pub proof fn ctrl_z_is_read_as_zero(file: [u8], zeroed: [u8]) {
  require zeroed.size == file.size
  require every at, byte in file {
    zeroed[at] == if byte == 26 { 0 } else { byte }
  }

  claim is_damaged(file) == is_damaged(zeroed)
  claim before_padding(file) == before_padding(zeroed)
}

// A last move with nothing to end it may have lost some digits of its last number.
pub fn refuse_if_cut_off(plot: Str, last: Instruction) {
  if last.is_move() and not has_ending(plot[last.end..]) {
    advice = "if it's whole, add a semicolon to end this {last.name}"
    fail scan.new(plot).error_at(last.offset, "the file looks cut off: {advice}")
  }
}

// Whether there's a semicolon or a line end in what follows the last instruction. The semicolons
// in a serial sequence's settings, which run up to its colon, don't count.
fn has_ending(tail: Str) -> Bool {
  tail.split('\u{1b}').any(piece => {
    (_, after_settings) = piece.cut_last(':')
    (after_settings else piece).find_in(endings) is not none
  })
}
