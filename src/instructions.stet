// Turns the text of a plot in HP-GL into instructions.
import scan { Scanner }
import ./measure { max_units }

// A drawing is read in millionths of a plotter unit, since enlarging it makes fractions matter.
pub const millionths_per_unit = 1_000_000
pub const max_millionths = max_units * millionths_per_unit

const quote = "\""
const digits = ascii_set_where(c => c is '0'..='9')
const number_start = ascii_set("+-.0123456789")
const blanks = ascii_set(" \t\r\n")
const serial_settings = ascii_set("0123456789;")
const between_instructions = ascii_set("; \t\r\n")

pub data Instruction {
  name: Text,
  numbers: List<Int> = [],  // These are in millionths.
  offset: Size,             // Where it starts in the file.
  end: Size,                // Where its name or its last parameter ends.
}

// The plotter does nothing for a kind that's passed over. A number that's beyond a plotter's range
// is refused if its kind limits numbers, and is otherwise dropped.
table Kind        | is_passed_over: Bool | limits_numbers: Bool | takes_texts: Bool {
  move            | false                | true                 | false
  basic_set_up    | true                 | true                 | false
  extended_set_up | true                 | false                | false
  comment         | true                 | false                | true
  begin_plot      | false                | false                | true
  other           | false                | true                 | false
}

table kind_of(name: Str) -> Kind {
  "PU" or "PD" or "PA" or "PR" => :move
  // The pen's speed, force, acceleration and width, the paper's size, and the scaling points.
  "VS" or "FS" or "AS" or "PT" or "PW" or "PS" or "IP" => :basic_set_up
  // A line's width, ends, color, quality or transparency, the kind of paper, its cutter, and a
  // report of errors.
  "WU" or "NP" or "LA" or "PC" or "QL" or "MT" or "TR" or "EC" or "OE" => :extended_set_up
  "CO"                         => :comment
  "BP"                         => :begin_plot
  else                         => :other
}

pub fn Instruction.is_move(self) -> Bool { kind_of(@name) is :move }

// Whether it can't change where a line goes, whatever its parameters are.
pub fn Instruction.is_passed_over(self) -> Bool { kind_of(@name).is_passed_over }

// An instruction ends at a semicolon, or where the next one begins. Returns none after the last.
pub fn read_instruction(edit scanner: Scanner) -> Instruction? {
  skip_to_instruction(edit scanner)
  if scanner.is_at_end() { return none }

  offset = scanner.offset()
  for _ in 0..2 {
    if scanner.next() is not some('A'..='Z' | 'a'..='z') {
      fail scanner.error_at(offset, "expected a two-letter instruction")
    }
  }

  name = scanner.text_since(offset).upper_ascii()
  var instruction = Instruction { name, offset, end: scanner.offset() }
  instruction.read_parameters(edit scanner)
  instruction
}

// Also skips sequences such as `ESC.I81;;17:`, which set up the serial line and draw nothing.
fn skip_to_instruction(edit scanner: Scanner) {
  scanner.skip_while(between_instructions)
  while scanner.eat("\u{1b}.") {
    _ = scanner.next()

    // Digits with no colon after them are the rest of an instruction that the sequence interrupted.
    offset = scanner.offset()
    has_digits = scanner.eat_while(serial_settings).find_in(digits) is not none
    if not scanner.eat(":") and has_digits {
      fail scanner.error_at(offset, "expected a colon after the serial line's settings")
    }

    scanner.skip_while(between_instructions)
  }
}

fn Instruction.read_parameters(edit self, edit scanner: Scanner) {
  scanner.skip_while(blanks)
  while scanner.peek_byte() is some(byte) {
    if number_start.has(byte) {
      @add_number(edit scanner)
    } else if byte == '"' and kind_of(@name).takes_texts {
      @skip_text(edit scanner)
    } else {
      return
    }

    @end = scanner.offset()
    scanner.skip_while(blanks)
    if scanner.eat(",") { scanner.skip_while(blanks) }
  }
}

// A text isn't kept, so two quotes together can be read as ending one and starting another.
fn Instruction.skip_text(edit self, edit scanner: Scanner) {
  _ = scanner.eat(quote)
  _ = scanner.eat_until_text(quote)
  if not scanner.eat(quote) {
    fail scanner.error_at(@offset, "the file looks cut off: {@name}'s text is never closed")
  }

  // After a bare inch mark, as in "12"", the quote that should open the next text closes this one.
  if scanner.peek_byte() is some(byte) and number_start.has(byte) {
    advice = "a quote inside a text has to be written twice"
    fail scanner.error("this comes straight after a closing quote: {advice}")
  }
}

fn Instruction.add_number(edit self, edit scanner: Scanner) {
  offset = scanner.offset()
  if read_number(edit scanner) is some(millionths) {
    @numbers.push(millionths)
  } else if kind_of(@name).limits_numbers {
    fail scanner.error_at(offset, "this number is beyond a plotter's range")
  }
}

// Returns the number in millionths, or none if it's out of range. Places after the sixth are
// dropped.
fn read_number(edit scanner: Scanner) -> Int? {
  offset = scanner.offset()
  is_negative = not scanner.eat("+") and scanner.eat("-")
  whole = scanner.eat_while(digits)
  fraction = if scanner.eat(".") { scanner.eat_while(digits) } else { "" }
  if whole.size + fraction.size == 0 or scanner.peek_byte() == '.' {
    fail scanner.error_at(offset, "expected a number")
  }

  if "{whole}{fraction.first_bytes(6).pad_end(6, '0')}".to_int() is some(millionths)
      and millionths <= max_millionths {
    return if is_negative { -millionths } else { millionths }
  }

  none
}
