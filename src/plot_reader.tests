// These tests go through `read`, so they cover instructions.stet, plotter.stet and damage.stet too.
import ./geometry { Point }
import ./instructions { millionths_per_unit }

fn in_millionths(lines: [Line]) -> List<Line> {
  n = millionths_per_unit
  lines.map(line => Line(line.from.x * n, line.from.y * n, line.to.x * n, line.to.y * n))
}

fn refusal(text: Str) -> Text {
  _ = read(text) catch e { return "{e.line}:{e.column} {e.message}" }
  "accepted"
}

const plain_plot = "IN;SP1;PU10,20;PD300,400,50,60.5;PU;PR70,-80;PD90,100;PU;"

const exported = "\u{feff}\u{1b}.(;\u{1b}.I81;;17:IN;IP0,0,9,9;SC;RO0;VS20;LT;PG;SP1;PR;DF;"
  + `WU0;CO"a ""b"";",1;`
  + "PU1,2;PD3,4;PU;SP0;PG;\u{1b}.Z\u{1a}\u{0}"

const dashed_advice = "draws with dashed or dotted lines: export the drawing with solid ones"

data Move { x: i8, y: i8, is_down: Bool, is_relative: Bool }

// The instructions that generated plots are made of.
table Verb     | text: Str {
  lift         | "PU"
  lower        | "PD"
  absolute     | "PA"
  relative     | "PR"
  defaults     | "DF"
  initialize   | "IN"
  take_pen     | "SP3"
  put_pen_away | "SP0"
  dashed       | "LT2"
  solid        | "LT"
}

// --- Moves and pens ---

test "only moves with the pen down are drawn" {
  expect read("IN;PU1,2;PD3,4,5,6;PU7,8,9,9;PD;PA0,1;PU;")
    == in_millionths([Line(1, 2, 3, 4), Line(3, 4, 5, 6), Line(9, 9, 0, 1)])
  expect read("PA1,1,2,2;PR3,3;").is_empty()
  expect read("").is_empty()
}

test "relative moves last until PA or IN" {
  expect read("PR5,5;PD1,0;PU0,-2;PD-1,0;PA9,9;")
    == in_millionths([Line(5, 5, 6, 5), Line(6, 3, 5, 3), Line(5, 3, 9, 9)])
  expect read("PR;PD5,5;IN;PD1,1,2,2;")
    == in_millionths([Line(0, 0, 5, 5), Line(0, 0, 1, 1), Line(1, 1, 2, 2)])
}

test "a pen that's lowered and lifted leaves a dot" {
  expect read("PU3,4;PD;PU5,5;") == in_millionths([Line(3, 4, 3, 4)])
}

test "a pen that's been put away draws nothing" {
  expect read("{each("SP0", "SP")};PD1,1;SP2;PD2,2;") == in_millionths([Line(1, 1, 2, 2)])
}

test "any mix of absolute and relative moves draws just those with the pen down" (
  moves: List<Move>,
) {
  var text = "", at = Point(0, 0), expected = List<Line>()
  for move in moves {
    text.add(if move.is_down { "PD;" } else { "PU;" })
    to = Point(move.x, move.y)
    text.add(if move.is_relative { "PR{to.x - at.x},{to.y - at.y};" } else { "PA{to.x},{to.y};" })
    if move.is_down and to != at { expected.push(Line { from: at, to }) }
    at = to
  }

  expect read(text).filter(line => not line.is_dot()) == in_millionths(expected)
}

// --- Spelling and numbers ---

test "the ways to spell one line" {
  text = each("pu1,2pd3,-4", "PU 1 2 ;\r\nPD 3 , -4\r\n", "PU+1+2;;PD3-4,;", "PU1.,2.0PDPA3,\n-4")
  expect read("{text}SP0") == in_millionths([Line(1, 2, 3, -4)])
}

test "fractions are kept" {
  expect read("PD.5,-1.23456789;") == [Line(0, 0, 500_000, -1_234_567)]
}

test "a mistake is reported with its place" {
  expect refusal("IN;\n PD1,2,3;") == "2:2 PD has an x with no y"
  expect refusal("PU0,0;CI50;").starts_with("1:7 CI isn't supported")
  expect refusal("PD1,2,,3,4") == "1:7 expected a two-letter instruction"
  expect refusal("PD1,2;P") == "1:7 expected a two-letter instruction"
  expect refusal("PD-,2") == "1:3 expected a number"
  expect refusal("PD1.2.3") == "1:3 expected a number"
  expect refusal("SP-1") == "1:1 SP takes one pen number"
}

test "the pen stays within a plotter's range" {
  expect refusal("PD1073741824,-1073741824;") == "accepted"
  expect refusal("PD1073741825,0") == "1:3 this number is beyond a plotter's range"
  expect refusal("PD0,99999999999999999999") == "1:5 this number is beyond a plotter's range"
  expect refusal("PR1073741824,0,1,0") == "1:1 PR moves the pen beyond a plotter's range"
}

test "basic set-up keeps its numbers within that range, though it's passed over" {
  name = each("VS", "FS", "AS", "PT", "PW", "PS", "IP")
  expect refusal("{name}1073741825") == "1:3 this number is beyond a plotter's range"
}

test "extended set-up may have numbers beyond that range" {
  name = each("WU", "NP", "LA", "PC", "QL", "MT", "TR", "EC", "oe")
  expect read("PD1,2;{name}-.5,1073741825,99999999999999999999") == read("PD1,2;")
}

// --- Set-up that's passed over, and instructions that are refused ---

// What HP-GL's instructions do, as far as is known here. Any other may change where the ink goes.
const followed = ["PU", "PD", "PA", "PR", "IN", "DF", "SP", "PG", "BP"]

const never_moving_ink = [
  "VS", "FS", "AS", "PT", "PW", "PS", "IP", "WU", "NP", "LA", "PC", "QL", "MT", "TR", "EC", "OE",
  "CO",
]

const off_without_numbers = ["LT", "SC", "IW", "RO"]

const every_state = "IN PU1,2 PD PR3,4 LT2 PD SP0 PD1,1 SP1 DF PA5,6 PR PU1,0 PD PU PG PA1,1 SP"

test "what a drawing program puts around its lines is passed over" {
  expect read(exported) == in_millionths([Line(1, 2, 3, 4)])
}

test "an instruction that would change the drawing is never skipped" {
  text = each("SC0,1,0,1", "IW0,0,5,5", "RO90", "AA0,0,90", "LBCHOP BAR\u{3}", "PE<=?")
  expect refusal(text).starts_with("1:1 {text.first_bytes(2)} isn't supported")
}

test "of all two-letter instructions, just those that leave the ink alone are passed over" {
  numbers = each("", "2", "90", "2,10", "0,9,0,9")
  for first in "ABCDEFGHIJKLMNOPQRSTUVWXYZ".chars {
    for second in "ABCDEFGHIJKLMNOPQRSTUVWXYZ".chars {
      name = "{first}{second}"
      plot = "PD1,2;{name}{numbers};PD3,4;"
      if never_moving_ink.has(name) or (off_without_numbers.has(name) and numbers.is_empty()) {
        expect read(plot) == read("PD1,2,3,4;")
      } else if name == "LT" {
        expect refusal(plot) == "1:{10 + numbers.size} PD {dashed_advice}"
      } else if not followed.has(name) {
        expect refusal(plot).first_bytes(6) == "1:7 {name}"
      }
    }
  }
}

test "a comment, or set-up that's passed over, changes nothing between any two instructions" (
  remark: Text,
  number: i32,
) {
  plain = read(every_state)
  var extras = never_moving_ink.map(name => "{name}{number / 2},1")
  extras.push("CO\"{remark.replace(`"`, `""`).replace("\u{0}", "").replace("\u{1a}", "")}\"")
  for at, byte in every_state.bytes {
    if byte != ' ' { continue }
    for extra in extras {
      expect read("{every_state[..at]}{extra}{every_state[at + 1..]}") == plain
    }
  }
}

// --- Sequences for the serial line ---

test "a serial sequence doesn't swallow the digits after it" {
  expect refusal("PD100,1\u{1b}.B00;") == "1:11 expected a colon after the serial line's settings"
}

test "wherever a serial sequence falls, the drawing is the same or is refused" {
  sequence = each("\u{1b}.B", "\u{1b}.(", "\u{1b}.M:", "\u{1b}.I81;;17:")
  for at in 0..=plain_plot.size {
    plot = "{plain_plot[..at]}{sequence}{plain_plot[at..]}"
    is_between_instructions = at == 0 or plain_plot[at - 1] == ';'
    if is_between_instructions or refusal(plot) == "accepted" {
      expect read(plot) == read(plain_plot)
    }
  }
}

// --- Texts and their quotes ---

const stray_quote =
  "this comes straight after a closing quote: a quote inside a text has to be written twice"

test "nothing in a text is an instruction" {
  parameters = each(
    `"PD9,9;"`,
    " \"PU;\r\nCI9\u{1b}.B5\"",
    `1,"Chop ""PD9,9;"" bar",5,1`,
    `"","""" "Ɔdɔ" 99999999999999999999`,
  )
  expect read("PD1,2;CO{parameters}{each("", ";")}PA3,4;") == read("PD1,2,3,4;")
  expect read("PD1,2;co{parameters}") == read("PD1,2;")
  expect read("BP{parameters}PD1,2;bp{parameters}") == read("PD1,2;")
}

test "no other instruction may have a text" {
  for first in "ABCDEFGHIJKLMNOPQRSTUVWXYZ".chars {
    for second in "ABCDEFGHIJKLMNOPQRSTUVWXYZ".chars {
      name = "{first}{second}"
      expect (refusal("{name}\"a\";PD1,2;") == "accepted") == (name is "CO" | "BP")
    }
  }
}

test "two sizes with bare inch marks never hide the instructions between them" (
  between: List<Verb>,
  first: i8,
  second: i8,
) {
  name = each("CO", "BP1,")
  start = "{name}\"{first}\"\";{between.map(verb => verb.text).join(";")}\n{name}\""
  expect refusal("{start}{second}\"\";PD1,2;") == "2:{name.size + 2} {stray_quote}"
}

test "straight after any text, just a digit, a sign or a point is taken for a stray quote" {
  text = each("", "a", `12""`, `""5`, "7;PD", `a" "b`)
  start = "{each("CO", "bp", "BP1", `BP1,"a",2,`)}\"{text}\""
  for code in 0..128 {
    next = Char(u8(code))
    expect (refusal("{start}{next}5\";PD1,2;") == "1:{start.size + 1} {stray_quote}")
      == (next is '0'..='9' | '+' | '-' | '.')
  }

  for separator in [" ", ",", "\t", "\r\n"] {
    expect read("{start}{separator}5;PD1,2;") == read("PD1,2;")
  }
}

// --- Pages ---

test "two pages aren't drawn over each other" {
  expect refusal("PD1,1;PG;PA0,0;PD2,2").starts_with("1:16 PD draws on a second page")
  expect refusal("PD1,1;PG;IN;PD2,2").starts_with("1:13 PD draws on a second page")
  expect refusal("BP;PU0,0;PD100,100;BP;PD50,0;").starts_with("1:23 PD draws on a second page")
  expect refusal("PD1,1;PG;SP0;PD;SP1;PA2,2").starts_with("1:21 PA draws on a second page")
}

test "wherever BP comes, it does what PG and then IN do" (before: List<Verb>, after: List<Verb>) {
  start = "PU7,8;" + before.map(verb => verb.text).join(";")
  rest = after.map(verb => verb.text).join(";") + "PD1,2,3,4;"
  expect refusal("{start}BP5,1;{rest}") == refusal("{start}PG;IN;{rest}")
  if refusal("{start}PG;IN;{rest}") == "accepted" {
    expect read("{start}BP5,1;{rest}") == read("{start}PG;IN;{rest}")
  }
}

// --- Dashed lines ---

test "the gaps in a dashed or dotted line aren't inked over" {
  // LT0 has a plotter draw only a dot at each point.
  expect refusal("{each("LT0", "LT2,10", "LT-3", "LT2;PG")};\nPD100,0,100,100;")
    == "2:1 PD {dashed_advice}"
  expect refusal("IN;PU0,0;PD100,0;LT2;PR0,100;") == "1:22 PR {dashed_advice}"
}

test "a dashed line type that nothing is drawn with does no harm" {
  expect read("LT2;{each("LT", "IN", "DF", "BP")};PD10,10;") == in_millionths([Line(0, 0, 10, 10)])
}

// --- Moves, pens and dashes together, against a slow model ---

// With so few places, the pen often comes back to one.
type Near = Int where -1 <= it <= 1

// The points are left out unless the verb is a move.
data Command { verb: Verb, points: List<(Near, Near)> }

fn compare_with_plain_plotter(commands: [Command]) {
  var text = "", expected = List<Line>()
  var at = Point(0, 0), is_down = false, has_pen = true, is_relative = false, is_dashed = false
  for Command { verb, points } in commands {
    var instruction = "{verb.text}"
    earlier_lines = expected.size
    if verb == :lower and has_pen and not is_down { expected.push(Line { from: at, to: at }) }
    match verb {
      :lift | :lower => is_down = verb == :lower
      :absolute | :relative | :defaults => is_relative = verb == :relative
      :take_pen | :put_pen_away => has_pen = verb == :take_pen
      :initialize => (at, is_down, has_pen, is_relative) = (Point(0, 0), false, true, false)
      :dashed | :solid => is_dashed = verb == :dashed
    }

    if verb is :defaults | :initialize { is_dashed = false }
    if verb is :lift | :lower | :absolute | :relative {
      for (x, y) in points {
        instruction.add("{x},{y} ")
        to = if is_relative { Point(at.x + x, at.y + y) } else { Point(x, y) }
        if is_down and has_pen { expected.push(Line { from: at, to }) }
        at = to
      }
    }

    if is_dashed and expected.size > earlier_lines {
      expect refusal("{text}{instruction};") == "1:{text.size + 1} {verb.text} {dashed_advice}"

      // Take that advice, so that the rest of the commands are tried too.
      text.add("LT")
      is_dashed = false
    }

    text.add(instruction)
  }

  expect refusal("{text};") == "accepted"
  expect visible(read("{text};")) == visible(in_millionths(expected))
}

// Leaves out each dot that the next line starts on.
fn visible(lines: [Line]) -> List<Line> {
  var kept = List<Line>()
  for index, line in lines {
    if line.from != line.to or lines.get(index + 1)?.from != line.to { kept.push(line) }
  }

  kept
}

test "any mix of instructions draws what a plain plotter does, dots included" (
  commands: List<Command>,
) {
  compare_with_plain_plotter(commands)
}

test "in any four instructions, just those that leave dashed ink are refused" {
  var choices = Verb.all.map(verb => Command { verb, points: [] })
  choices.push(Command { verb: :relative, points: [(0, 0)] })
  choices.push(Command { verb: :absolute, points: [(1, 1)] })
  pairs = choices.flat_map(first => choices.map(second => (first, second)))
  for (first, second) in pairs {
    for (third, fourth) in pairs { compare_with_plain_plotter([first, second, third, fourth]) }
  }
}

// --- Padding and damage ---

fn drawing_of(plot: Str) -> List<Line>? {
  read(plot) catch _ { return none }
}

test "padding at a file's end changes nothing" {
  padding = each("\u{0}\u{0}", "\u{1a}\u{0}", "\r\n\u{0}\u{1a}\r\n")
  expect read(plain_plot + padding) == read(plain_plot)
}

test "two strokes aren't joined up when the PU between them has been zeroed" {
  expect refusal("PD9,0;{"\u{0}".repeat("PU0,9;".size)}PD9,9;")
    == "1:7 the file is damaged: it has zero bytes before its end"
}

test "a zero byte in a text is damage" {
  expect refusal("PD1,2;{each("CO", "BP")}\"a\u{0}{each("\"", "b\";PD3,4;", "b")}")
    == "1:11 the file is damaged: it has zero bytes before its end"
}

test "any blanked stretch before a file's last instruction is damage, from its first byte" {
  plot = each("", "\u{1b}.I81;;17:BP1,\"a\nb\";\r\nCO\"12\"\"\";\n") + plain_plot
  (first, kind) = each(("\u{0}", "zero"), ("\u{1a}", "Ctrl-Z"))
  later = each("\u{0}", "\u{1a}")
  for end in 1..=plot.size - "PU;".size {
    for start in 0..end {
      lines = plot[..start].split('\n').list()
      place = "{lines.size}:{lines[lines.size - 1].size + 1}"
      expect refusal("{plot[..start]}{first}{later.repeat(end - start - 1)}{plot[end..]}")
        == "{place} the file is damaged: it has {kind} bytes before its end"
    }
  }
}

test "no control character in place of a PU is passed over, but a tab or a line end" {
  byte = Char(u8(each(0..32)))
  expect (refusal("PD9,0;{byte}{byte}{byte}PA0,9;PD9,9;") == "accepted")
    == (byte is '\t' | '\r' | '\n')
}

test "Ctrl-Z bytes give the same drawing as zero bytes in their place, or both are refused" {
  pieces = ["\u{1a}", "\u{0}", ";", "\n", "PU", "PD3,4", "5", "CO\"", "\"", "\u{1b}."]
  pairs = pieces.flat_map(first => pieces.map(second => "{first}{second}"))
  for start in pairs {
    for end in pairs {
      plot = "PD1,2{start}{end}"
      expect drawing_of(plot) == drawing_of(plot.replace("\u{1a}", "\u{0}"))
    }
  }
}

test "a damaged file is read or refused, with no panic" (position: u8, new_byte: u8?) {
  var bytes = copy exported.bytes
  index = Int(position) % bytes.size
  if new_byte is some(byte) { bytes[index] = byte } else { bytes.truncate(index) }
  _ = refusal(bytes.utf8_lossy())
}

// --- Files that are cut off ---

test "a last move is whole just if a semicolon or a line end comes after it" {
  name = each("PU", "PD", "PA", "pr")
  plot = "PD1,2;\n{name}{each("", "3,4", "3,4,", "\n3,\r\n4.")}"
  for ending in [";", "\r", "\n", " \t;", ";\u{1a}", "\n\u{0}", ";\u{1b}.M:", "\u{1b}.M:\n"] {
    expect read(plot + ending) == read("{plot};SP0;")
  }

  advice = "if it's whole, add a semicolon to end this {name.upper_ascii()}"
  for rest in [
    "",
    " ",
    "\t",
    "\u{1a}",
    "\u{1a};",
    "\u{0}",
    "\u{0};\n",
    "\u{1b}.B",
    "\u{1b}.I81;;17:",
  ] {
    expect refusal(plot + rest) == "2:1 the file looks cut off: {advice}"
  }
}

test "any other last instruction needs no ending" {
  expect read("PD1,2{each("IN", "DF", "SP0", "PG", "LT", "VS20", "IP0,0,9,9")}") == read("PD1,2;")
}

test "a text that's never closed is cut off" {
  text = each(`"`, "\"the border;PU0,100;PD100,0;\n", `"a""`, `"a",1,"b`, "\"a\u{0}\u{0}")
  name = each("CO", "BP")
  expect refusal("PD1,2;{name}{text}")
    == "1:7 the file looks cut off: {name}'s text is never closed"
}

test "wherever a file is cut, it's refused or has only the first lines of the whole drawing" (
  first: Move,
  second: Move,
) {
  for (comma, ending) in [(",", ";"), (" ", "\r\n"), (",\n", "")] {
    var whole = "IN"
    for move in [first, second] {
      whole.add(if move.is_relative { "PR" } else { "PA" })
      whole.add("{move.y}{comma}{move.x}.25{ending}")
      whole.add(if move.is_down { "PD" } else { "PU" })
      whole.add("10{comma}200{comma}{move.x}{comma}{move.y}{ending}")
    }

    strokes = read("{whole};").filter(line => not line.is_dot())
    for size in 0..=whole.size {
      for padding in ["", " \t", "\u{1a}", "\u{1a}\n", "\u{0}\r\n"] {
        lines = read("{whole[..size]}{padding}") catch _ { continue }
        kept = lines.filter(line => not line.is_dot())
        expect kept == strokes.first_items(kept.size)
      }
    }
  }
}
