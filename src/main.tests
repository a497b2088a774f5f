// These tests run the real main on a simulated machine.
import server/scenarios {
  CommandResult, check_all_or_nothing, check_concurrent, main_host, run_command, write_file,
}

const letter_l = "IN;SP1;PU0,300;PD0,0;PR400,0;PU;"
const right_angle = "IN;PU0,0;PD1000,0,1000,400;"
const far_apart_strokes = "IN;PU0,0;PD100,0;PU600,300;PD700,300;"
const arc = "IN;PU0,0;PD100,0;\nAA100,50,180;\n"
const chop_bar: Str = embed "../examples/chop-bar.plt"

const letter_on_a3 = "signs/l.plt --height 60cm --paper A3 --mark-pen 2 -o job"

// Plays the scene on a new machine, which has three plot files.
fn with_tool(scene: fn()) {
  scenarios.run(main, autostart: false, files: [("l.plt", letter_l), ("sign.plt", arc)], () => {
    write_in_folder("signs", "l.plt", "{letter_l}\n")
    scene()
  })
}

// The fake disk would make the folder only once it's used, which would look like a save.
fn write_in_folder(folder: Str, name: Str, contents: Str) {
  main_host().edit_disk(disk => { disk.folders[folder] = true })
  write_file("{folder}/{name}", contents)
}

data Contents { folders: List<Text>, files: Map<Text, List<u8>> }

fn disk_contents() -> Contents {
  main_host()
    .edit_disk(disk => Contents { folders: disk.folders.keys().sorted(), files: disk.files })
}

// What a run printed, and the files that it saved in job/, by name.
data Pattern { printed: Text, files: Map<Text, Text> }

fn Pattern.file(self, name: Str) -> Text { @files.get(name) else panic("the file was saved") }
fn Pattern.names(self) -> Text { @files.keys().sorted().join(" ") }

// Runs a command on a new machine. It has to succeed, with nothing on standard error.
fn pattern_from(command: Str, input: Str = "") -> Pattern {
  var pattern = Pattern { printed: "", files: Map() }
  with_tool(() => {
    result = run_command(command, input)
    expect (result.exit_code, result.stderr) == (0, "")
    pattern.printed = result.stdout
    for path, bytes in disk_contents().files {
      name = path.strip_prefix("job/") else continue
      pattern.files[name] = bytes.utf8() else panic("every file of a pattern is text")
    }
  })

  pattern
}

// What a summary says after each of its headings.
data Summary { wall: Str, lettering: Str, sheets: Str, layout: Str, hanging: Str? = none }

fn Pattern.expect_summary(self, summary: Summary) {
  last_line = if summary.hanging is some(counts) { "Hanging:    {counts}\n" } else { "" }
  expect @printed == """
    Wall:       {summary.wall}
    Lettering:  {summary.lettering}
    Sheets:     {summary.sheets}
    Layout:     {summary.layout}
    {last_line}
    """
}

// For two strokes that are 3000 by 500 units together, at --width 1m.
const summary_of_both_strokes = Summary {
  wall: "1000 x 166.675 mm",
  lettering: "1000 x 166.675 mm",
  sheets: "4 landscape (portrait would take 6)",
  layout: "1 row by 4 columns, with 0 left blank",
}

// Runs a command on a new machine. It has to print no summary, and leave the disk as it was.
fn refusal_of(command: Str, input: Str = "") -> CommandResult {
  var result = CommandResult {}
  with_tool(() => { result = run_without_saving(command, input) })
  result
}

fn run_without_saving(command: Str, input: Str = "") -> CommandResult {
  before = disk_contents()
  result = run_command(command, input)
  expect result.stdout == "" and disk_contents() == before
  result
}

fn refused(exit_code: Int, message: Str) -> CommandResult {
  CommandResult { exit_code, stderr: "signtile: {message}\n" }
}

fn is_about_option(refusal: CommandResult, option: Str) -> Bool {
  refusal.exit_code == 2 and refusal.stderr.lines()[0].contains(option)
}

// --- Sheets, maps and the summary ---

test "a letter is enlarged onto three sheets, and the blank one isn't written" with scenarios {
  pattern = pattern_from("{each("l.plt", "-")} --width 40cm -o job", letter_l)
  pattern.expect_summary(Summary {
    wall: "400 x 300 mm",
    lettering: "400 x 300 mm",
    sheets: "3 landscape (portrait would take 4)",
    layout: "2 rows by 2 columns, with 1 left blank",
  })

  expect pattern.names() == "R1C1.plt R1C2.plt R2C1.plt map.plt map.svg map.txt"
  expect pattern.file("R1C1.plt").contains("SP1;\nPU0,7200;\nPD0,0;\nPD10680,0;\nPU;\n")
  expect pattern.file("R1C2.plt").contains("SP1;\nPU0,0;\nPD6120,0;\nPU;\n")
  expect pattern.file("R2C1.plt").contains("SP1;\nPU0,5600;\nPD0,0;\nPU;\n")
  expect pattern.file("map.plt").starts_with("IN;") and pattern.file("map.svg").starts_with("<svg")
}

test "map.txt says to cut off any margin, and to pin the marks together" with scenarios {
  (option, cutting) = each(
    ("", "Cut the 15 mm margin off each edge that will lie over another sheet.\n"),
    ("--margin 0.5in", "Cut the 12.7 mm margin off each edge that will lie over another sheet.\n"),
    ("--margin 0mm", ""),
  )

  pattern = pattern_from("l.plt --width 40cm -o job {option} {each("", "--join all")}")
  paragraphs = pattern.file("map.txt").split_text("\n\n").map(paragraph => copy paragraph)
  expect paragraphs[1].starts_with("R1C1 is at the bottom left.")
  expect paragraphs[2] == "{cutting}Push a pin through the centers of matching marks."
  expect paragraphs[3].starts_with("Every position is from")
}

test "a point that's given twice doesn't add a sheet, or turn the paper" with scenarios {
  plot = "PU13,5;PD-19,20,-3,-15;{each("", "PD-3,-15;")}PU;"
  expect pattern_from("- --width 640mm -o job", plot).printed.lines()[2]
    == "Sheets:     8 portrait (landscape would take 9)"
}

test "a count of over a thousand columns has no comma" with scenarios {
  pattern = pattern_from("- --width 300m -o job", "PU0,0;PD0,250;PU300000,0;PD300000,250;")
  pattern.expect_summary(Summary {
    wall: "300000 x 250 mm",
    lettering: "300000 x 250 mm",
    sheets: "2 portrait (landscape would take 4)",
    layout: "1 row by 1875 columns, with 1873 left blank",
  })

  expect pattern.file("map.txt").starts_with(pattern.printed)
}

// --- Pens ---

fn pens_in(plot: Str) -> Text { plot.lines().filter(line => line.starts_with("SP")).join("") }

test "unless it's asked to, a job never needs a second pen" with scenarios {
  pattern = pattern_from("l.plt --width 40cm -o job")
  expect pens_in(pattern.file(each("R1C1.plt", "map.plt"))) == "SP1;SP1;SP0;"
}

test "a job may have its own paper, and a second pen for its marks" with scenarios {
  pattern = pattern_from(letter_on_a3)
  pattern.expect_summary(Summary {
    wall: "800 x 600 mm",
    lettering: "800 x 600 mm",
    sheets: "5 landscape (portrait would take 5)",
    layout: "3 rows by 3 columns, with 4 left blank",
  })

  expect pattern.names() == "R1C1.plt R1C2.plt R1C3.plt R2C1.plt R3C1.plt map.plt map.svg map.txt"
  for name, plot in pattern.files {
    if name.ends_with(".plt") { expect pens_in(plot) == "SP1;SP2;SP0;" }
  }
}

// --- The wall and the overlap ---

test "a wall needs at least one side" with scenarios {
  expect refusal_of("l.plt -o job") == refused(2, "give the wall's --width, its --height or both")
}

test "a side with no unit is refused" with scenarios {
  expect is_about_option(refusal_of("l.plt --width 4 -o job"), "--width")
}

test "the overlap may be a third of the short side inside the margins" with scenarios {
  pattern = pattern_from("- --width 1m --paper letter --overlap 61.95mm -o job", right_angle)
  pattern.expect_summary(Summary {
    wall: "1000 x 400 mm",
    lettering: "1000 x 400 mm",
    sheets: "8 landscape (portrait would take 9)",
    layout: "3 rows by 6 columns, with 10 left blank",
  })
}

test "an overlap that's one unit over a third is refused" with scenarios {
  expect refusal_of("- --width 1m --paper letter --overlap 61.975mm -o job", right_angle)
    == refused(2, "--overlap must be at most a third of the short side, inside the margins")
}

// --- What a plot draws ---

test "strokes after SP0 aren't drawn, and IN takes a pen without starting a page" with scenarios {
  plot = "IN;SP1;PU0,0;PD400,0;SP0;PD9000,9000;IN;PD0,100;"
  pattern_from("- --width 400mm -o job", plot).expect_summary(Summary {
    wall: "400 x 100 mm",
    lettering: "400 x 100 mm",
    sheets: "2 landscape (portrait would take 3)",
    layout: "1 row by 2 columns, with 0 left blank",
  })
}

test "a drawing is solid if its pen is lifted or put away while lines are dashed" with scenarios {
  plot = "IN;LT2,4;PU500,500;SP0;PD900,900;PU0,0;SP1;DF;PD2000,0,2000,1000;LT0;PU0,0;SP0"
  pattern_from("- --width 800mm -o job", plot).expect_summary(Summary {
    wall: "800 x 400 mm",
    lettering: "800 x 400 mm",
    sheets: "6 landscape (portrait would take 6)",
    layout: "3 rows by 4 columns, with 6 left blank",
  })
}

test "a plot whose pen is never lowered is refused" with scenarios {
  expect refusal_of("- --width 1m -o job", each("PU5,5;", "IN;PU0,0,500,500;"))
    == refused(1, "the plot draws nothing")
}

test "a single dot is refused" with scenarios {
  expect refusal_of("- --width 1m -o job", "PU5,5;PD;")
    == refused(1, "the plot is a single dot, so it can't be enlarged")
}

test "an arc is refused with its file, line and column" with scenarios {
  advice = "export the drawing as straight lines (PU, PD, PA and PR)"
  expect refusal_of("sign.plt --width 1m -o job")
    == refused(1, "sign.plt:2:1: AA isn't supported: {advice}")
}

test "a mistake in standard input is refused with its line and column" with scenarios {
  expect refusal_of("- --width 1m -o job", "PD1,1;\nPD5;")
    == refused(1, "-:2:1: PD has an x with no y")
}

test "a plot file that's missing is refused as a wrong option is" with scenarios {
  expect refusal_of("x.plt --width 1m -o job") == refused(2, "\"x.plt\": no such file or folder")
}

// --- Comments and set-up ---

test "an export with a title, harmless set-up and a comment is plotted" with scenarios {
  plot = `BP1,"Chop ""PD9,9;"" bar",5,1;WU0;NP8;LA1,4,2,4;PC1,255,0,0;QL50;MT1;TR0;SP1;`
    + "PU0,0;PD3000,0;CO \"PU;\nPD9000,9000;\";PA3000,1000,0,1000,0,0;PU;SP0;EC;PG1;EC1;OE"
  pattern_from("- --width 1500mm --height 600mm -o job", plot).expect_summary(Summary {
    wall: "1500 x 600 mm",
    lettering: "1500 x 500 mm",
    sheets: "14 landscape (portrait would take 20)",
    layout: "3 rows by 6 columns, with 4 left blank",
  })
}

test "an inch mark that's written twice is passed over with its comment" with scenarios {
  plot = `BP1"a",5;CO "12""";PU0,0;PD1000,500;CO "6""" 5;PU2000,0;PD3000,500;`
  pattern_from("- --width 1m --margin 12.5mm -o job", plot).expect_summary(summary_of_both_strokes)
}

test "inch marks in comments don't swallow the stroke between them" with scenarios {
  plot = `CO "12"";PU0,0;PD1000,500;CO "6"";PU2000,0;PD3000,500;`
  advice = "a quote inside a text has to be written twice"
  expect refusal_of("- --width 1m -o job", plot)
    == refused(1, "-:1:31: this comes straight after a closing quote: {advice}")
}

// --- Files that are cut off ---

test "a line end will do for a plot's last semicolon" with scenarios {
  pattern_from("- --width 1m -o job", "IN;PU0,0;PD4000,0,4000,1000\n").expect_summary(Summary {
    wall: "1000 x 250 mm",
    lettering: "1000 x 250 mm",
    sheets: "5 landscape (portrait would take 7)",
    layout: "2 rows by 4 columns, with 3 left blank",
  })
}

test "a plot that's cut off in a coordinate gives no pattern" with scenarios {
  plot = each("IN;PU0,0;PD4000,0,4000,10", "IN;PU0,0;PD4000,0,\n4000,10 \u{1a}")
  expect refusal_of("- --width 1m -o job", plot)
    == refused(1, "-:1:10: the file looks cut off: if it's whole, add a semicolon to end this PD")
}

test "a line end after Ctrl-Z doesn't make a cut number look whole" with scenarios {
  expect refusal_of("- --width 1m -o job", "IN;PU0,0;PD4000,0,4000,10\u{1a}\u{1a}\n")
    == refused(1, "-:1:10: the file looks cut off: if it's whole, add a semicolon to end this PD")
}

test "a plot that's cut off in a comment gives no pattern" with scenarios {
  plot = "IN;PU0,0;PD100,100;CO\"the border;PU0,100;PD100,0;\n"
  expect refusal_of("- --width 1m -o job", plot)
    == refused(1, "-:1:20: the file looks cut off: CO's text is never closed")
}

// --- Padding and damage ---

test "Ctrl-Z and zero bytes may pad a whole plot together" with scenarios {
  plot = "PU0,0;PD1000,0;PU;PA2000,500;PD3000,500\r\n\u{1a}\u{0}\u{1a}\n"
  pattern_from("- --width 1m -o job", plot).expect_summary(summary_of_both_strokes)
}

test "Ctrl-Z bytes in place of a PU don't join two strokes" with scenarios {
  plot = "PU0,0;PD1000,0;\u{1a}\u{1a}\u{1a}PA2000,500;PD3000,500;"
  expect refusal_of("- --width 1m -o job", plot)
    == refused(1, "-:1:16: the file is damaged: it has Ctrl-Z bytes before its end")
}

// --- Joining ---

test "a gap that needs as many links as --join allows is filled" with scenarios {
  pattern = pattern_from("- --width 700mm --join 2 -o job", far_apart_strokes)
  pattern.expect_summary(Summary {
    wall: "700 x 300 mm",
    lettering: "700 x 300 mm",
    sheets: "2 landscape (portrait would take 3)",
    layout: "2 rows by 3 columns, with 2 left blank",
    hanging: "4 in all (2 to link, 1 to measure)",
  })

  expect pattern.file("map.txt").starts_with(pattern.printed)
  expect pattern.file("hang.txt") == """
    1. R1C1: measure 10 and 257 mm across, 10 mm up
    2. R1C2 (link): right of R1C1
    3. R1C3 (link): right of R1C2
    4. R2C3: above R1C3

    """
}

test "a gap that needs one link too many is left to be measured" with scenarios {
  pattern = pattern_from("- --width 700mm --join 1 -o job", far_apart_strokes)
  pattern.expect_summary(Summary {
    wall: "700 x 300 mm",
    lettering: "700 x 300 mm",
    sheets: "2 landscape (portrait would take 3)",
    layout: "2 rows by 3 columns, with 4 left blank",
    hanging: "2 in all (0 to link, 2 to measure)",
  })

  expect pattern.names() == "R1C1.plt R2C3.plt hang.txt map.plt map.svg map.txt"
  expect pattern.file("hang.txt").lines()[1]
    == "2. R2C3: measure 504 mm across, 170 mm up, and level it"
}

test "sheets that meet only at a corner aren't joined without a link" with scenarios {
  plot = "IN;PU0,0;PD50,50;PU150,150;PD200,200;"
  command = "- --width 200mm --height 400mm --paper 120x120mm --margin 0mm --join 0 -o job"
  pattern_from(command, plot).expect_summary(Summary {
    wall: "200 x 400 mm",
    lettering: "200 x 200 mm",
    sheets: "2 landscape (portrait would take 2)",
    layout: "2 rows by 2 columns, with 2 left blank",
    hanging: "2 in all (0 to link, 2 to measure)",
  })
}

test "links don't turn the paper, even if the other way would take fewer in all" with scenarios {
  plot = "IN;PU0,0;PD0,250;PU2000,0;PD2000,250;"
  pattern_from("- --width 2000mm --join all -o job", plot).expect_summary(Summary {
    wall: "2000 x 250 mm",
    lettering: "2000 x 250 mm",
    sheets: "2 portrait (landscape would take 4)",
    layout: "1 row by 13 columns, with 0 left blank",
    hanging: "13 in all (11 to link, 1 to measure)",
  })
}

test "a link may be the nearest hung sheet" with scenarios {
  plot = "IN;PU0,0;PD50,50;PU650,50;PD660,50;PU350,450;PD350,460;"
  command = "- --width 660mm --paper 120x120mm --margin 0mm --join all -o job"
  pattern_from(command, plot).expect_summary(Summary {
    wall: "660 x 460 mm",
    lettering: "660 x 460 mm",
    sheets: "3 landscape (portrait would take 3)",
    layout: "5 rows by 7 columns, with 24 left blank",
    hanging: "11 in all (8 to link, 1 to measure)",
  })
}

test "links that are hung bring a far sheet within the limit" with scenarios {
  plot = "IN;PU0,0;PD50,50;PU250,250;PD260,260;PU650,50;PD660,50;"
  command = "- --width 660mm --paper 120x120mm --margin 0mm --join 3 -o job"
  pattern_from(command, plot).expect_summary(Summary {
    wall: "660 x 260 mm",
    lettering: "660 x 260 mm",
    sheets: "3 landscape (portrait would take 3)",
    layout: "3 rows by 7 columns, with 12 left blank",
    hanging: "9 in all (6 to link, 1 to measure)",
  })
}

test "the example at 12 m is joined but for the gap between its words" with scenarios {
  pattern_from("- --width 12000mm --join 2 -o job", chop_bar).expect_summary(Summary {
    wall: "12000 x 2051.3 mm",
    lettering: "12000 x 2051.275 mm",
    sheets: "334 portrait (landscape would take 364)",
    layout: "9 rows by 75 columns, with 335 left blank",
    hanging: "340 in all (6 to link, 2 to measure)",
  })
}

test "a --join that isn't a whole number up to 1000, or all, is refused" with scenarios {
  command = "- --width 700mm -o job --join {each("1.5", "1001", "-1", "none", "")}"
  expect is_about_option(refusal_of(command, far_apart_strokes), "--join")
}

// --- Marks at the wall's right edge ---

test "a mark that's exactly on the wall's right edge is measured" with scenarios {
  command = "- --width 310mm --paper 120x120mm --margin 0mm --join 0 -o job"
  pattern = pattern_from(command, "PU0,0;PD50,50;PU260,0;PD310,50;")
  pattern.expect_summary(Summary {
    wall: "310 x 50 mm",
    lettering: "310 x 50 mm",
    sheets: "2 landscape (portrait would take 2)",
    layout: "1 row by 3 columns, with 1 left blank",
    hanging: "2 in all (0 to link, 2 to measure)",
  })

  expect pattern.file("hang.txt").lines()[1] == "2. R1C3: measure 210 and 310 mm across, 10 mm up"
}

test "a sheet whose right marks are past the wall is measured by its left one" with scenarios {
  plot = "PU0,0;PD1000,0,1000,500;PU4000,0;PD;"
  pattern = pattern_from("- --width 3m --height 1m --join 0 -o job", plot)
  pattern.expect_summary(Summary {
    wall: "3000 x 1000 mm",
    lettering: "3000 x 375 mm",
    sheets: "7 portrait (landscape would take 9)",
    layout: "2 rows by 19 columns, with 31 left blank",
    hanging: "7 in all (0 to link, 2 to measure)",
  })

  expect pattern.file("hang.txt").lines()[6]
    == "7. R1C19: measure 2890 mm across, 322.5 mm up, and level it"
}

// --- The lettering's height on the wall ---

const on_tall_wall = "- -o job --width 700mm --height 2m"

fn pattern_on_tall_wall(options: Str) -> Pattern {
  pattern_from("{on_tall_wall} {options}", far_apart_strokes)
}

test "the example is set above a shop's door" with scenarios {
  pattern = pattern_from("- --width 4m --height 3m --bottom 2.1m -o job", chop_bar)
  pattern.expect_summary(Summary {
    wall: "4000 x 3000 mm",
    lettering: "4000 x 683.75 mm, 2100 mm up",
    sheets: "67 portrait (landscape would take 74)",
    layout: "3 rows by 25 columns, with 8 left blank",
  })

  expect pattern.file("map.txt").starts_with(pattern.printed)
}

test "hang.txt measures to where --bottom has moved the sheets" with scenarios {
  pattern = pattern_on_tall_wall("--bottom 150cm --join 1")
  pattern.expect_summary(Summary {
    wall: "700 x 2000 mm",
    lettering: "700 x 300 mm, 1500 mm up",
    sheets: "2 landscape (portrait would take 3)",
    layout: "2 rows by 3 columns, with 4 left blank",
    hanging: "2 in all (0 to link, 2 to measure)",
  })

  expect pattern.file("hang.txt") == """
    1. R1C1: measure 10 and 257 mm across, 1510 mm up
    2. R2C3: measure 504 mm across, 1670 mm up, and level it

    """
}

test "the summary has a height only with --bottom, which is rounded and may be 0" with scenarios {
  (option, ending) = each(
    ("", ""),
    ("--bottom 0mm", ", 0 mm up"),
    ("--bottom 0.0125mm", ", 0.025 mm up"),
    ("--bottom 1700.012mm", ", 1700 mm up"),
  )

  pattern_on_tall_wall(option).expect_summary(Summary {
    wall: "700 x 2000 mm",
    lettering: "700 x 300 mm{ending}",
    sheets: "2 landscape (portrait would take 3)",
    layout: "2 rows by 3 columns, with 4 left blank",
  })
}

test "a --bottom that centers the lettering is in the summary too" with scenarios {
  pattern_on_tall_wall("--bottom 850mm --join all").expect_summary(Summary {
    wall: "700 x 2000 mm",
    lettering: "700 x 300 mm, 850 mm up",
    sheets: "2 landscape (portrait would take 3)",
    layout: "2 rows by 3 columns, with 2 left blank",
    hanging: "4 in all (2 to link, 1 to measure)",
  })
}

test "--bottom is the height of the ink, and not of a move with the pen lifted" with scenarios {
  plot = "IN;PU0,-900;PU-100,100;PD-100,-100,300,-100;PU0,700;"
  pattern_from("- --width 400mm --height 10ft --bottom 7ft -o job", plot).expect_summary(Summary {
    wall: "400 x 3048 mm",
    lettering: "400 x 200 mm, 2133.6 mm up",
    sheets: "3 landscape (portrait would take 3)",
    layout: "2 rows by 2 columns, with 1 left blank",
  })
}

test "--bottom needs both sides of the wall, whatever the plot holds" with scenarios {
  side = each("--width 700mm", "--height 2m", "")
  expect refusal_of("- -o job --bottom 0mm {side}", each(far_apart_strokes, "", "CI50;"))
    == refused(2, "--bottom needs both --width and --height (see --help)")
}

test "a --bottom that isn't a length is refused" with scenarios {
  command = "{on_tall_wall} --bottom {each("150", "0", "-1mm", "mm", "27000m", "")}"
  expect is_about_option(refusal_of(command, far_apart_strokes), "--bottom")
}

test "a --bottom that would put lettering above the wall is refused" with scenarios {
  command = "{on_tall_wall} --bottom {each("1700.025mm", "2m", "26843m")}"
  expect refusal_of(command, far_apart_strokes)
    == refused(2, "the lettering would pass the top of the wall: --bottom must be at most 1700mm")
}

test "the highest --bottom that fits depends on the lettering's height" with scenarios {
  expect refusal_of("- --width 1m --height 2m --bottom 1600.025mm -o job", right_angle)
    == refused(2, "the lettering would pass the top of the wall: --bottom must be at most 1600mm")
}

// --- Saving ---

fn asks_for_new_folder(refusal: CommandResult) -> Bool {
  refusal.exit_code == 3 and refusal.stderr.ends_with("give --out a new or empty folder\n")
}

test "the folder that's to hold the pattern has to exist" with scenarios {
  expect refusal_of("l.plt --width 1m -o nowhere/job")
    == refused(3, "can't create nowhere/job: no such file or folder")
}

test "neither an earlier pattern nor the drawing is overwritten" with scenarios {
  with_tool(() => {
    write_in_folder("job", "R1C1.plt", "an earlier job")
    expect asks_for_new_folder(run_without_saving("l.plt --width 40cm -o {each("job", "l.plt")}"))
  })
}

test "a second job leaves the first one's folder untouched" with scenarios {
  with_tool(() => {
    expect run_command(letter_on_a3).exit_code == 0
    expect asks_for_new_folder(run_without_saving("signs/l.plt --width 2m -o job"))
  })
}

test "whatever fails, there's a whole pattern or none" with scenarios {
  with_tool(() => check_all_or_nothing("l.plt --width 40cm -o job"))
}

test "whatever fails, a joined pattern is whole too" with scenarios {
  scenarios.run(main, autostart: false, files: [("two.plt", far_apart_strokes)], () => {
    check_all_or_nothing("two.plt --width 40cm --join all -o job")
  })
}

test "two jobs sent to one folder at once aren't mixed" with scenarios {
  with_tool(() => {
    check_concurrent("l.plt --width 40cm -o job", "l.plt --width 30cm -o job", busy: ["busy"])
  })
}
