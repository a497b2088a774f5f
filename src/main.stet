// signtile: enlarges a plot to the size of a wall, and splits it into sheets for a small plotter.
import cli
import file_trees { TreeWriter }
import io
import system
import ./assembly_list
import ./assembly_map
import ./geometry { Line }
import ./grid { Grid }
import ./hanging { LinkLimit }
import ./hanging_list
import ./job { Job }
import ./measure { Length, Paper }
import ./plot_reader
import ./plot_writer { PenNumber }
import ./sheet_plot
import ./summary
import ./tiling { Sheet }

// Enlarges an HP-GL plot to fit a wall, and writes it as overlapping sheets with alignment marks.
// Give the wall's width, its height or both. A length needs its unit: mm, cm, m, in or ft.
data Options {
  plot: cli.FileOrDash,  // the drawing, or - for standard input
  out: cli.File,         // a new or empty folder for the pattern
  width: Length?,        // the wall's width, such as 4m
  height: Length?,       // the wall's height
  // the lowest ink's height, with --width and --height (centered by default)
  bottom: Length?,
  paper: Paper = measure.a4,  // a4 to a1, letter, tabloid or a size such as 900x600mm
  margin: Length = measure.mm(15),  // the edge of the paper that the pen can't reach
  overlap: Length = measure.mm(20),  // how much of the drawing neighboring sheets share
  mark_pen: PenNumber = sheet_plot.lettering_pen,  // the pen for marks and sheet names
  // fill each gap with up to N link sheets (0 to 1000, or all), and write hang.txt
  join: LinkLimit?,
}
  where bottom is none or (width is not none and height is not none),
    "--bottom needs both --width and --height"

Options is cli.Cli {
  plot as "PLOT",
  out as "-o --out FOLDER",
  width as "--width LENGTH",
  height as "--height LENGTH",
  bottom as "--bottom LENGTH",
  paper as "--paper SIZE",
  margin as "--margin LENGTH",
  overlap as "--overlap LENGTH",
  join as "--join N"
}

// The ways that a run can fail. Each one holds the message for the user.
type Failure = bad_plot(Text) | bad_request(Text) | not_saved(Text)

// All that's written is one new folder, which the library saves whole or not at all.
claim never uses files except [files.read, file_trees.save_tree_with, add_file]

claim before file_trees.save_tree_with(_, settings, _) {
  not settings.replace_target and not file_trees.save_tree_with called
}

fn main() -> u8 {
  options = cli.read<Options>("signtile") catch e { return cli.report(e) }
  run(options) catch failure {
    return match failure {
      :bad_plot(message) => report(1, message)
      :bad_request(message) => report(2, message)
      :not_saved(message) => report(3, message)
    }
  }

  0
}

fn report(exit_code: u8, message: Str) -> u8 {
  io.report(exit_code, "signtile: {system.unquoted_line(message)}")
}

fn run(options: Options) {
  // The job that's saved is of the drawing that was read, on the wall and paper that were given.
  claim before save(_, saved, margin, mark_pen) {
    area = saved.choice.chosen.grid.area
    (last plot_reader.read returned drawing and saved.is_of(drawing, area))
      and job.is_wall(saved.wall, options.width, options.height)
      and saved.bottom == options.bottom
      and saved.has_ink_in_place()
      and area.width + 2 * options.margin.units == options.paper.width.units
      and area.height + 2 * options.margin.units == options.paper.height.units
      and area.overlap == options.overlap.units
      and margin == options.margin
      and mark_pen == options.mark_pen
      and saved.is_joined(options.join)
  }

  claim if succeeds { save returned _ }

  planned = job_for(options) catch job.Problem(problem) { fail failure_of(problem) }
  save(options.out.path(), planned, options.margin, options.mark_pen) catch e {
    advice = if e.code == "exists" { ": give --out a new or empty folder" } else { "" }
    fail Failure.not_saved("can't create {options.out.text()}: {e}{advice}")
  }

  Console.print(summary.write(planned))
}

fn failure_of(problem: job.Problem) -> Failure {
  message = problem.message()
  if problem.is_in_drawing() { :bad_plot(message) } else { :bad_request(message) }
}

fn job_for(options: Options) -> Job {
  area = job.plot_area(options.paper, options.margin, options.overlap)
  drawing = read_drawing(options.plot)
  var planned = job.plan(drawing, options.width, options.height, area, options.bottom)
  if options.join is some(limit) { planned.join(limit) }
  planned
}

fn read_drawing(plot: cli.FileOrDash) -> List<Line> {
  bytes = io.reader_or_stdin(plot.path()).read_all() catch e { fail Failure.bad_request("{e}") }
  plot_reader.read(bytes.utf8_lossy()) catch e {
    fail Failure.bad_plot("{plot.text()}:{e.line}:{e.column}: {e.message}")
  }
}

// The folder appears whole or not at all, so sheets of two different jobs are never mixed.
// A job knows only the paper inside the margins, so `margin` comes beside it, for map.txt to say
// how much to cut off.
fn save(folder: Path, planned: Job, margin: Length, mark_pen: PenNumber) {
  spec chosen = planned.choice.chosen
  proved require every sheet in chosen.sheets { chosen.grid.covers_all(sheet.cell, sheet.lines) }

  // Each sheet's plot is added under its own name, and nothing else is but the maps and hang.txt.
  claim before add_file(_, name, contents) {
    name is "map.plt" | "map.svg" | "map.txt" | "hang.txt" or any sheet: Sheet {
      (chosen.sheets.has(sheet) or (planned.links().has(sheet.cell) and sheet.lines.is_empty()))
        and name == "{sheet.cell.name()}.plt"
        and sheet_plot.shows_sheet(contents, chosen.grid, sheet, mark_pen)
    }
  }

  claim before add_file(_, name, contents) {
    if name == "map.plt" { sheet_plot.stays_within(contents, chosen.grid.area) }
  }

  claim before add_file(_, name, contents) {
    if name == "hang.txt" {
      planned.order is some(order)
        and hanging_list.is_list_of(contents, planned.wall, chosen.grid, order)
    }
  }

  claim if succeeds {
    every sheet in chosen.sheets { add_file(name: "{sheet.cell.name()}.plt") returned _ }
  }

  claim if succeeds {
    every cell in planned.links() { add_file(name: "{cell.name()}.plt") returned _ }
  }

  claim if succeeds {
    add_file(name: "map.plt") returned _
      and add_file(name: "map.svg") returned _
      and add_file(name: "map.txt") returned _
  }

  claim if succeeds and planned.order is not none { add_file(name: "hang.txt") returned _ }
  claim if succeeds { file_trees.save_tree_with returned _ }

  links = planned.links().map(cell => Sheet { cell, lines: [] })
  settings = system.TreeOptions {
    max_total_bytes: Size.largest(),
    max_entries: Size.largest(),
    mode: 0o666,
    allow_empty_target: true,
  }

  file_trees.save_tree_with(folder, settings, (edit tree) => {
    add_file(edit tree, "map.plt", assembly_map.plot(planned, mark_pen))
    add_file(edit tree, "map.svg", assembly_map.svg(planned).text())
    add_file(edit tree, "map.txt", assembly_list.write(planned, margin))
    if planned.order is some(order) {
      add_file(edit tree, "hang.txt", hanging_list.write(planned.wall, planned.grid(), order))
    }

    add_sheets(edit tree, planned.grid(), planned.sheets(), mark_pen)
    add_sheets(edit tree, planned.grid(), links, mark_pen)
  })
}

fn add_sheets(edit tree: TreeWriter, grid: Grid, sheets: [Sheet], mark_pen: PenNumber) {
  proved require every sheet in sheets { grid.covers_all(sheet.cell, sheet.lines) }

  for sheet in sheets {
    add_file(edit tree, "{sheet.cell.name()}.plt", sheet_plot.write(grid, sheet, mark_pen))
  }
}

fn add_file(edit tree: TreeWriter, name: Str, contents: Str) {
  tree.add_file(name, fill: add => add(contents))
}
