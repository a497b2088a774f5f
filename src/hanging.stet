// The order to hang a pattern in, and the links that join it across its gaps. A link is a sheet
// that has its marks and its name, and no lettering.
import ./grid { Cell }

pub type LinkCount = Int where 0 <= it <= 1000

// The most links for one gap.
pub type LinkLimit = at_most(LinkCount) | unlimited

pub LinkLimit is Shown, FromText {
  misfit = "must be a whole number from 0 to 1000, or all"

  fn text(self) -> Text {
    if self is :at_most(most) { "{most}" } else { "all" }
  }

  fn read(text: Str) -> LinkLimit? {
    if text == "all" { return LinkLimit.unlimited }
    LinkLimit.at_most(try LinkCount.of(try text.parse_digits(10)))
  }
}

fn LinkLimit.allows(self, links: Int) -> Bool {
  match self {
    :at_most(most) => links <= most
    :unlimited => true
  }
}

// A sheet is hung by the marks of the neighbor that it comes `from`, or else by measuring.
pub data Step { cell: Cell, from: Cell?, is_link: Bool }

// A nonblank sheet that isn't hung yet, and the earliest of the hung sheets that are nearest to it.
data Gap { unhung: Cell, hung: Cell }

fn Gap.length(self) -> Int { distance(@unhung, @hung) }

fn distance(a: Cell, b: Cell) -> Int { (a.row - b.row).abs() + (a.column - b.column).abs() }

// Each sheet that's hung is compared once with each that's left, so the time doesn't depend on how
// many places are blank.
pub fn order(nonblank: [Cell], limit: LinkLimit) -> List<Step> {
  first = nonblank.min() else return []
  var steps: List<Step> = [Step { cell: first, from: none, is_link: false }]
  var gaps = nonblank.filter(cell => cell != first).map(unhung => Gap { unhung, hung: first })

  // The gaps stay in this order, so the first of the shortest is the one that wins a tie.
  gaps.sort_by(gap => gap.unhung)
  while gaps.find_min_by(gap => gap.length()) is some(shortest) {
    if limit.allows(gaps[shortest].length() - 1) {
      gap = gaps.remove(shortest)
      cross(gap, edit steps, edit gaps)
    } else {
      earliest = gaps.remove(0).unhung
      hang(Step { cell: earliest, from: none, is_link: false }, edit steps, edit gaps)
    }
  }

  steps
}

// Hangs a link at each place in the gap, and then the sheet at its end.
fn cross(gap: Gap, edit steps: List<Step>, edit gaps: List<Gap>) {
  var from = gap.hung
  while from != gap.unhung {
    cell = next_place(from, gap.unhung)
    hang(Step { cell, from, is_link: cell != gap.unhung }, edit steps, edit gaps)
    from = cell
  }
}

// Goes along the row first, and then up or down.
fn next_place(from: Cell, to: Cell) -> Cell {
  if from.column != to.column {
    Cell { ..from, column: from.column + (to.column - from.column).sign() }
  } else {
    Cell { ..from, row: from.row + (to.row - from.row).sign() }
  }
}

fn hang(step: Step, edit steps: List<Step>, edit gaps: List<Gap>) {
  steps.push(step)
  for edit gap in gaps {
    if (distance(gap.unhung, step.cell), step.cell) < (gap.length(), gap.hung) {
      gap.hung = step.cell
    }
  }
}
