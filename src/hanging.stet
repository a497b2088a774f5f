// The order to hang a pattern in, and the links that join it across its gaps. A link is a sheet
// that has its marks and its name, and no lettering.
part proofs/hanging

import ./grid { Cell }

pub type LinkCount = Int where 0 <= it <= 1000

// The most links for one gap.
pub type LinkLimit = at_most(LinkCount) | unlimited

pub LinkLimit is Shown, FromText {
  misfit = "must be a whole number from 0 to 1000, or all"

  fn text(self) -> Text {
    if self is :at_most(most) { "{most}" } else { "all" }
  }

  fn read(text: Str) -> LinkLimit? {
    if text == "all" { return LinkLimit.unlimited }
    LinkLimit.at_most(try LinkCount.of(try text.parse_digits(10)))
  }
}

fn LinkLimit.allows(self, links: Int) -> Bool {
  match self {
    :at_most(most) => links <= most
    :unlimited => true
  }
}

// A sheet is hung by the marks of the neighbor that it comes `from`, or else by measuring.
pub data Step { cell: Cell, from: Cell?, is_link: Bool }

// Whether the steps can be followed, and hang every nonblank sheet.
pub spec fn is_order_of(steps: [Step], nonblank: [Cell], limit: LinkLimit) -> Bool {
  can_follow(steps, nonblank, limit) and every cell in nonblank { is_hung(cell, steps) }
}

// No place is hung twice, and the links are just the sheets at blank places. Each sheet is beside
// the earlier one that it's hung from, or else is nonblank and measured. With no limit, only the
// first is.
spec fn can_follow(steps: [Step], nonblank: [Cell], limit: LinkLimit) -> Bool {
  steps.all_distinct(step => step.cell)
    and (every step in steps { step.is_link == not nonblank.has(step.cell) })
    and every index, step in steps {
      if step.from is some(from) {
        apart(step.cell, from) == 1 and any earlier in 0..index { steps[earlier].cell == from }
      } else {
        not step.is_link and (index == 0 or limit is :at_most(_))
      }
    }
}

spec fn is_hung(cell: Cell, steps: [Step]) -> Bool {
  any step in steps { step.cell == cell }
}

// Rows apart plus columns apart. The claims have their own, so that they check `distance` too.
pub spec fn apart(a: Cell, b: Cell) -> Int {
  max(a.row - b.row, b.row - a.row) + max(a.column - b.column, b.column - a.column)
}

// A nonblank sheet that isn't hung yet, and the earliest of the hung sheets that are nearest to it.
data Gap { unhung: Cell, hung: Cell }

fn Gap.length(self) -> Int { distance(@unhung, @hung) }

fn distance(a: Cell, b: Cell) -> Int { (a.row - b.row).abs() + (a.column - b.column).abs() }

// Each sheet that's hung is compared once with each that's left, so the time doesn't depend on how
// many places are blank.
pub fn order(nonblank: [Cell], limit: LinkLimit) -> List<Step> {
  proved require nonblank.all_distinct(cell => cell)
  claim is_order_of(result, nonblank, limit)

  first = nonblank.min() else return []
  var gaps = nonblank.filter(cell => cell != first).map(unhung => Gap { unhung, hung: first })
  gaps.sort_by(gap => gap.unhung)
  var progress = Progress {
    nonblank: proof_only(copy nonblank),
    limit,
    steps: [Step { cell: first, from: none, is_link: false }],
    gaps,
  }

  while progress.gaps.find_min_by(gap => gap.length()) is some(shortest) {
    invariant progress.is_in_order()

    if limit.allows(progress.gaps[shortest].length() - 1) {
      progress.cross(shortest)
    } else {
      progress.measure_earliest()
    }
  }

  progress.steps
}

// A pattern that's partly hung. The gaps are in the order of their unhung sheets, so the first of
// the shortest is the one that wins a tie.
data Progress {
  nonblank: ProofOnly<List<Cell>>,
  limit: LinkLimit,
  steps: List<Step>,
  gaps: List<Gap>,
}

fn Progress.measure_earliest(edit self) {
  proved require @is_in_order(), @limit is :at_most(_)
  claim @is_in_order()

  earliest = @gaps.remove(0).unhung
  @hang(Step { cell: earliest, from: none, is_link: false })
}

// Hangs a link at each place in the gap, and then the sheet at its end.
fn Progress.cross(edit self, shortest: Size) {
  proved require @is_in_order(), shortest < @gaps.size
  proved require every gap in @gaps {
    apart(@gaps[shortest].unhung, @gaps[shortest].hung) <= apart(gap.unhung, gap.hung)
  }

  claim @is_in_order()

  Gap { unhung, hung } = @gaps.remove(shortest)
  var from = hung
  while from != unhung {
    invariant @is_sound() and @has_all_but(unhung) and @is_clear(from, unhung)

    cell = next_place(from, unhung)
    @hang(Step { cell, from, is_link: cell != unhung })
    from = cell
  }
}

// Goes along the row first, and then up or down.
fn next_place(from: Cell, to: Cell) -> Cell {
  if from.column != to.column {
    Cell { ..from, column: from.column + (to.column - from.column).sign() }
  } else {
    Cell { ..from, row: from.row + (to.row - from.row).sign() }
  }
}

fn Progress.hang(edit self, step: Step) {
  proved require @is_sound(), @may_hang(step)
  claim @is_sound()
  claim @steps == old @steps + [step]
  claim @gaps.size == (old @gaps).size
    and every index, gap in @gaps { gap.unhung == (old @gaps)[index].unhung }

  @steps.push(step)
  for edit gap in @gaps {
    if (distance(gap.unhung, step.cell), step.cell) < (gap.length(), gap.hung) {
      gap.hung = step.cell
    }
  }
}
