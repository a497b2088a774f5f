part of hanging

spec fn Progress.is_in_order(self) -> Bool {
  @is_sound() and every cell in @nonblank { is_hung(cell, @steps) or @is_waiting(cell) }
}

// Whether every nonblank sheet is hung or has a gap, apart from the one that's being hung.
spec fn Progress.has_all_but(self, in_hand: Cell) -> Bool {
  every cell in @nonblank {
    cell == in_hand or is_hung(cell, @steps) or @is_waiting(cell)
  }
}

spec fn Progress.is_waiting(self, cell: Cell) -> Bool {
  any gap in @gaps { gap.unhung == cell }
}

// Whether the steps and the gaps that there are, are right.
spec fn Progress.is_sound(self) -> Bool {
  can_follow(@steps, @nonblank, @limit)
    and @gaps.all_distinct(gap => gap.unhung)
    and every gap in @gaps { @nonblank.has(gap.unhung) and gap.is_shortest(@steps) }
}

// Whether the gap starts at a hung sheet, and no other is nearer to its end.
spec fn Gap.is_shortest(self, steps: [Step]) -> Bool {
  is_hung(@hung, steps)
    and every step in steps { 0 < apart(@unhung, @hung) <= apart(@unhung, step.cell) }
}

spec fn Progress.may_hang(self, step: Step) -> Bool {
  not is_hung(step.cell, @steps)
    and not @is_waiting(step.cell)
    and step.is_link == not @nonblank.has(step.cell)
    and if step.from is some(from) {
      apart(step.cell, from) == 1 and is_hung(from, @steps)
    } else {
      not step.is_link and @limit is :at_most(_)
    }
}

// Whether no other sheet is in the way, since none that's hung is nearer to `to`, and none that's
// unhung is nearer to `from`.
spec fn Progress.is_clear(self, from: Cell, to: Cell) -> Bool {
  is_hung(from, @steps)
    and (every step in @steps { apart(to, from) <= apart(to, step.cell) })
    and every gap in @gaps {
      gap.unhung != to and apart(to, from) <= apart(gap.unhung, from)
    }
}
