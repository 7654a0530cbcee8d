// Finds the smallest table that fits some boards, by trying all the tables of each size in turn.
import ./example { Example, fits }
import ./movement { Mark, Movement, can_hold, cell_count }

const real_marks: [Mark; 3] = [:step, :slide, :jump]

// Returns a table that fits with as few marks as possible, or none if that takes over `limit`.
pub fn smallest_fit(examples: [Example], limit: Size) -> Movement? {
  for size in 0..=limit {
    if extend(examples, Movement.blank(), 0, size) is some(found) { return found }
  }

  none
}

// Tries each way to add exactly `missing` marks to `start`, which is blank from `first_cell` on.
fn extend(examples: [Example], start: Movement, first_cell: Size, missing: Size) -> Movement? {
  if missing == 0 {
    return if fits(examples, start) { start } else { none }
  }

  for cell in first_cell..cell_count {
    for mark in real_marks {
      if not can_hold(cell, mark) { continue }
      marked = start.with_mark(cell, mark)
      if extend(examples, marked, cell + 1, missing - 1) is some(found) { return found }
    }
  }

  none
}
