// Finds the smallest table that fits some boards, by trying all the tables of each size in turn.
import ./example { Example, fits }
import ./movement { Mark, Movement, can_hold, cell_count }

const real_marks: [Mark; 3] = [:step, :slide, :jump]

// Returns a table that fits with as few marks as possible, or none if that takes over `limit`.
pub fn smallest_fit(examples: [Example], limit: Size) -> Movement? {
  claim if result is none { needs_more_than(examples, limit) }

  for size in 0..limit + 1 {
    if extend(examples, Movement.blank(), 0, size) is some(found) { return found }
  }

  none
}

// Whether no table with this many marks or fewer fits the boards.
pub spec fn needs_more_than(examples: [Example], limit: Int) -> Bool {
  every guess: Movement {
    if guess.mark_count() <= limit { not fits(examples, guess) }
  }
}

// Tries each way to add exactly `missing` marks to `start`, from `cell` on.
fn extend(examples: [Example], start: Movement, cell: Size, missing: Size) -> Movement? {
  proved require cell <= cell_count
    and every later in cell..cell_count { start.marks[later] is :blank }
  claim if result is none {
    every guess: Movement {
      if is_extension(guess, start, cell, missing) { not fits(examples, guess) }
    }
  }

  if missing == 0 {
    return if fits(examples, start) { start } else { none }
  }

  if cell == cell_count { return none }

  for mark in real_marks {
    if not can_hold(cell, mark) { continue }
    marked = start.with_mark(cell, mark)
    if extend(examples, marked, cell + 1, missing - 1) is some(found) { return found }
  }

  extend(examples, start, cell + 1, missing)
}

// Whether `guess` is the same as `start` before `cell`, and has `missing` marks from there on.
spec fn is_extension(guess: Movement, start: Movement, cell: Int, missing: Int) -> Bool {
  marks_from(guess, cell) == missing and every earlier in 0..cell_count {
    if earlier < cell { guess.marks[earlier] == start.marks[earlier] }
  }
}

spec fn marks_from(guess: Movement, cell: Int) -> Int {
  claim result >= 0
  claim if result == 0 and cell >= 0 {
    every later in cell..cell_count { guess.marks[later] is :blank }
  }

  claim if 0 <= cell <= cell_count {
    result == guess.marks[cell..].count(mark => mark is not :blank)
  }

  decreases cell_count - cell

  if not (0 <= cell < cell_count) { return 0 }
  marks_from(guess, cell + 1) + if guess.marks[cell] is :blank { 0 } else { 1 }
}
