// Ways for a test to play a puzzle.
import ./attempt { Attempt }
import ./model
import ./movement { Movement, cell_count }
import ./puzzle { Puzzle }

// Whether the plain model gives every board its label.
pub fn model_accepts(puzzle: Puzzle, guess: Movement) -> Bool {
  puzzle.examples.all(example => model.verdict(example.board, guess) == example.label.name)
}

// Edits the table a cell at a time, as a player would.
pub fn enter(edit attempt: Attempt, wanted: Movement) {
  for cell in 0..cell_count {
    while attempt.guess.marks[cell] != wanted.marks[cell] { attempt.cycle_mark(cell) }
  }
}

// The teacher's table, with one more mark that changes no verdict.
pub fn wasteful_answer(puzzle: Puzzle) -> Movement {
  for cell in 0..cell_count {
    var larger = copy puzzle.answer
    larger.cycle(cell)
    if larger.mark_count() > puzzle.par() and model_accepts(puzzle, larger) { return larger }
  }

  panic("every extra mark spoils a board")
}

// The keys that enter a table, starting and ending with the cursor at the top left.
pub fn keys_for(wanted: Movement) -> Text {
  var keys = ""
  for cell, mark in wanted.marks {
    if mark is :blank { continue }
    keys.add("j".repeat(cell / 5) + "l".repeat(cell % 5))
    keys.add(if mark is :slide { "  " } else { " " })
    keys.add("kkkkhhhh")
  }

  keys
}
