// The player's work on one puzzle.
import ./movement { Cell, Movement }
import ./puzzle { Puzzle }

pub type Attempt { pub readonly puzzle: Puzzle, pub readonly guess: Movement }

pub fn Attempt.new(take puzzle: Puzzle) -> Attempt { Attempt { puzzle, guess: Movement.blank() } }

pub fn Attempt.cycle_mark(edit self, cell: Cell) { @guess.cycle(cell) }

pub fn Attempt.erase_mark(edit self, cell: Cell) { @guess.set(cell, :blank) }
