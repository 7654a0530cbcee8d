// The player's work on one puzzle.
import ./example { fits }
import ./movement { Cell, Movement, cell_count }
import ./puzzle { Puzzle }
import ./rules { judge }

pub const max_stars = 2

pub type Attempt {
  pub readonly puzzle: Puzzle,
  pub readonly guess: Movement,
  // The most that any of the player's tables has earned.
  pub readonly stars: Size = 0,
  pub readonly has_had_hint: Bool = false,
  // The earlier tables, oldest first.
  history: List<Movement> = [],
}

pub fn Attempt.new(take puzzle: Puzzle) -> Attempt { Attempt { puzzle, guess: Movement.blank() } }

pub fn Attempt.is_solved(self) -> Bool {
  // The boards alone decide. The teacher's table has no say.
  claim result
    == every example in @puzzle.examples { judge(example.board, @guess) == example.label }

  fits(@puzzle.examples, @guess)
}

pub fn Attempt.is_at_par(self) -> Bool { @is_solved() and @guess.mark_count() <= @puzzle.par() }

// One star for solving it, and one more for reaching par without a hint.
fn Attempt.stars_for_guess(self) -> Size {
  if @is_at_par() and not @has_had_hint { 2 } else if @is_solved() { 1 } else { 0 }
}

pub fn Attempt.cycle_mark(edit self, cell: Cell) {
  var cycled = copy @guess
  cycled.cycle(cell)
  @change_to(cycled)
}

pub fn Attempt.erase_mark(edit self, cell: Cell) { @change_to(@guess.with_mark(cell, :blank)) }

pub fn Attempt.clear(edit self) { @change_to(Movement.blank()) }

pub fn Attempt.undo(edit self) {
  if @history.pop() is some(earlier) { @guess = earlier }
}

// Makes one cell the same as the teacher's, and returns it. Missing marks come before stray ones.
// Returns none if the puzzle is already solved at par.
pub fn Attempt.take_hint(edit self) -> Cell? {
  if @is_at_par() { return none }
  answer = @puzzle.answer
  var differing = List<Cell>()
  for cell in 0..cell_count {
    if @guess.marks[cell] != answer.marks[cell] { differing.push(cell) }
  }

  hinted = differing.first_where(cell => answer.marks[cell] is not :blank) else differing[0]
  @has_had_hint = true
  @change_to(@guess.with_mark(hinted, answer.marks[hinted]))
  hinted
}

// Every edit goes through here. One that changes nothing leaves nothing to undo.
fn Attempt.change_to(edit self, guess: Movement) {
  if guess == @guess { return }
  @history.push(@guess)
  @guess = guess
  @stars = max(@stars, @stars_for_guess())
}
