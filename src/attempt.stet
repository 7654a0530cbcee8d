// The player's work on one puzzle.
import ./example { fits }
import ./movement { Cell, Movement }
import ./puzzle { Puzzle }

pub const max_stars = 2

// `fewest_marks` is the size of the smallest table with which the player has solved it.
pub type Attempt {
  pub readonly puzzle: Puzzle,
  pub readonly guess: Movement,
  pub readonly fewest_marks: Size? = none,
  // The earlier tables, oldest first.
  history: List<Movement> = [],
}

pub fn Attempt.new(take puzzle: Puzzle) -> Attempt { Attempt { puzzle, guess: Movement.blank() } }

pub fn Attempt.is_solved(self) -> Bool { fits(@puzzle.examples, @guess) }

// One star for solving it, and one more for reaching par. Later edits don't take them away.
pub fn Attempt.stars(self) -> Size {
  marks = @fewest_marks else return 0
  if marks > @puzzle.par() { 1 } else { 2 }
}

pub fn Attempt.cycle_mark(edit self, cell: Cell) {
  var cycled = copy @guess
  cycled.cycle(cell)
  @change_to(cycled)
}

pub fn Attempt.erase_mark(edit self, cell: Cell) { @change_to(@guess.with_mark(cell, :blank)) }

pub fn Attempt.clear(edit self) { @change_to(Movement.blank()) }

pub fn Attempt.undo(edit self) {
  if @history.pop() is some(earlier) { @guess = earlier }
}

// Every edit goes through here. One that changes nothing leaves nothing to undo.
fn Attempt.change_to(edit self, guess: Movement) {
  if guess == @guess { return }
  @history.push(@guess)
  @guess = guess
  if @is_solved() {
    marks = guess.mark_count()
    @fewest_marks = min(marks, @fewest_marks else marks)
  }
}
