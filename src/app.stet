// What the player has done so far, and what they can do next. It knows nothing about the screen.
import ./attempt { Attempt }
import ./course { Course }
import ./lesson { PuzzleNumber }
import ./movement { Cell, Offset, cell_at, offset_of }
import ./puzzle { Puzzle }
import ./record { Record }

// The cell straight ahead of the piece.
const first_cursor = 7

pub type App {
  pub readonly seed: Int,
  // The course as of the last turn to a puzzle, so it says which one is open. All that it can lack
  // is the work done on that puzzle since.
  at_last_turn: Course,
  // The puzzles that have been set in this run, with their undo histories.
  attempts: Map<PuzzleNumber, Attempt> = Map(),
  pub readonly cursor: Cell = first_cursor,
  pub is_help_open: Bool = false,
  // The record, while its page is open.
  pub record: Record? = none,
  // The board that the player has asked about, if any.
  picked_board: Size? = none,
}
  // Only the open puzzle's attempt can be ahead of the course.
  claim every number: PuzzleNumber {
    if number != @at_last_turn.open_number and @attempts.get(number) is some(attempt) {
      @at_last_turn.work_on(number) == attempt.work()
    }
  }

pub fn App.new(seed: Int, take course: Course) -> App {
  var app = App { seed, at_last_turn: course }
  app.set_puzzle()
  app
}

// The number of the open puzzle.
pub fn App.number(self) -> PuzzleNumber { @at_last_turn.open_number }

// The player's work on the open puzzle. After a turn, call `set_puzzle` first.
pub fn App.attempt(self) -> edit Attempt {
  @attempts.get(@number()) else panic("the open puzzle hasn't been set")
}

// The course as it stands now, which is all that a later run needs to carry on from here.
pub fn App.course(self) -> Course {
  claim result.open_number == @number()
  claim every number: PuzzleNumber {
    result.work_on(number) == (@attempts.get(number)?.work() else @at_last_turn.work_on(number))
  }

  var course = copy @at_last_turn
  keep_open_work(edit course, @attempts)
  course
}

fn keep_open_work(edit course: Course, attempts: Map<PuzzleNumber, Attempt>) {
  number = course.open_number
  if attempts.get(number) is some(attempt) { course.keep(number, attempt.work()) }
}

// The cursor stays where it is at the edge of the table.
pub fn App.move_cursor(edit self, right: Int, forward: Int) {
  now = offset_of(@cursor)
  moved = Offset { right: now.right + right, forward: now.forward + forward }
  if cell_at(moved) is some(cell) { @cursor = cell }
}

// The cursor goes to the cell that the hint changed, so that the player sees it.
pub fn App.take_hint(edit self) {
  if @attempt().take_hint() is some(cell) { @cursor = cell }
}

// Goes forward or back by so many puzzles, solved or not, unless there's no such puzzle.
pub fn App.turn_page(edit self, step: Int) {
  sum = @number().checked_add(step) else return
  @turn_to(PuzzleNumber.of(sum) else return)
}

// Setting a puzzle takes longer than a held key does to repeat, so that's left to `set_puzzle`.
pub fn App.turn_to(edit self, number: PuzzleNumber) {
  // The work on every puzzle is kept, including the one that's left.
  claim @number() == number
  claim every each: PuzzleNumber { @course().work_on(each) == (old self).course().work_on(each) }

  keep_open_work(edit @at_last_turn, @attempts)
  @at_last_turn.open_number = number
  @picked_board = none
}

// Sets the open puzzle and carries on from its saved work, unless this run has already done so.
pub fn App.set_puzzle(edit self) {
  claim @number() == (old self).number() and @attempts.has(@number())
  claim every other: PuzzleNumber {
    other == @number() or @course().work_on(other) == (old self).course().work_on(other)
  }

  number = @number()
  if @attempts.has(number) { return }
  @attempts[number] = Attempt.resume(Puzzle.generate(@seed, number), @at_last_turn.work_on(number))
}

// The board that the teacher explains. Until one is picked, it's the first that comes out wrong.
pub fn App.board_in_focus(self) -> Size {
  first_wrong =
    @attempt().puzzle.examples.find_where(each => not each.agrees_with(@attempt().guess))
  @picked_board else first_wrong else 0
}

// Does nothing if the puzzle has no such board.
pub fn App.pick_board(edit self, index: Size) {
  if index < @attempt().puzzle.examples.size { @picked_board = index }
}

pub fn App.pick_next_board(edit self) {
  @pick_board((@board_in_focus() + 1) % @attempt().puzzle.examples.size)
}
