// What the player has done so far, and what they can do next. It knows nothing about the screen.
import ./attempt { Attempt }
import ./course { Course }
import ./lesson { PuzzleNumber }
import ./movement { Cell, Offset, cell_at, offset_of }
import ./puzzle { Puzzle }
import ./record { Record }

// The cell straight ahead of the piece.
const first_cursor = 7

pub type App {
  pub readonly seed: Int,
  // The puzzle that's open, and the player's work on it.
  pub readonly number: PuzzleNumber,
  pub attempt: Attempt,
  // The puzzle that the player has turned to, which may not be open yet.
  pub readonly wanted_number: PuzzleNumber,
  pub readonly cursor: Cell = first_cursor,
  pub is_help_open: Bool = false,
  // The record, while its page is open.
  pub record: Record? = none,
  // The board that the player has asked about, if any.
  picked_board: Size? = none,
  // The course as it was when the open puzzle was opened.
  earlier: Course,
  // The other puzzles that the player has seen in this run, with their undo histories.
  set_aside: Map<Int, Attempt> = Map(),
}

pub fn App.new(seed: Int, take course: Course) -> App {
  number = course.open_number
  attempt = resume(seed, course, number)
  App { seed, number, attempt, wanted_number: number, earlier: course }
}

fn resume(seed: Int, course: Course, number: PuzzleNumber) -> Attempt {
  Attempt.resume(Puzzle.generate(seed, number), course.work_on(number))
}

// All that a later run needs to carry on from here.
pub fn App.course(self) -> Course {
  claim result.work_on(@number) == @attempt.work() and result.open_number == @wanted_number
  claim every other: PuzzleNumber {
    other == @number or result.work_on(other) == @earlier.work_on(other)
  }

  var course = copy @earlier
  course.keep(@number, @attempt.work())
  course.open_number = @wanted_number
  course
}

// The cursor stays where it is at the edge of the table.
pub fn App.move_cursor(edit self, right: Int, forward: Int) {
  now = offset_of(@cursor)
  moved = Offset { right: now.right + right, forward: now.forward + forward }
  if cell_at(moved) is some(cell) { @cursor = cell }
}

// The cursor goes to the cell that the hint changed, so that the player sees it.
pub fn App.take_hint(edit self) {
  if @attempt.take_hint() is some(cell) { @cursor = cell }
}

// Goes forward or back by so many puzzles, solved or not, unless there's no such puzzle. Setting a
// puzzle takes longer than a held key does to repeat, so that's left to `open_wanted_puzzle`.
pub fn App.turn_page(edit self, step: Int) {
  sum = @wanted_number.checked_add(step) else return
  @turn_to(PuzzleNumber.of(sum) else return)
}

pub fn App.turn_to(edit self, number: PuzzleNumber) {
  @wanted_number = number
  @picked_board = none
}

pub fn App.is_turning(self) -> Bool { @wanted_number != @number }

pub fn App.open_wanted_puzzle(edit self) {
  // The work on the puzzle that's left is kept, as is that on every puzzle but the new one.
  claim @number == old @wanted_number
  claim every other: PuzzleNumber {
    other == @number or @course().work_on(other) == (old self).course().work_on(other)
  }

  if not @is_turning() { return }
  @earlier = @course()
  @set_aside[@number] = @attempt
  @number = @wanted_number
  @attempt = @set_aside.swap_remove(@number) else resume(@seed, @earlier, @number)
}

// The board that the teacher explains. Until one is picked, it's the first that comes out wrong.
pub fn App.board_in_focus(self) -> Size {
  first_wrong = @attempt.puzzle.examples.find_where(each => not each.agrees_with(@attempt.guess))
  @picked_board else first_wrong else 0
}

// Does nothing if the puzzle has no such board.
pub fn App.pick_board(edit self, index: Size) {
  if index < @attempt.puzzle.examples.size { @picked_board = index }
}

pub fn App.pick_next_board(edit self) {
  @pick_board((@board_in_focus() + 1) % @attempt.puzzle.examples.size)
}
