// The list of a course's puzzles, and the player's place in it.
import ./course { Course }
import ./lesson { PuzzleNumber }

pub const rows_in_sight = 19

pub type Record {
  // The puzzles that have a row, in order.
  pub readonly numbers: List<PuzzleNumber>,
  // These two are positions in `numbers`.
  pub readonly selected: Size,
  pub readonly first_in_sight: Size,
}
  // The selection is always a row, and always in sight.
  claim @selected < @numbers.size
  claim @first_in_sight <= @selected < @first_in_sight + rows_in_sight

pub fn Record.new(course: Course) -> Record {
  claim result.selected_number() == course.open_number
  claim result.numbers.is_sorted()
  claim every number: PuzzleNumber {
    result.numbers.has(number) == (number == course.open_number or course.played.has(number))
  }

  var numbers = course.played.keys()
  numbers.push_unique(course.open_number)
  numbers.sort()
  selected = numbers.find(course.open_number) else panic("the open puzzle has a row")
  Record { numbers, selected, first_in_sight: max(selected + 1 - rows_in_sight, 0) }
}

pub fn Record.selected_number(self) -> PuzzleNumber { @numbers[@selected] }

pub fn Record.move_up(edit self) {
  if @selected == 0 { return }
  @selected -= 1
  @first_in_sight = min(@first_in_sight, @selected)
}

pub fn Record.move_down(edit self) {
  if @selected + 1 == @numbers.size { return }
  @selected += 1
  @first_in_sight = max(@first_in_sight, @selected + 1 - rows_in_sight)
}
