import ./movement { cell_count }
import ./playing { enter, model_accepts, wasteful_answer }

test "a table other than the teacher's is accepted, and par earns a second star" {
  var attempt = Attempt.new(Puzzle.generate(1, each(1, 5, 12)))
  expect not attempt.is_solved() and attempt.stars() == 0

  attempt.change_to(wasteful_answer(attempt.puzzle))
  expect attempt.is_solved() and attempt.stars() == 1

  enter(edit attempt, copy attempt.puzzle.answer)
  expect attempt.is_solved() and attempt.stars() == 2
}

test "stars outlast later edits" {
  var attempt = Attempt.new(Puzzle.generate(1, 1))
  enter(edit attempt, copy attempt.puzzle.answer)
  enter(edit attempt, wasteful_answer(attempt.puzzle))
  for cell in 0..cell_count { attempt.erase_mark(cell) }
  expect not attempt.is_solved() and attempt.stars() == 2
}

test "the tables near the teacher's are accepted just when the plain model accepts them" {
  var attempt = Attempt.new(Puzzle.generate(each(1, 2), each(3, 12)))
  enter(edit attempt, copy attempt.puzzle.answer)
  for first in 0..cell_count {
    for second in first..cell_count {
      var changed = copy attempt
      changed.cycle_mark(first)
      changed.cycle_mark(second)
      expect changed.is_solved() == model_accepts(changed.puzzle, changed.guess)
    }
  }
}
