import random
import ./diagrams { random_movement }
import ./playing { enter, model_accepts, wasteful_answer }

test "a table other than the teacher's is accepted, and par earns a second star" {
  var attempt = Attempt.new(Puzzle.generate(1, each(1, 5, 12)))
  expect not attempt.is_solved() and attempt.stars == 0

  attempt.change_to(wasteful_answer(attempt.puzzle))
  expect attempt.is_solved() and attempt.stars == 1

  enter(edit attempt, copy attempt.puzzle.answer)
  expect attempt.is_solved() and attempt.stars == 2
}

test "stars outlast later edits" {
  var attempt = Attempt.new(Puzzle.generate(1, 1))
  enter(edit attempt, copy attempt.puzzle.answer)
  enter(edit attempt, wasteful_answer(attempt.puzzle))
  for cell in 0..cell_count { attempt.erase_mark(cell) }
  expect not attempt.is_solved() and attempt.stars == 2
}

test "the tables near the teacher's are accepted just when the plain model accepts them" {
  var attempt = Attempt.new(Puzzle.generate(each(1, 2), each(3, 12)))
  enter(edit attempt, copy attempt.puzzle.answer)
  for first in 0..cell_count {
    for second in first..cell_count {
      var changed = copy attempt
      changed.cycle_mark(first)
      changed.cycle_mark(second)
      expect changed.is_solved() == model_accepts(changed.puzzle, changed.guess)
    }
  }
}

test "hints lead from any table to par, and earn just one star" {
  var attempt = Attempt.new(Puzzle.generate(1, 5)), rng = random.new(each(0..20)), hints = 0
  attempt.change_to(random_movement(edit rng))
  while attempt.take_hint() is not none {
    hints += 1
    expect hints <= 24
  }

  expect model_accepts(attempt.puzzle, attempt.guess) and attempt.guess.mark_count() == 4
  expect attempt.stars == 1
}

test "undoing a hint doesn't win the second star back" {
  var attempt = Attempt.new(Puzzle.generate(1, 1))
  _ = attempt.take_hint()
  attempt.undo()
  expect attempt.guess == Movement.blank()
  enter(edit attempt, copy attempt.puzzle.answer)
  expect attempt.stars == 1
}

test "a hint that came after the second star doesn't cost it when the work is resumed" {
  var attempt = Attempt.new(Puzzle.generate(1, 1))
  enter(edit attempt, copy attempt.puzzle.answer)
  attempt.clear()
  _ = attempt.take_hint()
  resumed = Attempt.resume(attempt.puzzle, attempt.work())
  expect resumed.stars == 2 and resumed.has_had_hint and resumed.work() == attempt.work()
}

test "a best table that doesn't solve the puzzle isn't believed" {
  forged = Work { best: Movement.blank(), stars: 2, has_had_hint: true }
  expect Attempt.resume(Puzzle.generate(1, 1), forged).work() == Work { has_had_hint: true }
}
