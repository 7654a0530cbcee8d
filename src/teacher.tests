import ./playing { enter, wasteful_answer }
import ./puzzle { Puzzle }
import ./search { smallest_fit }

test "the teacher gives advice, and then compares a solution with par" {
  var attempt = Attempt.new(Puzzle.generate(1, 1))
  expect comment(attempt).contains("lost its name")

  enter(edit attempt, wasteful_answer(attempt.puzzle))
  expect comment(attempt).contains("1 mark fewer")

  enter(edit attempt, copy attempt.puzzle.answer)
  expect comment(attempt).contains("the very piece")
}

test "another table of the same size is as good as the teacher's" {
  for seed in 0..100 {
    var attempt = Attempt.new(Puzzle.generate(seed, 3))
    found = smallest_fit(attempt.puzzle.examples, 3) else panic("nothing fits")
    if found == attempt.puzzle.answer { continue }
    enter(edit attempt, found)
    expect comment(attempt).contains("yours is as good")
    return
  }

  panic("every puzzle had just one table at par")
}
