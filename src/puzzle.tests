import crc
import ./model
import ./piece
import ./playing { model_accepts }

fn expect_legal_boards(puzzle: Puzzle) {
  for example in puzzle.examples {
    expect model.is_legal_position(example.board)
    expect model.verdict(example.board, Movement.blank()) == "safe"
    expect example.board.squares.count(standing => standing is not none) <= puzzle.lesson.max_pieces
  }
}

// The most pieces of one side that share the unknown table on any of the boards.
fn most_unknowns(puzzle: Puzzle, side: piece.Side) -> Int {
  unknown = piece.Piece { side, kind: :unknown }
  puzzle.examples.map(example => example.board.squares.count(each => each == unknown)).max() else 0
}

// The course as README.md describes it.
fn expect_course(puzzle: Puzzle, number: Int) {
  marks = puzzle.answer.marks
  if number < 5 { expect marks.has(:slide) == (number >= 3) }
  expect marks.has(:jump) == (number >= 5)
  expect most_unknowns(puzzle, :attacker) == if number >= 8 { 2 } else { 1 }
  expect most_unknowns(puzzle, :defender) == if number >= 12 { 1 } else { 0 }
}

test "each puzzle has what its lesson announces, and nothing from a later one" {
  set_time_limit(120s)
  (number, title) = each(
    (1, "First steps"),
    (2, "More steps"),
    (3, "Slides"),
    (4, "Slides"),
    (5, "Jumps"),
    (7, "Jumps"),
    (8, "A pair"),
    (11, "A pair"),
    (12, "Both sides"),
  )

  puzzle = Puzzle.generate(3, number)
  expect puzzle.lesson.title == title
  expect_course(puzzle, number)
}

// This seed once set a table whose only slide had been replaced by a step's mirror image.
test "the lesson on slides has a slide" { expect_course(Puzzle.generate(700, 3), 3) }

test "every lesson's puzzles are solved by their own table, and not by an empty one" {
  set_time_limit(120s)
  puzzle = Puzzle.generate(each(0, 7, Int.max_value()), each(1, 2, 3, 5, 8, 12, Int.max_value()))
  expect model_accepts(puzzle, puzzle.answer)
  expect not model_accepts(puzzle, Movement.blank())
  expect puzzle.par() == puzzle.lesson.par
  expect puzzle.examples.size == puzzle.lesson.board_count
  expect Set.of(puzzle.examples.map(example => example.label)).size == 3
  expect puzzle.answer.marks.all(mark => mark is :blank or puzzle.lesson.marks().has(mark))
  expect_legal_boards(puzzle)
}

test "the model finds no table with fewer marks than par" {
  puzzle = Puzzle.generate(each(0..5), each(2, 3))
  expect puzzle.par() == 3
  for one_mark in neighbors_of(Movement.blank()) {
    expect not model_accepts(puzzle, one_mark)
    for other in neighbors_of(one_mark) { expect not model_accepts(puzzle, other) }
  }
}

test "a seed and a number decide the puzzle" {
  expect Puzzle.generate(5, 3) == Puzzle.generate(5, 3)
  expect Puzzle.generate(5, 3) != Puzzle.generate(5, 4)
  expect Puzzle.generate(5, 3) != Puzzle.generate(6, 3)
}

test "the first boards are sparse, and a step could give check on each" {
  king_steps = Movement.from_picture("..... .sss. .s.s. .sss. .....")
  for example in Puzzle.generate(each(0..20), 1).examples {
    expect example.board.squares.count(standing => standing is not none) <= 4
    expect judge(example.board, king_steps) is not :safe
  }
}

// Every puzzle after the twelfth has the same lesson as the twelfth.
type CourseNumber = Int where 1 <= it <= 12

test "any seed gives a puzzle" (seed: Int, number: CourseNumber) {
  set_time_limit(120s)
  puzzle = Puzzle.generate(seed, number)
  expect model_accepts(puzzle, puzzle.answer) and puzzle.par() == puzzle.lesson.par
  expect_legal_boards(puzzle)
  expect_course(puzzle, number)
}

// Saved work names its puzzle only by seed and number, so a seed's puzzles must never change.
test "seeds give the puzzles that they always have" {
  set_time_limit(120s)
  var checksum: u32 = 0
  for number in [1, 2, 3, 5, 8, 12] {
    puzzle = Puzzle.generate(1, number)
    checksum = crc.crc32(checksum, "{puzzle.answer.marks}")
    for example in puzzle.examples {
      checksum = crc.crc32(checksum, example.label.name)
      for standing in example.board.squares {
        checksum = crc.crc32(checksum, standing.map(each => "{each.side} {each.kind}") else ".")
      }
    }
  }

  expect checksum == 4_236_257_732
}
