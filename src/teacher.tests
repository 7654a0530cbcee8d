import random
import ./diagrams { board_of, random_board, random_movement }
import ./model
import ./playing { enter, wasteful_answer }
import ./puzzle { Puzzle }
import ./search { smallest_fit }

test "the teacher gives advice, and then compares a solution with par" {
  var attempt = Attempt.new(Puzzle.generate(1, 1))
  expect comment(attempt).contains("lost its name")

  enter(edit attempt, wasteful_answer(attempt.puzzle))
  expect comment(attempt).contains("1 mark fewer")

  enter(edit attempt, copy attempt.puzzle.answer)
  expect comment(attempt).contains("The very piece")
}

test "another table of the same size is as good as the teacher's" {
  for seed in 0..100 {
    var attempt = Attempt.new(Puzzle.generate(seed, 3))
    found = smallest_fit(attempt.puzzle.examples, 3) else panic("nothing fits")
    if found == attempt.puzzle.answer { continue }
    enter(edit attempt, found)
    expect comment(attempt).contains("yours is as good")
    return
  }

  panic("every puzzle had just one table at par")
}

fn explained(picture: Str) -> Text {
  explain(board_of(picture), Movement.from_picture("..... .sss. .s.s. ..... ....."))
}

test "each verdict has its reason" {
  expect explained("..k.. ..... ..?.. ..... .....") == "Nothing attacks the king on 3a."
  expect explained("..k.. ..?.. ..P.. ..... .....") == "Check by ?3b, and no reply gets out of it."
  expect explained("..kg. ..?.. ..P.. ..... .....") == "Check by ?3b. Replies: G2ax3b."
}

test "long lists are cut short" {
  expect explained("..... ..... ..k.. ..?.. .N...")
    == "Check by ?3d and N4e. Replies: K3c-4b, K3c-3b, K3c-2b and 1 more."
  expect explained("R.k.R ..?.. ..P.. ..... .....").starts_with("Check by 3 pieces")
}

test "any board's explanation is the plain model's, and fits beside its number" {
  var rng = random.new(5)
  for _ in 0..2000 {
    position = random_board(edit rng)
    guess = random_movement(edit rng)
    explanation = explain(position, guess)
    expect explanation == model.explanation(position, guess)
    expect " Board 1: {explanation}".char_count() <= 80
  }
}
