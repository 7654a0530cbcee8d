// What the puzzle's page shows.
import random
import ./diagrams { random_movement }
import ./game { Game, screen_after }
import ./model
import ./playing { keys_for }
import ./puzzle { Puzzle }
import ./screen { expect_boards }

test "every board is on the screen" {
  screen = screen_after("", number: 12)
  expect screen.count("CHECKMATE") == 3 and screen.count("▽K") == 6
}

test "every board shows the threats and escapes of the table that was just entered" {
  set_time_limit(120s)
  number = each(1, 3, 5, 8, 12)
  puzzle = Puzzle.generate(2, number)
  var game = Game.new(2, number), rng = random.new(number)
  expect_boards(game.press("khh"), puzzle)
  for guess in [puzzle.answer] + List.filled_by(10, _ => random_movement(edit rng)) {
    shown = game.press("c" + keys_for(guess))
    expect shown.guess() == guess
    expect_boards(shown, puzzle)
  }
}

test "the cursor points from every unknown piece, and from the king's the other way round" {
  var game = Game.new(1, 12)
  for key in "khhlllljhhhhjlllljhhhhjllll".chars {
    shown = game.press("{key}")
    for index, drawn in shown.boards() {
      expect shown.aimed_squares(index) == model.aimed_squares(drawn.board, shown.cursor())
    }
  }
}

test "the legend says what each sign means" {
  shown = Game.new(1, 1).press("")
  expect shown.legend() == [
    "● step   ↑ slide",
    "◆ jump",
    "▲ yours  ▽ king's",
    "",
    "×  ? attacks",
    "+  others attack",
    "○  king's escape",
    "□  take or block",
  ]
}

test "the teacher offers to show a piece that differs from the player's" {
  expect Game.new(1, 1).press("  jjl ").comment()
    == "Solved at par! Mine was another piece, but yours is as good. "
      + "Press a to see it, or n to go on."
}
