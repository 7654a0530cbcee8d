// Saving before drawing, and the warning when that fails.
import ./course { Work }
import ./game { Game }

test "an edit isn't drawn until it has been saved, and keys that come together share a save" {
  var game = Game.new(1, 1)
  before = game.draw().text
  saves_before = game.saves.size
  expect game.type_keys("tt") == before

  game.wait_a_moment()
  expect game.draw().stars() == "★☆" and game.saves.size == saves_before + 1
  expect game.saves[saves_before].work_on(1) is Work { stars: 1, has_had_hint: true, .. }
}

test "an n that comes just as the last one's puzzle opens isn't left waiting" {
  var game = Game.new(1, 1)
  _ = game.type_keys("n")
  game.wait_a_moment()
  expect game.press("n").text.contains("Puzzle 3")
}

test "after a save fails, the top line of every page says so, beside the place and the total" {
  number = each(1, 999_999_999_999, Int.max_value())
  (keys, place) = each(("t", "Puzzle {number}: "), ("tr", "Seed 1"), ("t?", "How to play"))
  var game = Game.new(1, number)
  _ = game.type_keys(keys)
  game.wait_a_moment()
  game.can_save = false
  top_line = game.draw().top_line()
  expect top_line.contains("Not saved ") and top_line.contains(place)
  expect top_line.ends_with(if keys == "t?" { "go back" } else { " ★ 0" })
}
