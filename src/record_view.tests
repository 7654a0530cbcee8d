// The record's rows and keys.
import ./course { Course, Work }
import ./game { Game, screen_after }
import ./movement { Movement }

test "the record lists the puzzles that were played and the open one, and Enter opens one" {
  var game = Game.new(1, 1)
  shown = game.press(" jjl nntnnr")
  expect shown.place() == "Seed 1" and shown.total() == "★ 2"
  expect shown.record_rows() == ["1 First steps ★★ 2 2", "3 Slides ☆☆ - 3 hint", "▸ 5 Jumps ☆☆ - 4"]
  expect game.press("t ").record_rows() == shown.record_rows()

  opened = game.press("k\r")
  expect opened.place() == "Puzzle 3: Slides"
  expect opened.guess() == Movement.from_picture("..... .S... ..... ..... .....")
  expect game.press("r").record_rows() == ["1 First steps ★★ 2 2", "▸ 3 Slides ☆☆ - 3 hint"]
}

test "the record takes the arrows and Esc too" {
  expect screen_after("tnr\x1b[A") == screen_after("tnrk")
  expect screen_after("tnrk\x1b[B") == screen_after("tnr")
  expect screen_after("tnrk\x1b") == screen_after("tn")
}

test "a long record scrolls as needed, and stops at its ends" {
  var course = Course.new()
  for number in reverse 1..1001 { course.keep(number, Work { has_had_hint: true }) }
  course.open_number = 500
  var game = Game.of_course(1, course)

  for (keys, first, selected) in [
    ("r", 482, 500),
    ("{"k".repeat(18)}", 482, 482),
    ("k", 481, 481),
    ("{"j".repeat(19)}", 482, 500),
    ("{"j".repeat(510)}", 982, 1000),
    ("{"k".repeat(1010)}", 1, 1),
  ] {
    rows = game.press(keys).record_rows()
    expect rows.size == 19
    for index, row in rows {
      expect row.starts_with("{if first + index == selected { "▸ " } else { "" }}{first + index} ")
    }
  }
}

test "the longest seed and puzzle number fit on the record" {
  shown = Game.new(Int.min_value(), Int.max_value()).press("tr")
  expect shown.place() == "Seed {Int.min_value()}"
  expect shown.record_rows() == ["▸ {Int.max_value()} Both sides ☆☆ - 6 hint"]
}
