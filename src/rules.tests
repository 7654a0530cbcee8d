import ./diagrams { board_of, square_named }

const no_marks = Movement.blank()

// A picture with an x on each square that the piece on `from` reaches.
fn reach_of(picture: Str, from: Str, guess: Movement = no_marks) -> Text {
  position = board_of(picture)
  var shown = ""
  for to in 0..square_count {
    if to > 0 and column_of(to) == 0 { shown.add(" ") }
    shown.add(if reaches(position, guess, square_named(from), to) { "x" } else { "." })
  }

  shown
}

test "the known pieces move as in shogi" {
  (letter, expected) = each(
    ("R", "..x.. ..x.. xx.xx ..x.. ..x.."),
    ("B", "x...x .x.x. ..... .x.x. x...x"),
    ("G", "..... .xxx. .x.x. ..x.. ....."),
    ("S", "..... .xxx. ..... .x.x. ....."),
    ("N", ".x.x. ..... ..... ..... ....."),
    ("L", "..x.. ..x.. ..... ..... ....."),
    ("P", "..... ..x.. ..... ..... ....."),
  )

  expect reach_of("..... ..... ..{letter}.. ..... .k...", "3c") == expected
}

test "the king steps in every direction" {
  expect reach_of("..... ..... ..k.. ..... .....", "3c") == "..... .xxx. .x.x. .xxx. ....."
}

test "a defender's table is turned half way round" {
  guess = Movement.from_picture("j.... ..S.. ...s. ..... .....")
  expect reach_of("..... ..... ..?.. ..... .k...", "3c", guess) == "x.x.. ..x.. ...x. ..... ....."
  expect reach_of("..... ..... ..!.. ..... .k...", "3c", guess) == "..... ..... .x... ..x.. ..x.x"
}

test "a slide stops at the first piece, of either side" {
  blocker = each("P", "p")
  expect reach_of("..... ..... {blocker}.... ....k L....", "5e") == "..... ..... x.... x.... ....."
}

test "a jump passes over a piece" {
  guess = Movement.from_picture("..j.. ..... ..... ..... .....")
  expect is_king_attacked(board_of("..k.. ..g.. ..?.. ..... ....."), guess)
}

test "no move wraps round the edge" {
  expect reach_of("..... ..... ....G ..... k....", "1c") == "..... ...xx ...x. ....x ....."
  expect reach_of("..... ..... B.... ..... k....", "5c") == "..x.. .x... ..... .x... ..x.."
}

test "only attackers attack the king" {
  expect is_king_attacked(board_of("k...R ..... ..... ..... ....."), no_marks)
  expect not is_king_attacked(board_of("k...r ..... ..... ..... ....."), no_marks)
  expect not is_king_attacked(board_of("k.p.R ..... ..... ..... ....."), no_marks)
}
