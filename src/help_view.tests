// What the help says, and how it's closed.
import ./game { Game, screen_after }
import ./movement { Movement }

test "? shows the help, and the key that closes it edits nothing" {
  help = screen_after("?")
  expect help.contains("How to play") and help.contains("knight") and help.contains("take a hint")
  expect screen_after("? ") == screen_after("") and screen_after("??") == screen_after("")
}

test "the help gives each known piece's table under its name" {
  shown = Game.new(1, 1).press("?")
  for index, (name, picture) in [
    ("king", "..... .sss. .s.s. .sss. ....."),
    ("rook", "..... ..S.. .S.S. ..S.. ....."),
    ("bishop", "..... .S.S. ..... .S.S. ....."),
    ("gold", "..... .sss. .s.s. ..s.. ....."),
    ("silver", "..... .sss. ..... .s.s. ....."),
    ("knight", ".j.j. ..... ..... ..... ....."),
    ("lance", "..... ..S.. ..... ..... ....."),
    ("pawn", "..... ..s.. ..... ..... ....."),
  ] {
    (left, top) = (1 + index % 4 * 20, 8 + index / 4 * 6)
    expect shown.words_at(left, top, 15) == name
    expect shown.movement_at(left, top + 1) == Movement.from_picture(picture)
  }
}

test "the help gives the keys for the best table and the record, and the options" {
  expect screen_after("?")
    .contains(each("b  best table", "r  record", "--new  --save FILE  --no-save  --list"))
}

test "the help gives the key for the teacher's table, and what a look costs" {
  expect screen_after("?").contains(each("a         teacher's table", "you can't earn ★★."))
}
