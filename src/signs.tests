import random
import ./board { column_of }
import ./diagrams { board_of, random_board, random_movement }
import ./model

fn signs_of(picture: Str, guess: Str) -> Text {
  var shown = ""
  for square in 0..square_count {
    if square > 0 and column_of(square) == 0 { shown.add(" ") }
    shown.add(match sign_at(board_of(picture), Movement.from_picture(guess), square) {
      :quiet => "."
      :known_threat => "+"
      :unknown_threat => "x"
      :escape => "o"
      :rescue => "r"
    })
  }

  shown
}

const slide_up = "..... ..S.. ..... ..... ....."

test "the square behind the king is threatened, and those past it aren't" {
  expect signs_of("..... ..... k.... ..... ?....", slide_up) == "..... xo... xo... xo... ....."
}

test "a block is shown only when there's a check to answer" {
  expect signs_of("k.... ..... ....r ..... ?....", slide_up) == "xo... xo... r.... x.... ....."
  expect signs_of(".k... ..... ....r ..... ?....", slide_up) == "x.o.. xoo.. x.... x.... ....."
}

test "a protected piece is no escape" {
  expect signs_of("k.... ?.... ..... ..... .....", slide_up) == "xo... oo... ..... ..... ....."
  expect signs_of("k.... ?.... P.... ..... .....", slide_up) == "xo... +o... ..... ..... ....."
}

test "a square that both ? and a known piece attack shows ?, whichever stands first" {
  step_right = "..... ..... ...s. ..... ....."
  expect signs_of("....k ..... ?.... .P... .....", step_right) == "...o. ...oo .x... ..... ....."
  expect signs_of("....k ..... ..... ..... G?...", "..... ..s.. ..... ..... .....")
    == "...o. ...oo ..... +x... .+..."
}

test "every sign is the plain model's" {
  var rng = random.new(3), seen = Map<Sign, Int>()
  for _ in 0..1000 {
    board = random_board(edit rng)
    guess = random_movement(edit rng)
    for square, name in model.signs(board, guess) {
      sign = sign_at(board, guess, square)
      expect sign.name == name
      seen.increment(sign)
    }
  }

  expect Sign.all.all(sign => (seen.get(sign) else 0) >= 100)
}

test "escapes and rescues are the plain model's replies" {
  var rng = random.new(2)
  for _ in 0..1000 {
    board = random_board(edit rng)
    guess = random_movement(edit rng)
    replies = model.replies(board, guess)
    is_check = model.verdict(board, guess) != "safe"
    for square in 0..square_count {
      sign = sign_at(board, guess, square)
      is_escape = replies.has((board.king, square))
      expect (sign is :escape) == is_escape
      expect (sign is :rescue) == (is_check and not is_escape and replies.any(r => r.1 == square))
    }
  }
}
