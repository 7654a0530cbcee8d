import random
import ./diagrams { board_of, random_board, random_movement }
import ./screen { Screen, modeled_board }

const straight_ahead = 7

fn drawn(guess: Str) -> Frame {
  example = Example { board: board_of("..k.. ..?.. ..P.. ..... ....."), label: :checkmate }
  var frame = Frame.new((17, 8))
  draw(edit frame, 0, 0, 1, example, Movement.from_picture(guess), straight_ahead)
  frame
}

fn lines_of(frame: Frame) -> List<Text> { frame.text().lines().map(line => "{line.trim_end()}") }

test "a check shows its threats and escapes" {
  expect lines_of(drawn("..... .ss.. .s... ..... .....")) == [
    "1 CHECKMATE",
    " 5  4  3  2  1",
    " ·  × ▽K! ○  ·  a",
    " ·  × ▲?+ ○  ·  b",
    " ·  · ▲P  ·  ·  c",
    " ·  ·  ·  ·  ·  d",
    " ·  ·  ·  ·  ·  e",
    "✗ now check",
  ]
}

test "a board that comes out as labeled is ticked" {
  expect lines_of(drawn("..... .sss. .s.s. ..... .....")).last() == "✓ checkmate"
}

test "the square that the cursor points at is underlined" {
  rows = drawn("..... ..s.. ..... ..... .....").runs()
  expect rows.flat_map(row => row.filter(run => run.style.underline)).map(run => run.text) == ["!"]
}

test "the board's background has no gaps" {
  for row in drawn("..... ..s.. ..... ..... .....").runs()[2..7] {
    expect row.filter(run => run.style.background is not :usual).sum(run => run.text.char_count())
      == 15
  }
}

test "each side's pieces point their own way, and a capture or a block has its sign" {
  example = Example { board: board_of("k.... .g... ....! ?...r ....S"), label: :check }
  var frame = Frame.new((17, 8))
  draw(edit frame, 0, 0, 1, example, Movement.from_picture("..... ..S.. ..... ..... ....."), 0)
  expect lines_of(frame)[2..7] == [
    "▽K! ○  ·  ·  ·  a",
    " □ ▽G  ·  ·  ·  b",
    " □  ·  ·  · ▽?  c",
    "▲?□ ·  ·  + ▽R+ d",
    " ·  ·  ·  · ▲S  e",
  ]
}

test "any board reads back as the position that's judged, with the plain model's signs" {
  var rng = random.new(4), seen = Set<Char>()
  for _ in 0..500 {
    example = Example { board: random_board(edit rng), label: rules.Verdict.all[rng.below(3)] }
    guess = random_movement(edit rng)
    var frame = Frame.new((17, 8))
    draw(edit frame, 0, 0, 4, example, guess, rng.below(25))
    shown = Screen.new(frame).board_at(0, 0)
    expect shown == modeled_board(4, example.board, example.label.name, guess)
    seen.extend(shown.signs.char_list())

    // Nothing is drawn in the color of its background.
    for row in frame.runs()[2..7] {
      expect row.all(
        run => run.style.background is :usual or run.style.color != run.style.background
      )
    }
  }

  expect seen == Set.of("·+×○□!".char_list())
}
