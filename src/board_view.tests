import ./diagrams { board_of }

const straight_ahead = 7

fn drawn(guess: Str) -> Frame {
  example = Example { board: board_of("..k.. ..?.. ..P.. ..... ....."), label: :checkmate }
  var frame = Frame.new((17, 8))
  draw(edit frame, 0, 0, 1, example, Movement.from_picture(guess), straight_ahead)
  frame
}

fn lines_of(frame: Frame) -> List<Text> { frame.text().lines().map(line => "{line.trim_end()}") }

test "a check shows its threats and escapes" {
  expect lines_of(drawn("..... .ss.. .s... ..... .....")) == [
    "1 CHECKMATE",
    " 5  4  3  2  1",
    " ·  × ▽K! ○  ·  a",
    " ·  × ▲?+ ○  ·  b",
    " ·  · ▲P  ·  ·  c",
    " ·  ·  ·  ·  ·  d",
    " ·  ·  ·  ·  ·  e",
    "✗ now check",
  ]
}

test "a board that comes out as labeled is ticked" {
  expect lines_of(drawn("..... .sss. .s.s. ..... .....")).last() == "✓ checkmate"
}

test "the square that the cursor points at is underlined" {
  rows = drawn("..... ..s.. ..... ..... .....").runs()
  expect rows.flat_map(row => row.filter(run => run.style.underline)).map(run => run.text) == ["!"]
}

test "the board's background has no gaps" {
  for row in drawn("..... ..s.. ..... ..... .....").runs()[2..7] {
    expect row.filter(run => run.style.background is not :usual).sum(run => run.text.char_count())
      == 15
  }
}
