// Reads a page back, as a player would. It calls none of the code that draws it.
import extra/tui { Frame }
import ./board { Board }
import ./diagrams { board_of }
import ./model
import ./movement { Cell, Movement }
import ./puzzle { Puzzle }

pub type Screen { pub readonly text: Text, rows: List<List<Char>>, underlines: List<List<Bool>> }

pub fn Screen.new(frame: Frame) -> Screen {
  text = frame.text()
  rows = text.lines().map(line => line.pad_end(200).char_list())
  underlines = frame.runs().map(runs => {
    runs.flat_map(run => List.filled(run.text.char_count(), run.style.underline))
  })

  Screen { text, rows, underlines }
}

fn Screen.text_at(self, column: Int, row: Int, width: Int = 1) -> Text {
  @rows[row][column..column + width].map(symbol => "{symbol}").join("")
}

// The same, without the spaces around it.
pub fn Screen.words_at(self, column: Int, row: Int, width: Int) -> Text {
  "{@text_at(column, row, width).trim()}"
}

pub fn Screen.top_line(self) -> Text { @words_at(0, 0, 80) }
pub fn Screen.says_not_saved(self) -> Bool { @top_line().contains("Not saved") }
pub fn Screen.title(self) -> Text { @words_at(0, 0, 30) }

// Such as "Puzzle 3: Slides", or on the record "Seed 1".
pub fn Screen.place(self) -> Text { @words_at(30, 0, 30) }

// Such as "★ 2". It's all the rest of the top line, so a warning there would be part of it.
pub fn Screen.total(self) -> Text { @words_at(60, 0, 20) }

// The open puzzle's, such as "★☆".
pub fn Screen.stars(self) -> Text { @text_at(14, 2, 2) }
pub fn Screen.marks_and_par(self) -> Text { @words_at(0, 9, 20) }
pub fn Screen.legend(self) -> List<Text> { List.filled_by(8, row => @words_at(1, 11 + row, 19)) }

// The three characters of each cell in a grid of five by five, in reading order.
fn Screen.grid_at(self, left: Int, top: Int) -> List<List<Char>> {
  List.filled_by(25, cell => @text_at(left + cell % 5 * 3, top + cell / 5, 3).char_list())
}

pub fn Screen.movement_at(self, left: Int, top: Int) -> Movement {
  outward_arrows = "..... .↖↑↗. .←.→. .↙↓↘. .....".replace(" ", "").char_list()
  var movement = Movement.blank()
  for cell, drawn in @grid_at(left, top) {
    if cell == 12 or drawn[1] == '·' { continue }
    expect drawn[1] is '●' | '◆' or drawn[1] == outward_arrows[cell]
    movement.set(
      cell,
      if drawn[1] == '●' { :step } else if drawn[1] == '◆' { :jump } else { :slide },
    )
  }

  movement
}

// The player's table.
pub fn Screen.guess(self) -> Movement { @movement_at(1, 4) }

pub fn Screen.cursor(self) -> Cell {
  cells = @grid_at(1, 4)
  expect cells.count(drawn => drawn[0] == '[') == 1
  cells.find_where(drawn => drawn[0] == '[' and drawn[2] == ']') else panic("there's no cursor")
}

// `signs` has a symbol for each square, and a dot where a piece has none.
pub data DrawnBoard { title: Text, board: Board, signs: Text, outcome: Text }

pub fn Screen.board_at(self, left: Int, top: Int) -> DrawnBoard {
  expect @words_at(left, top + 1, 15) == "5  4  3  2  1"
  for row, rank in "abcde".char_list() { expect @text_at(left + 16, top + 2 + row) == "{rank}" }

  var picture = "", signs = ""
  for drawn in @grid_at(left, top + 2) {
    if drawn[0] == ' ' {
      expect drawn[2] == ' '
      picture.add(".")
      signs.push_char(drawn[1])
      continue
    }

    // board_of takes any king for the defenders', so its side is checked here.
    expect drawn[0] == '▽' or (drawn[0] == '▲' and drawn[1] != 'K')
    defender = if drawn[1] == '?' { '!' } else { drawn[1].lower_ascii() }
    picture.push_char(if drawn[0] == '▲' { drawn[1] } else { defender })
    signs.push_char(if drawn[2] == ' ' { '·' } else { drawn[2] })
  }

  DrawnBoard {
    title: @words_at(left, top, 15),
    board: board_of(picture),
    signs,
    outcome: @words_at(left, top + 7, 17),
  }
}

// Where each of the six boards has its top left corner.
const board_corners: List<(Int, Int)> = [(23, 2), (42, 2), (61, 2), (23, 11), (42, 11), (61, 11)]

pub fn Screen.boards(self) -> List<DrawnBoard> {
  board_corners
    .filter(((left, top)) => not @text_at(left, top, 15).is_blank())
    .map(((left, top)) => @board_at(left, top))
}

// The squares of a board that are picked out as the ones that the cursor points at.
pub fn Screen.aimed_squares(self, index: Int) -> List<Int> {
  (left, top) = board_corners[index]
  List
    .filled_by(25, square => square)
    .filter(square => { @underlines[top + 2 + square / 5][left + square % 5 * 3 + 2] })
}

// The indexes of the boards that have a pointer before their titles.
pub fn Screen.pointed_boards(self) -> List<Int> {
  var pointed = List<Int>()
  for index, (left, top) in board_corners {
    if @text_at(left - 2, top) == "▸" { pointed.push(index) }
  }

  pointed
}

pub fn Screen.explanation(self) -> Text { @words_at(0, 20, 80) }

// What the teacher says about the puzzle, which may take two rows.
pub fn Screen.comment(self) -> Text { "{"{@words_at(10, 21, 70)} {@words_at(10, 22, 70)}".trim()}" }

// The record's rows, with one space between their words.
pub fn Screen.record_rows(self) -> List<Text> {
  List
    .filled_by(20, index => @text_at(0, 3 + index, 80).words().list().join(" "))
    .filter(row => not row.is_empty())
}

table symbol_for(sign: Str) -> Str {
  "quiet"          => "·"
  "known_threat"   => "+"
  "unknown_threat" => "×"
  "escape"         => "○"
  "rescue"         => "□"
  else             => panic("{sign} isn't a sign")
}

// What a board should look like, by the plain model.
pub fn modeled_board(number: Int, board: Board, label: Str, guess: Movement) -> DrawnBoard {
  var signs = ""
  for square, sign in model.signs(board, guess) {
    signs.add(if square == board.king and sign != "quiet" { "!" } else { symbol_for(sign) })
  }

  verdict = model.verdict(board, guess)
  outcome = if verdict == label { "✓ {verdict}" } else { "✗ now {verdict}" }
  DrawnBoard { title: "{number} {label.upper_ascii()}", board, signs, outcome }
}

// Checks that the boards are the puzzle's, as they come out under the table that's drawn by them.
pub fn expect_boards(shown: Screen, puzzle: Puzzle) {
  boards = shown.boards()
  guess = shown.guess()
  expect boards.size == puzzle.examples.size
  for index, example in puzzle.examples {
    expect boards[index] == modeled_board(index + 1, example.board, example.label.name, guess)
  }
}

// Checks that this board is pointed at, and that it's the one that the teacher explains.
pub fn expect_focus(shown: Screen, index: Int) {
  explanation = model.explanation(shown.boards()[index].board, shown.guess())
  expect shown.pointed_boards() == [index]
  expect shown.explanation() == "Board {index + 1}: {explanation}"
}
