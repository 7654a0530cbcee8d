// Draws one labeled board, with its threats and escapes under the player's table.
import extra/tui { Frame, Style }
import ./board { Board, Square, board_width, column_of, row_of, square_count, square_name }
import ./example { Example }
import ./movement { Cell, Movement, offset_of }
import ./palette
import ./piece { Piece }
import ./rules { judge, offset_between }
import ./signs { Sign, sign_at }

const square_width = 3

pub table sign_look(sign: Sign) -> (Str, Style) {
  :quiet          => ("·", palette.empty_square)
  :known_threat   => ("+", palette.known_threat)
  :unknown_threat => ("×", palette.unknown_threat)
  :escape         => ("○", palette.way_out)
  :rescue         => ("□", palette.way_out)
}

// Draws eight rows, from (left, top): the label, the board, and how it comes out now.
pub fn draw(
  edit frame: Frame,
  left: Int,
  top: Int,
  number: Int,
  example: Example,
  guess: Movement,
  cursor: Cell,
) {
  frame.put(left, top, "{number} {example.label.name.upper_ascii()}", palette.heading)
  for line in 0..board_width {
    file = square_name(line)[..1]
    rank = square_name(line * board_width)[1..]
    frame.put(left + line * square_width + 1, top + 1, file, palette.muted)
    frame.put(left + board_width * square_width + 1, top + 2 + line, rank, palette.muted)
  }

  for square in 0..square_count {
    column = left + column_of(square) * square_width
    row = top + 2 + row_of(square)
    sign = sign_at(example.board, guess, square)
    is_aimed = is_aimed_at(example.board, cursor, square)
    draw_square(edit frame, column, row, example.board.squares[square], sign, is_aimed)
  }

  verdict = judge(example.board, guess)
  if verdict == example.label {
    frame.put(left, top + 7, "✓ {verdict.name}", palette.right)
  } else {
    frame.put(left, top + 7, "✗ now {verdict.name}", palette.wrong)
  }
}

// A piece is drawn as its side, its letter and the square's sign.
fn draw_square(
  edit frame: Frame,
  column: Int,
  row: Int,
  piece: Piece?,
  sign: Sign,
  is_aimed: Bool,
) {
  (symbol, sign_style) = sign_look(sign)
  style = if is_aimed { palette.aimed_at(sign_style) } else { sign_style }
  standing = piece else {
    frame.put(column, row, " {symbol} ", style)
    return
  }

  name = "{if standing.side is :attacker { "▲" } else { "▽" }}{standing.kind.letter}"
  suffix = if sign is :quiet { " " } else if standing.kind is :king { "!" } else { symbol }
  frame.put(column, row, name, piece_style(standing, style))
  frame.put(column + 2, row, suffix, style)
}

fn piece_style(standing: Piece, square_style: Style) -> Style {
  if standing.kind is :king { return palette.king }
  if standing.kind is :unknown { return palette.unknown_piece(standing.side) }
  Style { ..palette.known_piece(standing.side), background: square_style.background }
}

// Whether the table's cursor points at this square, from one of the unknown pieces.
fn is_aimed_at(board: Board, cursor: Cell, square: Square) -> Bool {
  for from, standing in board.squares {
    if standing is some(found) and found.kind is :unknown {
      if offset_between(found.side, from, square) == offset_of(cursor) { return true }
    }
  }

  false
}
