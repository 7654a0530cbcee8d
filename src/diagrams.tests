// Boards and tables for tests, written as pictures.
import ./board { Board, Square, square_count, square_name }
import ./piece { Kind, Piece }

// Reads five rows from the top. Capitals and ? are attackers. Small letters are defenders, and so
// is !, the unknown piece on the king's side.
pub fn board_of(picture: Str) -> Board {
  symbols = picture.bytes.filter(byte => not byte.is_space())
  expect symbols.size == square_count
  var board = Board.with_king(symbols.find('k') else panic("there's no king"))
  for square, symbol in symbols {
    if symbol is '.' | 'k' { continue }
    letter = if symbol == '!' { "?" } else { "{Char(symbol)}".upper_ascii() }
    kind = Kind.all.first_where(each => each.letter == letter) else panic("{letter} isn't a piece")
    side: piece.Side = if symbol is 'a'..='z' | '!' { :defender } else { :attacker }
    board.place(square, Piece { side, kind })
  }

  board
}

pub fn square_named(name: Str) -> Square {
  for square in 0..square_count {
    if square_name(square) == name { return square }
  }

  panic("{name} isn't a square")
}
