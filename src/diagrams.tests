// Boards and tables for tests, from pictures or at random.
import random
import ./board { Board, Square, square_count, square_name }
import ./movement { Movement, cell_count }
import ./piece { Kind, Piece }

// Reads five rows from the top. Capitals and ? are attackers. Small letters are defenders, and so
// is !, the unknown piece on the king's side.
pub fn board_of(picture: Str) -> Board {
  symbols = picture.bytes.filter(byte => not byte.is_space())
  expect symbols.size == square_count
  var board = Board.with_king(symbols.find('k') else panic("there's no king"))
  for square, symbol in symbols {
    if symbol is '.' | 'k' { continue }
    letter = if symbol == '!' { "?" } else { "{Char(symbol)}".upper_ascii() }
    kind = Kind.all.first_where(each => each.letter == letter) else panic("{letter} isn't a piece")
    side: piece.Side = if symbol is 'a'..='z' | '!' { :defender } else { :attacker }
    board = board.with_piece(square, Piece { side, kind })
  }

  board
}

pub fn square_named(name: Str) -> Square {
  for square in 0..square_count {
    if square_name(square) == name { return square }
  }

  panic("{name} isn't a square")
}

// Anything from a lone king to a full board, with more attackers than defenders.
pub fn random_board(edit rng: random.Rng) -> Board {
  var board = Board.with_king(rng.below(square_count))
  kinds = Kind.all.filter(kind => kind is not :king) + [:unknown, :unknown]
  for _ in 0..rng.below(40) {
    square = rng.below(square_count)
    side: piece.Side = if rng.chance(0.6) { :attacker } else { :defender }
    kind = kinds[rng.below(kinds.size)]
    if board.is_empty_at(square) { board = board.with_piece(square, Piece { side, kind }) }
  }

  board
}

pub fn random_movement(edit rng: random.Rng) -> Movement {
  var movement = Movement.blank()
  for _ in 0..rng.below(30) { movement.cycle(rng.below(cell_count)) }
  movement
}
