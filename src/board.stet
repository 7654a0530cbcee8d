// A position on a board of five by five squares. There's one king, which is the defenders'.
import ./piece { Piece }

pub const board_width = 5
pub const square_count = 25

// Squares are numbered in reading order.
pub type Square = Int where 0 <= it < square_count

pub data Move { from: Square, to: Square }

pub fn column_of(square: Square) -> Int { square % board_width }
pub fn row_of(square: Square) -> Int { square / board_width }

// How many king's moves apart two squares are.
pub fn distance(a: Square, b: Square) -> Int {
  max((column_of(a) - column_of(b)).abs(), (row_of(a) - row_of(b)).abs())
}

// As in shogi, files count from the right and ranks from the top, so the top left square is 5a.
pub fn square_name(square: Square) -> Text {
  "{board_width - column_of(square)}{Char(u8('a' + row_of(square)))}"
}

const the_king = Piece { side: :defender, kind: :king }

pub type Board { pub readonly squares: [Piece?; square_count], pub readonly king: Square }
  claim @squares[@king] == the_king
  claim every square in 0..square_count {
    if @squares[square] is some(piece) and piece.kind is :king { square == @king }
  }

pub Board is Equal

pub fn Board.with_king(king: Square) -> Board {
  var squares: [Piece?; square_count] = [none; square_count]
  squares[king] = the_king
  Board { squares, king }
}

pub fn Board.is_empty_at(self, square: Square) -> Bool { @squares[square] is none }

pub fn Board.has_side_at(self, side: piece.Side, square: Square) -> Bool {
  @squares[square] is some(standing) and standing.side == side
}

pub fn Board.with_piece(self, square: Square, placed: Piece) -> Board {
  require @is_empty_at(square) and placed.kind is not :king

  var squares = @squares
  squares[square] = placed
  Board { squares, king: @king }
}

// The position after a move, which captures whatever stood on its last square.
pub fn Board.after(self, move: Move) -> Board {
  require not @is_empty_at(move.from) and move.to != @king and move.to != move.from
  claim result.squares[move.to] == @squares[move.from] and result.squares[move.from] is none
  claim every other in 0..square_count {
    if other != move.from and other != move.to { result.squares[other] == @squares[other] }
  }

  var squares = @squares
  squares[move.to] = @squares[move.from]
  squares[move.from] = none
  Board { squares, king: if move.from == @king { move.to } else { @king } }
}

pub fn Board.without(self, square: Square) -> Board {
  require square != @king

  var squares = @squares
  squares[square] = none
  Board { squares, king: @king }
}
