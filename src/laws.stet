// The rules of the game as claims state them. None of this runs. It follows each mark outward from
// the piece, where rules.stet works back from the target, so don't merge the two.
import ./board { Board, Move, Square, square_count }
import ./movement { Cell, Mark, Movement, cell_count }
import ./piece { Kind, Piece, Side }

// Whether going `times` times by a cell's displacement leads from one square to the other.
pub spec fn lands_on(side: Side, cell: Cell, times: Int, from: Square, to: Square) -> Bool {
  across = times * (cell % 5 - 2)
  down = times * (cell / 5 - 2)
  match side {
    :attacker => to % 5 == from % 5 + across and to / 5 == from / 5 + down
    :defender => to % 5 == from % 5 - across and to / 5 == from / 5 - down
  }
}

// Whether `middle` is on the straight line from one square to the other, and isn't at either end.
pub spec fn lies_between(from: Square, middle: Square, to: Square) -> Bool {
  (middle % 5 - from % 5) * (to / 5 - from / 5) == (middle / 5 - from / 5) * (to % 5 - from % 5)
    and min(from, to) < middle < max(from, to)
}

pub spec fn is_blocked(board: Board, from: Square, to: Square) -> Bool {
  any middle in 0..square_count {
    lies_between(from, middle, to) and board.squares[middle] is not none
  }
}

pub spec fn mark_carries(
  board: Board,
  side: Side,
  cell: Cell,
  mark: Mark,
  from: Square,
  to: Square,
) -> Bool {
  match mark {
    :blank => false
    :step | :jump => lands_on(side, cell, 1, from, to)
    :slide => (any times in 1..5 { lands_on(side, cell, times, from, to) })
      and not is_blocked(board, from, to)
  }
}

pub spec fn can_reach(board: Board, guess: Movement, from: Square, to: Square) -> Bool {
  mover = board.squares[from] else return false
  any cell in 0..cell_count {
    mark_carries(board, mover.side, cell, mover.kind.movement(guess).marks[cell], from, to)
  }
}

pub spec fn is_in_check(board: Board, guess: Movement) -> Bool {
  any from in 0..square_count {
    board.squares[from]?.side == :attacker and can_reach(board, guess, from, board.king)
  }
}

pub spec fn is_attacked(board: Board, guess: Movement, square: Square) -> Bool {
  any from in 0..square_count {
    board.squares[from]?.side == :attacker and can_reach(board, guess, from, square)
  }
}

pub spec fn is_attacked_by_unknown(board: Board, guess: Movement, square: Square) -> Bool {
  any from in 0..square_count {
    board.squares[from] == Piece { side: :attacker, kind: :unknown }
      and can_reach(board, guess, from, square)
  }
}

// Whether the square is next to the king, and none of its own pieces is in the way.
pub spec fn is_open_to_king(board: Board, square: Square) -> Bool {
  -1 <= square % 5 - board.king % 5 <= 1
    and -1 <= square / 5 - board.king / 5 <= 1
    and board.squares[square]?.side != :defender
}

pub spec fn is_way_out(board: Board, guess: Movement, from: Square, to: Square) -> Bool {
  board.squares[from]?.side == :defender
    and board.squares[to]?.side != :defender
    and can_reach(board, guess, from, to)
    and not is_in_check(board.after(Move { from, to }), guess)
}

pub spec fn has_way_out(board: Board, guess: Movement) -> Bool {
  any from in 0..square_count {
    any to in 0..square_count { is_way_out(board, guess, from, to) }
  }
}

pub spec fn count_of_kind(board: Board, kind: Kind) -> Int {
  board.squares.count(standing => standing?.kind == kind)
}

pub spec fn count_in_set(kind: Kind) -> Int {
  match kind {
    :king | :rook | :bishop => 2
    :gold | :silver | :knight | :lance => 4
    :pawn => 18
    :unknown => 0
  }
}

pub spec fn is_within_one_set(board: Board) -> Bool {
  every kind: Kind {
    kind is :unknown or count_of_kind(board, kind) <= count_in_set(kind)
  }
}

pub spec fn has_doubled_pawns(board: Board) -> Bool {
  any upper in 0..square_count {
    any lower in 0..square_count {
      upper < lower
        and upper % 5 == lower % 5
        and board.squares[upper]?.kind == :pawn
        and board.squares[upper] == board.squares[lower]
    }
  }
}

// Whether it's a pawn or a lance on its last rank, or a knight on one of its last two.
pub spec fn is_stranded(standing: Piece, square: Square) -> Bool {
  match (standing.kind, standing.side) {
    (:pawn | :lance, :attacker) => square < 5
    (:pawn | :lance, :defender) => square >= 20
    (:knight, :attacker) => square < 10
    (:knight, :defender) => square >= 15
    else => false
  }
}

pub spec fn has_stranded_piece(board: Board) -> Bool {
  any square in 0..square_count {
    board.squares[square] is some(standing) and is_stranded(standing, square)
  }
}

pub spec fn is_legal_position(board: Board) -> Bool {
  is_within_one_set(board) and not has_doubled_pawns(board) and not has_stranded_piece(board)
}

// A board that a puzzle may have: it's legal, and with an empty table nothing gives check.
pub spec fn is_fit_to_set(board: Board) -> Bool {
  is_legal_position(board) and not is_in_check(board, Movement.blank())
}
