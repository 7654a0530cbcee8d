// What the pieces attack, and whether the king can get away. It's always the defenders' turn.
// Throughout, `guess` is the unknown piece's movement table.
import ./board { Board, Move, Square, board_width, column_of, distance, row_of, square_count }
import ./laws
import ./movement { Movement, Offset }
import ./piece { Side }

pub type Verdict = safe | check | checkmate

// Where `to` lies as it's seen by a piece of this side on `from`.
pub fn offset_between(side: Side, from: Square, to: Square) -> Offset {
  right = column_of(to) - column_of(from)
  up = row_of(from) - row_of(to)
  match side {
    :attacker => Offset { right, forward: up }
    :defender => Offset { right: -right, forward: -up }
  }
}

spec fn is_straight(from: Square, to: Square) -> Bool {
  across = to % 5 - from % 5
  down = to / 5 - from / 5
  across == 0 or down == 0 or across == down or across == -down
}

// Whether the squares share a rank, a file or a diagonal, with nothing between them.
fn is_open_line(board: Board, from: Square, to: Square) -> Bool {
  claim result == (is_straight(from, to) and not laws.is_blocked(board, from, to))

  across = column_of(to) - column_of(from)
  down = row_of(to) - row_of(from)
  if across != 0 and down != 0 and across.abs() != down.abs() { return false }

  stride = down.sign() * board_width + across.sign()
  for steps in 1..distance(from, to) {
    if not board.is_empty_at(from + steps * stride) { return false }
  }

  true
}

// Whether there's a piece on `from` whose table takes it to `to`, whoever stands there.
pub fn reaches(board: Board, guess: Movement, from: Square, to: Square) -> Bool {
  claim result == laws.can_reach(board, guess, from, to)

  // Only a jump ever passes over a piece.
  claim if result and laws.is_blocked(board, from, to) {
    board.squares[from] is some(jumper)
      and jumper.kind.movement(guess).mark_at(offset_between(jumper.side, from, to)) is :jump
  }

  mover = board.squares[from] else return false
  moves = mover.kind.movement(guess)
  offset = offset_between(mover.side, from, to)
  if moves.mark_at(offset) is not :blank { return true }

  direction = Offset { right: offset.right.sign(), forward: offset.forward.sign() }
  moves.mark_at(direction) is :slide and is_open_line(board, from, to)
}

pub fn threatens(board: Board, guess: Movement, from: Square, to: Square) -> Bool {
  board.has_side_at(:attacker, from) and reaches(board, guess, from, to)
}

pub fn is_king_attacked(board: Board, guess: Movement) -> Bool {
  claim result == laws.is_in_check(board, guess)

  for from in 0..square_count {
    if threatens(board, guess, from, board.king) { return true }
  }

  false
}

// Whether a defender can make this move, and the king isn't attacked afterward.
pub fn is_legal_reply(board: Board, guess: Movement, move: Move) -> Bool {
  claim result == laws.is_way_out(board, guess, move.from, move.to)

  board.has_side_at(:defender, move.from)
    and not board.has_side_at(:defender, move.to)
    and reaches(board, guess, move.from, move.to)
    and not is_king_attacked(board.after(move), guess)
}

pub fn legal_replies(board: Board, guess: Movement) -> List<Move> {
  claim every move: Move {
    result.has(move) == laws.is_way_out(board, guess, move.from, move.to)
  }

  var replies = List<Move>()
  for from in 0..square_count {
    for to in 0..square_count {
      invariant every move: Move {
        is_tried = move.from < from or (move.from == from and move.to < to)
        replies.has(move) == (is_tried and laws.is_way_out(board, guess, move.from, move.to))
      }

      if is_legal_reply(board, guess, Move { from, to }) { replies.push(Move { from, to }) }
    }
  }

  replies
}

// This stops at the first reply, which matters to a search through many tables.
fn has_legal_reply(board: Board, guess: Movement) -> Bool {
  claim result == laws.has_way_out(board, guess)

  for from in 0..square_count {
    if not board.has_side_at(:defender, from) { continue }
    for to in 0..square_count {
      if is_legal_reply(board, guess, Move { from, to }) { return true }
    }
  }

  false
}

pub fn judge(board: Board, guess: Movement) -> Verdict {
  claim (result is :safe) == not laws.is_in_check(board, guess)
  claim (result is :checkmate)
    == (laws.is_in_check(board, guess) and not laws.has_way_out(board, guess))

  if not is_king_attacked(board, guess) { return :safe }
  if has_legal_reply(board, guess) { :check } else { :checkmate }
}
