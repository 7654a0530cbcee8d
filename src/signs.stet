// What each square of a board is shown as: threatened, a way out for the king, or neither.
import ./board { Board, Move, Square, distance, square_count }
import ./laws
import ./movement { Movement }
import ./rules { is_king_attacked, is_legal_reply, threatens }

pub type Sign =
  | quiet
  | known_threat    // Only known pieces attack it.
  | unknown_threat  // An unknown piece attacks it.
  | escape          // The king can move there.
  | rescue          // Another defender can end a check there, by a capture or a block.

// A square next to the king shows what the king would meet there.
spec fn position_shown_at(board: Board, square: Square) -> Board {
  if not laws.is_open_to_king(board, square) { return board }
  board.after(Move { from: board.king, to: square })
}

spec fn threat_sign(board: Board, guess: Movement, square: Square) -> Sign {
  if laws.is_attacked_by_unknown(board, guess, square) { return :unknown_threat }
  if laws.is_attacked(board, guess, square) { :known_threat } else { :quiet }
}

pub fn sign_at(board: Board, guess: Movement, square: Square) -> Sign {
  claim (result is :escape) == laws.is_way_out(board, guess, board.king, square)

  // Any other way out of a check is shown too, and nothing else is shown as one.
  claim if laws.is_in_check(board, guess) {
    (result is :escape | :rescue)
      == any from in 0..square_count { laws.is_way_out(board, guess, from, square) }
  } else {
    result is not :rescue
  }

  // Every other square shows its attackers, and an unknown one comes before the known ones.
  claim if result is not :escape | :rescue {
    result == threat_sign(position_shown_at(board, square), guess, square)
  }

  // A square that the king could step to never looks harmless unless it's marked as an escape.
  claim if laws.is_open_to_king(board, square) { result is not :quiet }

  // The king's own square shows a threat just when it's in check.
  claim if square == board.king {
    (result is :known_threat | :unknown_threat) == laws.is_in_check(board, guess)
  }

  king_move = Move { from: board.king, to: square }
  if is_legal_reply(board, guess, king_move) { return :escape }
  if is_king_attacked(board, guess) and has_reply_to(board, guess, square) { return :rescue }

  // The square behind the king is no escape from a slide, so it's shown as it would be if the king
  // stepped there.
  is_kings_step = distance(board.king, square) == 1 and not board.has_side_at(:defender, square)
  threat_to(if is_kings_step { board.after(king_move) } else { board }, guess, square)
}

fn has_reply_to(board: Board, guess: Movement, to: Square) -> Bool {
  for from in 0..square_count {
    if is_legal_reply(board, guess, Move { from, to }) { return true }
  }

  false
}

fn threat_to(board: Board, guess: Movement, square: Square) -> Sign {
  claim result == threat_sign(board, guess, square)

  var sign: Sign = :quiet
  for from in 0..square_count {
    if not threatens(board, guess, from, square) { continue }
    if board.squares[from]?.kind == :unknown { return :unknown_threat }
    sign = :known_threat
  }

  sign
}
