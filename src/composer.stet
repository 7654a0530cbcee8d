// Composes a checkmate for a given table: the unknown piece gives check, known pieces are added
// until the king has no reply, and those that turn out to be idle are taken off again.
import random { Rng }
import ./board { Board, Square, board_width, column_of, distance, row_of, square_count }
import ./laws
import ./movement { Movement }
import ./piece { Kind, Piece }
import ./rules { is_king_attacked, judge, legal_replies }

// How many unknown pieces each side has, besides the one that gives check.
pub data Extras { attackers: Size, defenders: Size }

const placements_to_try = 60

const unknown_attacker = Piece { side: :attacker, kind: :unknown }

// The known pieces of one shogi set, with only some of its pawns. Drawing from it favors the weak
// pieces, which leave more for the unknown one to do.
const piece_box: List<Kind> = List.filled(6, Kind.pawn)
  + List.filled(4, Kind.lance)
  + List.filled(4, Kind.knight)
  + List.filled(4, Kind.silver)
  + List.filled(4, Kind.gold)
  + List.filled(2, Kind.bishop)
  + List.filled(2, Kind.rook)

// Returns a board that's checkmate under `guess`, and safe if the unknown piece can't move. Returns
// none if this try came to nothing, as many do.
pub fn compose_mate(edit rng: Rng, guess: Movement, extras: Extras, max_pieces: Size) -> Board? {
  claim if result is some(mate) { laws.is_fit_to_set(mate) }

  var board = try give_check(edit rng, guess)
  for _ in 0..extras.attackers { board = try add_near_king(edit rng, board, unknown_attacker) }
  for _ in 0..extras.defenders {
    board = try add_near_king(edit rng, board, Piece { side: :defender, kind: :unknown })
  }

  mate = without_idle_pieces(try close_escapes(edit rng, board, guess), guess)
  if mate.squares.count(standing => standing is not none) <= max_pieces { mate } else { none }
}

fn give_check(edit rng: Rng, guess: Movement) -> Board? {
  claim if result is some(board) { laws.is_legal_position(board) }

  alone = Board.with_king(rng.below(square_count))
  checks = empty_squares(alone)
    .map(square => alone.with_piece(square, unknown_attacker))
    .filter(board => is_king_attacked(board, guess))
  rng.choice(checks)
}

fn empty_squares(board: Board) -> List<Square> {
  var squares = List<Square>()
  for square in 0..square_count {
    if board.is_empty_at(square) { squares.push(square) }
  }

  squares
}

// A defender stands within two squares of the king, and an attacker within three.
fn add_near_king(edit rng: Rng, board: Board, added: Piece) -> Board? {
  proved require laws.is_legal_position(board)
    and (added.kind is :unknown or is_left_in_box(board, added.kind))
  claim if result is some(larger) { laws.is_legal_position(larger) }

  radius = if added.side is :defender { 2 } else { 3 }
  squares = empty_squares(board).filter(square => {
    distance(square, board.king) <= radius and may_stand(board, added, square)
  })

  board.with_piece(try rng.choice(squares), added)
}

// Shogi allows no piece where it could never move again, and no two pawns of a side on one file.
fn may_stand(board: Board, added: Piece, square: Square) -> Bool {
  rows_ahead = match added.side {
    :attacker => row_of(square)
    :defender => board_width - 1 - row_of(square)
  }

  match added.kind {
    :pawn => rows_ahead >= 1 and not has_on_file(board, added, column_of(square))
    :lance => rows_ahead >= 1
    :knight => rows_ahead >= 2
    :king | :rook | :bishop | :gold | :silver | :unknown => true
  }
}

fn has_on_file(board: Board, wanted: Piece, column: Int) -> Bool {
  for square, standing in board.squares {
    if column_of(square) == column and standing == wanted { return true }
  }

  false
}

// Tries known pieces at random, and keeps each that leaves the defenders fewer replies.
fn close_escapes(edit rng: Rng, start: Board, guess: Movement) -> Board? {
  proved require laws.is_legal_position(start)
  claim if result is some(mate) { laws.is_fit_to_set(mate) }

  var board = start, reply_count = legal_replies(start, guess).size
  for _ in 0..placements_to_try {
    if reply_count == 0 { break }
    side: piece.Side = if rng.chance(0.6) { :attacker } else { :defender }
    kind = piece_box[rng.below(piece_box.size)]
    if not is_left_in_box(board, kind) { continue }
    tried = add_near_king(edit rng, board, Piece { side, kind }) else continue
    if is_king_attacked(tried, Movement.blank()) or not is_king_attacked(tried, guess) { continue }

    remaining = legal_replies(tried, guess).size
    if remaining < reply_count { (board, reply_count) = (tried, remaining) }
  }

  if is_mate_by_unknown(board, guess) { board } else { none }
}

fn is_left_in_box(board: Board, kind: Kind) -> Bool {
  claim if result {
    kind is not :king and laws.count_of_kind(board, kind) < laws.count_in_set(kind)
  }

  board.squares.count(standing => standing?.kind == kind) < piece_box.count(each => each == kind)
}

fn is_mate_by_unknown(board: Board, guess: Movement) -> Bool {
  judge(board, guess) is :checkmate and not is_king_attacked(board, Movement.blank())
}

fn without_idle_pieces(mate: Board, guess: Movement) -> Board {
  proved require laws.is_fit_to_set(mate)
  claim laws.is_fit_to_set(result)

  var board = mate
  for square, standing in mate.squares {
    if standing is some(known) and known.kind is not :king | :unknown {
      if is_mate_by_unknown(board.without(square), guess) { board = board.without(square) }
    }
  }

  board
}
