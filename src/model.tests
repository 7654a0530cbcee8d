// A slow, plain shogi for tests to compare with. It walks each piece's moves over a map of the
// board, and calls none of the program's rules.
import ./board { Board }
import ./movement { Movement }
import ./piece { Kind, Piece, Side }

type Point = (Int, Int)  // column, row
type Position = Map<Point, Piece>

// A way to move, for a piece that faces the top, where rows count down.
data Way { column: Int, row: Int, repeats: Bool }

fn ways(points: [Point], repeats: Bool) -> List<Way> {
  points.map(((column, row)) => Way { column, row, repeats })
}

fn ways_of(kind: Kind, guess: Movement) -> List<Way> {
  straight = [(0, -1), (0, 1), (-1, 0), (1, 0)]
  diagonal = [(-1, -1), (1, -1), (-1, 1), (1, 1)]
  match kind {
    :king => ways(straight, false) + ways(diagonal, false)
    :rook => ways(straight, true)
    :bishop => ways(diagonal, true)
    :gold => ways(straight, false) + ways([(-1, -1), (1, -1)], false)
    :silver => ways(diagonal, false) + ways([(0, -1)], false)
    :knight => ways([(-1, -2), (1, -2)], false)
    :lance => ways([(0, -1)], true)
    :pawn => ways([(0, -1)], false)
    :unknown => {
      var found = List<Way>()
      for cell, mark in guess.marks {
        if mark is :blank { continue }
        found.push(Way { column: cell % 5 - 2, row: cell / 5 - 2, repeats: mark is :slide })
      }

      found
    }
  }
}

// Where each of a side's pieces can get to, even if one of its own stands there.
fn attacks_of(position: Position, side: Side, guess: Movement) -> List<(Point, Point)> {
  var attacks = List<(Point, Point)>()
  facing = if side is :attacker { 1 } else { -1 }
  for from, mover in position {
    if mover.side != side { continue }
    for way in ways_of(mover.kind, guess) {
      var to = from
      loop {
        to = (to.0 + facing * way.column, to.1 + facing * way.row)
        if not (0 <= to.0 < 5 and 0 <= to.1 < 5) { break }
        attacks.push_unique((from, to))
        if position.has(to) or not way.repeats { break }
      }
    }
  }

  attacks
}

fn moves_of(position: Position, side: Side, guess: Movement) -> List<(Point, Point)> {
  attacks_of(position, side, guess).filter(((_, to)) => position.get(to)?.side != side)
}

fn moved(position: Position, from: Point, to: Point) -> Position {
  var next = copy position
  next[to] = next.swap_remove(from) else panic("nothing moved")
  next
}

fn can_take_king(position: Position, guess: Movement) -> Bool {
  moves_of(position, :attacker, guess).any(((_, to)) => position.get(to)?.kind == :king)
}

fn point_of(square: Int) -> Point { (square % 5, square / 5) }
fn square_at(point: Point) -> Int { point.1 * 5 + point.0 }

fn position_of(board: Board) -> Position {
  var position = Position()
  for square, standing in board.squares {
    if standing is some(found) { position[point_of(square)] = found }
  }

  position
}

// The defenders' legal moves, as sorted pairs of squares.
pub fn replies(board: Board, guess: Movement) -> List<(Int, Int)> {
  position = position_of(board)
  var found = List<(Int, Int)>()
  for (from, to) in moves_of(position, :defender, guess) {
    if can_take_king(moved(position, from, to), guess) { continue }
    found.push((square_at(from), square_at(to)))
  }

  found.sorted()
}

pub fn verdict(board: Board, guess: Movement) -> Str {
  if not can_take_king(position_of(board), guess) { return "safe" }
  if replies(board, guess).is_empty() { "checkmate" } else { "check" }
}

// The name of each square's sign, in reading order.
pub fn signs(board: Board, guess: Movement) -> List<Text> {
  position = position_of(board)
  king = point_of(board.king)
  ways_out = replies(board, guess)
  is_check = can_take_king(position, guess)
  defenders_moves = moves_of(position, :defender, guess)
  attacks = attacks_of(position, :attacker, guess)
  List.filled_by(25, square => {
    point = point_of(square)
    if ways_out.has((board.king, square)) { return "escape" }
    if is_check and ways_out.any(((_, to)) => to == square) { return "rescue" }
    if not defenders_moves.has((king, point)) { return threat(position, attacks, point) }

    stepped = moved(position, king, point)
    threat(stepped, attacks_of(stepped, :attacker, guess), point)
  })
}

fn threat(position: Position, attacks: [(Point, Point)], point: Point) -> Text {
  kinds =
    attacks.filter(((_, to)) => to == point).filter_map(((from, _)) => position.get(from)?.kind)
  if kinds.has(:unknown) { return "unknown_threat" }
  if kinds.is_empty() { "quiet" } else { "known_threat" }
}

// The squares that the unknown pieces of both sides would reach by a step or a jump in this cell.
pub fn aimed_squares(board: Board, cell: Int) -> List<Int> {
  var found = List<Int>()
  for (column, row), standing in position_of(board) {
    if standing.kind is not :unknown { continue }
    facing = if standing.side is :attacker { 1 } else { -1 }
    to = (column + facing * (cell % 5 - 2), row + facing * (cell / 5 - 2))
    if 0 <= to.0 < 5 and 0 <= to.1 < 5 { found.push_unique(square_at(to)) }
  }

  found.sorted()
}

fn name_of(square: Int) -> Text {
  "{"54321".char_list()[square % 5]}{"abcde".char_list()[square / 5]}"
}

fn piece_on(board: Board, square: Int) -> Text {
  standing = board.squares[square] else panic("nothing is there")
  "{standing.kind.letter}{name_of(square)}"
}

// What the teacher should say about a board.
pub fn explanation(board: Board, guess: Movement) -> Text {
  checkers = attacks_of(position_of(board), :attacker, guess)
    .filter(((_, to)) => to == point_of(board.king))
    .map(((from, _)) => piece_on(board, square_at(from)))
  check = match checkers {
    [] => return "Nothing attacks the king on {name_of(board.king)}."
    [only] => "Check by {only}"
    [first, second] => "Check by {first} and {second}"
    else => "Check by {checkers.size} pieces"
  }

  moves = replies(board, guess).map(((from, to)) => {
    "{piece_on(board, from)}{if board.squares[to] is none { "-" } else { "x" }}{name_of(to)}"
  })

  match moves.size {
    0 => "{check}, and no reply gets out of it."
    1..=3 => "{check}. Replies: {moves.join(", ")}."
    else => "{check}. Replies: {moves[..3].join(", ")} and {moves.size - 3} more."
  }
}

// Whether a game of shogi could have the known pieces where they are. One that has no move even on
// an empty board could never move again.
pub fn is_legal_position(board: Board) -> Bool {
  var left_in_set =
    Map.of_pairs([("K", 1), ("R", 2), ("B", 2), ("G", 4), ("S", 4), ("N", 4), ("L", 4), ("P", 18)])
  var pawn_files = List<(Side, Int)>()
  for point, standing in position_of(board) {
    if standing.kind is :unknown { continue }
    edit left = left_in_set.get(standing.kind.letter) else panic("it isn't in the set")
    left -= 1
    if left < 0 { return false }

    alone = Map.of_pairs([(point, standing)])
    if moves_of(alone, standing.side, Movement.blank()).is_empty() { return false }

    if standing.kind is not :pawn { continue }
    if pawn_files.has((standing.side, point.0)) { return false }
    pawn_files.push((standing.side, point.0))
  }

  true
}
