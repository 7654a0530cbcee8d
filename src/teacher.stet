// What the teacher says.
import ./attempt { Attempt }
import ./board { Board, Move, Square, square_count, square_name }
import ./course { max_stars }
import ./movement { Movement }
import ./rules { judge, legal_replies, threatens }

// As many as fit on one row.
const max_moves_listed = 3

// About the puzzle as a whole.
pub fn comment(attempt: Attempt) -> Text {
  if not attempt.is_solved() { return attempt.puzzle.lesson.advice }

  spare = attempt.guess.mark_count() - attempt.puzzle.par()
  if spare > 0 {
    fewer = spare.with_noun("mark", "marks")
    "Solved! It can be done with {fewer} fewer. Keep trying, or press n to go on."
  } else if attempt.stars < max_stars {
    "Solved at par, with a little help. Press n to go on."
  } else if attempt.guess == attempt.puzzle.answer {
    "Solved at par! The very piece I had in mind. Press n to go on."
  } else {
    "Solved at par! Mine was another piece, but yours is as good. "
      + "Press a to see it, or n to go on."
  }
}

// Why a board comes out as it does under the player's table.
pub fn explain(board: Board, guess: Movement) -> Text {
  match judge(board, guess) {
    :safe => "Nothing attacks the king on {square_name(board.king)}."
    :check => {
      replies = legal_replies(board, guess).map(move => move_name(board, move))
      "Check by {checkers(board, guess)}. Replies: {short_list(replies)}."
    }
    :checkmate => "Check by {checkers(board, guess)}, and no reply gets out of it."
  }
}

fn checkers(board: Board, guess: Movement) -> Text {
  var names = List<Text>()
  for from in 0..square_count {
    if threatens(board, guess, from, board.king) { names.push(piece_name(board, from)) }
  }

  if names.size > 2 { "{names.size} pieces" } else { names.join(" and ") }
}

fn piece_name(board: Board, square: Square) -> Text {
  standing = board.squares[square] else panic("only an occupied square is named")
  "{standing.kind.letter}{square_name(square)}"
}

// Such as K3a-4a, or G2ax3b for a capture.
fn move_name(board: Board, move: Move) -> Text {
  joint = if board.is_empty_at(move.to) { "-" } else { "x" }
  "{piece_name(board, move.from)}{joint}{square_name(move.to)}"
}

fn short_list(names: [Text]) -> Text {
  listed = names.first_items(max_moves_listed).join(", ")
  unlisted = names.size - max_moves_listed
  if unlisted > 0 { "{listed} and {unlisted} more" } else { listed }
}
