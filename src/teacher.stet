// What the teacher says.
import ./attempt { Attempt }

// About the puzzle as a whole.
pub fn comment(attempt: Attempt) -> Text {
  if not attempt.is_solved() { return attempt.puzzle.lesson.advice }

  spare = attempt.guess.mark_count() - attempt.puzzle.par()
  if spare > 0 {
    fewer = spare.with_noun("mark", "marks")
    "Solved! It can be done with {fewer} fewer. Keep trying, or press n to go on."
  } else if attempt.guess == attempt.puzzle.answer {
    "Solved at par! That is the very piece I had in mind. Press n to go on."
  } else {
    "Solved at par! Mine was another piece, but yours is as good. Press n to go on."
  }
}
