// The teacher's course: what each puzzle asks for, by its number.
import ./composer { Extras }
import ./example { Example }
import ./movement { Mark, Movement }
import ./piece { Piece, Side }
import ./rules { Verdict }

// Puzzles count from 1.
pub type PuzzleNumber = Int where it >= 1

pub table Lesson | par: Size | board_count: Size | max_pieces: Size | title: Str    | advice: Str {
  first_steps    | 2         | 3                 | 4                | "First steps" | "This piece has lost its name. Mark its steps in the table until every board comes out as I have labeled it."
  more_steps     | 3         | 4                 | 5                | "More steps"  | "To make checkmate, cover every escape. To make only check, leave one open."
  slides         | 3         | 4                 | 6                | "Slides"      | "Mark a step again and it becomes a slide, which runs until it meets a piece."
  jumps          | 4         | 5                 | 6                | "Jumps"       | "The outer cells of the table are jumps. Nothing can block those."
  pairs          | 5         | 6                 | 7                | "A pair"      | "Two pieces may share the one table. Which of them should do the work?"
  both_sides     | 6         | 6                 | 8                | "Both sides"  | "Now the king may have one too, facing you. Each mark you make helps it as well."
}

pub table lesson_for(number: PuzzleNumber) -> Lesson {
  1      => :first_steps
  2      => :more_steps
  3..=4  => :slides
  5..=7  => :jumps
  8..=11 => :pairs
  else   => :both_sides
}

// The kinds of mark in the teacher's table, which has at least one of the last kind.
pub fn Lesson.marks(self) -> List<Mark> {
  match self {
    :first_steps | :more_steps => [:step]
    :slides => [:step, :slide]
    :jumps | :pairs | :both_sides => [:step, :slide, :jump]
  }
}

pub fn Lesson.has_taught(self, movement: Movement) -> Bool {
  taught = @marks()
  movement.marks.all(mark => mark is :blank or taught.has(mark))
}

// The most unknown pieces that a board may have, besides the one that gives check.
pub fn Lesson.extras(self) -> Extras {
  match self {
    :first_steps | :more_steps | :slides | :jumps => Extras { attackers: 0, defenders: 0 }
    :pairs => Extras { attackers: 1, defenders: 0 }
    :both_sides => Extras { attackers: 1, defenders: 1 }
  }
}

// Whether the table has the lesson's newest kind of mark, and its extra pieces are on some board.
pub fn Lesson.is_shown_by(self, answer: Movement, examples: [Example]) -> Bool {
  kinds = @marks()
  most = @extras()
  answer.marks.has(kinds[kinds.size - 1])
    and has_unknowns(examples, :attacker, 1 + most.attackers)
    and has_unknowns(examples, :defender, most.defenders)
}

fn has_unknowns(examples: [Example], side: Side, wanted: Int) -> Bool {
  unknown = Piece { side, kind: :unknown }
  examples.any(example => example.board.squares.count(standing => standing == unknown) >= wanted)
}

// A label for each board. Every puzzle has all three.
pub fn Lesson.labels(self) -> List<Verdict> {
  all: List<Verdict> = [:checkmate, :check, :safe, :checkmate, :check, :checkmate]
  copy all[..@board_count]
}
