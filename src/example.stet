// A board with the teacher's label.
import ./board { Board }
import ./movement { Movement }
import ./rules { Verdict, judge }

pub data Example { board: Board, label: Verdict }

pub fn Example.agrees_with(self, guess: Movement) -> Bool { judge(@board, guess) == @label }

// Whether every board comes out as labeled.
pub fn fits(examples: [Example], guess: Movement) -> Bool {
  claim result == every example in examples { judge(example.board, guess) == example.label }

  examples.all(example => example.agrees_with(guess))
}
