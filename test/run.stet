// Plays a puzzle of the largest size in the built program, from whatever seed it picks.
import ./typist { Typist }

fn main() {
  var game = Typist.start()
  game.wait_for("0 marks, par 2")
  game.press("n".repeat(11))
  game.wait_for("0 marks, par 6")
  game.press(" ")
  game.wait_for("1 mark,")
  game.press("utttttt")
  game.wait_for("Solved at par")
  game.press("c")
  game.wait_for("0 marks, par 6")
  game.hold('a')
  game.wait_for("Solved at par")
  game.press("n")
  game.wait_for("Puzzle 13")

  // It keeps up with any key that's held. Both n and p pass over puzzles that haven't been seen.
  for key in "nphjkl xcbaut\t1?r".chars { game.hold(key) }
  game.wait_for("Puzzle 13")

  // Holding n skips ahead without a long wait.
  game.press("n".repeat(500))
  game.wait_for("Puzzle 513")
  game.press("q")
  game.wait_for_exit(0)
}
