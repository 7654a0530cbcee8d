// Types into the built program, PROGRAM, on a terminal of its own, and checks what it draws.
// It plays a puzzle of the largest size, from whatever seed the program picks.
import exec
import net
import settings
import tasks
import extra/tui

// Plays the program's output on `screen`, which is a terminal emulator, until that shows `text`.
fn wait_for(terminal: net.Conn, edit screen: tui.Pane, text: Str) {
  while not screen.frame(0).text().contains(text) {
    output = tasks.limit_waits(10s, () => terminal.next()) catch _ { none }
    _ = screen.push(output else panic("it didn't show {text}, but {screen.frame(0).text()}"))
  }
}

// Checks that the program soon answers after a key has been held down for a quarter of a minute.
fn hold(terminal: net.Conn, edit screen: tui.Pane, key: Char) {
  terminal.add("{"{key}".repeat(500)}?".bytes)
  wait_for(terminal, edit screen, "How to play")
  terminal.add("?".bytes)
  wait_for(terminal, edit screen, "HOW ? MOVES")
}

fn main() {
  program = settings.program("PROGRAM") else panic("PROGRAM isn't set")
  options = exec.Start {
    input: :terminal,
    output: :terminal,
    rows: 24,
    columns: 80,
    settings: [exec.EnvVar { name: "HOME", value: "." }],
    input_permit: exec.any_input(),
  }

  :started(child) = exec.start(program, options) else panic("it didn't start")
  terminal = Exec.stream(child, :input) else panic("it has no terminal")
  var screen = tui.Pane.new(80, 24, 0)
  wait_for(terminal, edit screen, "0 marks, par 2")
  terminal.add("n".repeat(11).bytes)
  wait_for(terminal, edit screen, "0 marks, par 6")
  terminal.add(" ".bytes)
  wait_for(terminal, edit screen, "1 mark,")
  terminal.add("utttttt".bytes)
  wait_for(terminal, edit screen, "Solved at par")
  terminal.add("n".bytes)
  wait_for(terminal, edit screen, "Puzzle 13")

  // It keeps up with any key that's held. Both n and p pass over puzzles that haven't been seen.
  for key in "nphjkl xcbut\t1?r".chars { hold(terminal, edit screen, key) }
  wait_for(terminal, edit screen, "Puzzle 13")

  // Holding n skips ahead without a long wait.
  terminal.add("n".repeat(500).bytes)
  wait_for(terminal, edit screen, "Puzzle 513")
  terminal.add("q".bytes)

  // Read to the end, since it can't end while the terminal's buffer is full.
  while tasks.limit_waits(10s, () => terminal.next()) is not none {}
  if not exec.wait_for_end(child) is :exited(0) { panic("it didn't end cleanly") }
}
