// Helpers for the tests in this folder, which run the real main again and again, on a simulated
// machine with terminals and a disk.
import extra/tui
import server/scenarios {
  HostProcess, becomes_true, read_file_bytes, remove_file, run_command, start_command, wait,
  write_file,
}
import /src/main
import /src/movement { Movement }
import /src/progress { Progress }
import /src/samples { two_steps }
import /src/screen { Screen }

pub const home_file: Path = "/home/ann/.missing-piece"
const leave_full_screen = "\x1b[?1049l"

// The machine has a home folder and another one, dir, and no saved game.
pub fn at_home(story: fn()) {
  files: [(Str, [u8])] = [("/home/ann/.profile", ""), ("dir/other", "")]
  scenarios.run(main.main, autostart: false, settings: ["HOME=/home/ann"], files: files, story)
}

pub fn write_home_file(progress: Progress) { write_file(home_file.display(), progress.encode()) }
pub fn remove_home_file() { remove_file(home_file.display()) }

// Returns none if there's no file.
pub fn read_home_file() -> List<u8>? { read_file_bytes(home_file.display()) }

pub fn saved_bytes() -> List<u8> { read_home_file() else panic("there's no file") }

pub fn start(arguments: Str) -> HostProcess {
  game = start_command(arguments, has_terminal: true)
  expect becomes_true(2s, () => game.terminal_output().contains("MOVES"))
  game
}

// Checks that the game exits with 1 and says this, without taking over the screen.
pub fn expect_refusal(arguments: Str, message: Str) {
  game = start_command(arguments, has_terminal: true)
  expect game.wait_for_exit(2s) == 1
  expect game.terminal_output().contains(message) and not game.terminal_output().contains("\x1b")
}

// The lines that --list prints.
pub fn listing(arguments: Str = "") -> List<Text> {
  listed = run_command("--list {arguments}")
  expect listed.exit_code == 0 and listed.stderr == ""
  listed.stdout.lines().map(line => "{line}")
}

// The last page that the game drew, even if it has ended.
pub fn screen(game: HostProcess) -> Screen {
  var pane = tui.Pane.new(80, 24, 0)
  output = game.terminal_output()
  (drawn, _) = output.cut_text(leave_full_screen)
  _ = pane.push(drawn.bytes)
  Screen.new(pane.frame(0))
}

pub fn press(game: HostProcess, keys: Str) -> Screen {
  game.type_text(keys)
  wait(200ms)
  screen(game)
}

pub fn expect_puzzle(shown: Screen, number: Int, guess: Movement, total: Int) {
  expect shown.place().starts_with("Puzzle {number}:") and shown.guess() == guess
  expect shown.total() == "★ {total}"
}

// Returns the parting line.
pub fn quit(game: HostProcess) -> Text {
  game.type_text("q")
  expect game.wait_for_exit(2s) == 0
  (_, line) = game.stdout().cut_text("You earned")
  "You earned{(line else panic("there's no parting line")).trim_end()}"
}

pub table Leaving | exit_code: Int {
  by_q            | 0
  by_ctrl_c       | 130
  by_hangup       | 129
  by_interrupt    | 130
  by_quit         | 131
  by_terminate    | 143
}

pub fn leave(game: HostProcess, way: Leaving) {
  match way {
    :by_q => game.type_text("q")
    :by_ctrl_c => game.type_text("\x03")
    :by_hangup => game.signal(:hup)
    :by_interrupt => game.signal(:int)
    :by_quit => game.signal(:quit)
    :by_terminate => game.signal(:term)
  }
}

pub fn expect_unsaved_exit(game: HostProcess) {
  expect game.wait_for_exit(2s) == 1
  expect game.terminal_output().contains("missing-piece: Not saved")
}

pub fn solve_first_puzzle() -> HostProcess {
  game = start("--seed 1")
  expect press(game, two_steps).stars() == "★★"
  game
}

// Solves the first puzzle of seed 1, marks one step in the second, and quits.
pub fn play_two_puzzles() {
  game = start("--seed 1")
  _ = press(game, "{two_steps}n ")
  expect quit(game) == "You earned 2 stars. To carry on, run with --seed 1 --puzzle 2"
}
