// Types into the built program, PROGRAM, on a terminal of its own, and watches what it draws.
import exec
import settings
import tasks
import extra/tui

// `screen` is a terminal emulator.
pub type Typist { child: exec.Child, screen: tui.Pane }

// The program's home is the script's own folder.
pub fn Typist.start(is_listing: Bool = false) -> Typist {
  program = settings.path("PROGRAM") else panic("PROGRAM isn't set")
  options = exec.Start {
    input: :terminal,
    output: :terminal,
    error: :terminal,
    rows: 24,
    columns: 80,
    settings: [exec.EnvVar { name: "HOME", value: "." }],
    input_permit: exec.any_input(),
  }

  command: exec.Command = if is_listing { "{program} --list" } else { "{program}" }
  :started(child) = exec.start(command, options) else panic("it didn't start")
  Typist { child, screen: tui.Pane.new(80, 24, 0) }
}

pub fn Typist.press(self, keys: Str) {
  terminal = Exec.stream(@child, :input) else panic("it has no terminal")
  terminal.add(keys.bytes)
}

fn Typist.next_output(self) -> List<u8>? {
  terminal = Exec.stream(@child, :input) else panic("it has no terminal")
  tasks.limit_waits(10s, () => terminal.next())
}

pub fn Typist.wait_for(edit self, text: Str) {
  while not @screen.frame(0).text().contains(text) {
    output = @next_output() catch _ { none }
    _ = @screen.push(output else panic("it didn't show {text}, but {@screen.frame(0).text()}"))
  }
}

// Checks that the program soon answers after a key has been held down for a quarter of a minute.
pub fn Typist.hold(edit self, key: Char) {
  @press("{"{key}".repeat(500)}?")
  @wait_for("How to play")
  @press("?")
  @wait_for("HOW ? MOVES")
}

pub fn Typist.wait_for_exit(self, code: Int) {
  // Read to the end, since it can't end while the terminal's buffer is full.
  while @next_output() is not none {}
  if not (exec.wait_for_end(@child) is :exited(actual) and actual == code) {
    panic("it didn't exit with {code}")
  }
}

pub fn Typist.kill(self) {
  _ = Exec.signal(@child, :kill, group: false)
  _ = exec.wait_for_end(@child)
}
