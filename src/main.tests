// These tests run the real main on a fake terminal. Time is simulated, so waiting takes no time.
import io
import sockets { FakeSignals }
import system { FakeDisk, FakeEnv, FakeLog, FakeStdin, FakeStdout }
import tasks
import unix { FakeTerminal }

fn disk_with_home() -> FakeDisk {
  var disk = FakeDisk.new()
  disk.files["/home/ann/.profile"] = []
  disk
}

with Env = FakeEnv { vars: Map.of_pairs([("HOME", "/home/ann")]) },
  Fs, Disk, FileInfo, FileControl = disk_with_home(),
  Log = FakeLog.new(),
  Signals = FakeSignals.new(),
  Stdin = FakeStdin { input: [], stays_open: true },
  Stdout, Console = FakeStdout.new(),
  Terminal = FakeTerminal.new()

test "q quits, and the terminal is put back" {
  // If the q were lost, the program would rightly keep running.
  run_as_written()
  Stdin.after(1s, " ")
  Stdin.after(2s, "q")
  expect main() == 0 and Terminal.mode is :normal
  expect Stdout.out.contains("Invent the Missing Piece")
}

test "Ctrl-C isn't a success" {
  run_as_written()
  Stdin.after(1s, "\x03")
  expect main() == 130
}

test "the terminal is put back after SIGTERM" {
  run_as_written()  // If the signal were lost, the program would rightly keep running.
  Signals.after(1s, :term)
  _ = main()
  expect Terminal.mode is :normal and Signals.exit_signal == :term
}

test "it says so if there's no terminal" {
  Terminal.attached = false
  expect main() == 1 and Log.lines.any(line => line.contains("can't use the terminal"))
  expect not io.exists("/home/ann/.missing-piece")
}

test "a removed file is made again even if the terminal breaks" {
  run_as_written()
  Stdin.after(2s, "q")
  _ = tasks.all(
    () => main(),
    () => {
      _ = tasks.sleep(1s)
      io.remove("/home/ann/.missing-piece")
      if each(true, false) {
        Terminal.set_input_mode.answer_next(:failed(:other))
      } else {
        Stdout.lost = true
      }
    },
  )

  expect io.exists("/home/ann/.missing-piece")
}

test "it says how to carry on" {
  run_as_written()
  Env.arguments = ["--seed", "42", "--puzzle", "3"]
  Stdin.after(1s, "nq")
  expect main() == 0
  expect Stdout.out.contains("You earned 0 stars. To carry on, run with --seed 42 --puzzle 4")
}

test "a puzzle number below 1 is refused" {
  Env.arguments = ["--puzzle", each("0", "-1", "x")]
  expect main() == 2
}
