// missing-piece
//
// Sets puzzles on the terminal until the player quits.
import cli
import io
import ./app { App }
import ./course { Course }
import ./failure { Failure }
import ./full_screen
import ./listing { list_courses }
import ./options { Options }
import ./storage { Storage }
import ./window { Window }

// Returns the exit code.
fn play(options: Options) -> u8 {
  var storage = Storage.open(options)
  (seed, course) = options.choose_course(storage.progress())
  var window = Window.new(App.new(seed, course))
  (ending, signal) = full_screen.run(edit window, edit storage)

  save_error = storage.finish(seed, window.played_course())
  Console.print(parting_line(options, seed, window.app.course()))
  if save_error is some(cause) { fail Failure.not_saved(cause) }

  // If a signal stopped the program, it exits by that signal once main has returned.
  if signal is some(kind) { Signals.exit_with_signal(kind) }
  match ending {
    :quit => 0
    :interrupted => 130  // as a shell reports Ctrl-C
  }
}

fn parting_line(options: Options, seed: Int, course: Course) -> Text {
  arguments = options.to_carry_on(seed, course.open_number)
  "You earned {course.total_in_words()}. To carry on, run with {arguments}"
}

fn run(options: Options) -> u8 {
  if not options.list { return play(options) }
  list_courses(options)
  0
}

fn main() -> u8 {
  options = cli.read<Options>("missing-piece") catch e { return cli.report(e) }
  run(options) catch e { io.report(1, "missing-piece: {e}") }
}
