// missing-piece
//
// Sets puzzles on the terminal until the player quits.
import cli
import io
import screen_io { ScreenIo }
import settings
import tasks
import terminal
import unix { SignalKind }
import extra/term_ui as ui
import server/mailbox
import ./app { App }
import ./course { Course }
import ./options { Options }
import ./progress { Progress }
import ./save_file { NotASavedGame, SaveFile, is_folder_name, may_be_in_use, read_progress }
import ./view
import ./window { Window }

// Why the game doesn't start.
type Refusal =
  | no_home
  | folder_name(Text)
  | in_use(Text)
  | not_a_saved_game(Text)
  | unreadable(io.Error)

Refusal is Shown {
  fn text(self) -> LogLine {
    match self {
      :no_home => "there's no home folder to save in, so run with --save FILE or --no-save"
      :folder_name(path) => "{path} is a name for a folder, not a file"
      :in_use(path) => "{path} is in use by another game"
      :not_a_saved_game(path) => "{path} is damaged, or isn't a saved game"
      :unreadable(cause) => "can't read {cause}"
    }
  }
}

// How long the program has to finish after a signal such as SIGTERM.
const time_to_stop = 5s

// The view runs in a task of its own, so it sends each course to the task that has the file. The
// reply says whether it was saved.
shared port Saves = mailbox.Mailbox<Course, Bool>

// Takes over the terminal, runs the view until it ends, and then puts the terminal back.
fn run_on_screen(edit window: Window, edit file: SaveFile?) -> (ui.Ending, SignalKind?) {
  seed = window.app.seed
  terminal.full_screen(time_to_stop, screen => with ScreenIo = screen.io(), Saves = mailbox.new() {
    reserve(edit file)
    tasks.cancel_when_with(
      edit file,
      () => run_view(edit window),
      lent => mailbox.serve(Saves, course => save(edit lent, seed, course)),
    )
  })
}

fn run_view(edit window: Window) -> ui.Ending {
  ui.run(edit window, (edit draft, edit provider) => with ui.View = edit provider {
    view.show(edit draft, course => mailbox.call(Saves, course) catch _ { false })
  })
}

// Returns none if there's no home folder.
fn file_in_home() -> Path? {
  path = try settings.path("HOME/.missing-piece")
  if FileInfo.open_parent(path, :read) is :failed(:missing | :not_folder) { return none }
  path
}

// Passes the saved game's path to `read`, and says in the player's words why that failed.
fn read_or_refuse<T: Owned>(
  options: Options,
  read: fn(Path) -> T fails NotASavedGame | io.Error,
) -> T {
  path = options.save?.path() else file_in_home() else fail Refusal.no_home
  if is_folder_name(path) { fail Refusal.folder_name(path.display()) }
  read(path) catch e {
    match e {
      NotASavedGame(_) => fail Refusal.not_a_saved_game(path.display())
      io.Error(cause) if may_be_in_use(cause) => fail Refusal.in_use(path.display())
      io.Error(cause) => fail Refusal.unreadable(cause)
    }
  }
}

// Returns none for --no-save.
fn open_save_file(options: Options) -> SaveFile? {
  if options.no_save { return none }
  read_or_refuse(options, path => SaveFile.open(path))
}

fn list_courses(options: Options) {
  // It changes nothing, and takes no lock that could get in a game's way.
  claim never uses files except [files.read]
  claim io.File.lock never called

  progress = read_or_refuse(options, path => read_progress(path)) else Progress.new()
  seeds = progress.seeds()
  if seeds.is_empty() { Console.print("No saved courses") }
  for seed in seeds {
    course = progress.course_of(seed)
    note = if progress.last_seed == seed { " (last played)" } else { "" }
    Console.print("seed {seed}: {course.total_in_words()}, puzzle {course.open_number}{note}")
  }
}

// If there was no file to lock, this settles which of two games gets it. Any other failure is left
// for the first save to report.
fn reserve(edit file: SaveFile?) {
  edit opened = file else return
  opened.reserve() catch e {
    if may_be_in_use(e) { fail Refusal.in_use(e.path) }
  }
}

// Returns false if it failed.
fn save(edit file: SaveFile?, seed: Int, course: Course) -> Bool {
  edit opened = file else return true
  opened.save(seed, course) catch _ { return false }
  true
}

// Returns why the file may lack some of the work, if it may.
fn finish(edit file: SaveFile?, seed: Int, course: Course?) -> io.Error? {
  edit opened = try file
  opened.finish(seed, course) catch e { return e }
  none
}

fn parting_line(options: Options, seed: Int, course: Course) -> Text {
  arguments = options.to_carry_on(seed, course.open_number)
  "You earned {course.total_in_words()}. To carry on, run with {arguments}"
}

fn main() -> u8 {
  options = cli.read<Options>("missing-piece") catch e { return cli.report(e) }
  if options.list {
    list_courses(options) catch e { return io.report(1, "missing-piece: {e}") }
    return 0
  }

  var file = open_save_file(options) catch e { return io.report(1, "missing-piece: {e}") }
  (seed, course) = options.choose_course(file?.progress else Progress.new())
  var window = Window.new(App.new(seed, course))
  (ending, signal) = run_on_screen(edit window, edit file) catch e {
    return match e {
      Refusal(refusal) => io.report(1, "missing-piece: {refusal}")
      else => io.report(1, "missing-piece: can't use the terminal: {e}")
    }
  }

  app = window.app
  failure = finish(edit file, app.seed, window.played_course())
  Console.print(parting_line(options, seed, app.course()))
  if failure is some(cause) { return io.report(1, "missing-piece: Not saved: {cause}") }

  // If a signal stopped the program, it exits by that signal once main has returned.
  if signal is some(kind) { Signals.exit_with_signal(kind) }
  match ending {
    :quit => 0
    :interrupted => 130  // as a shell reports Ctrl-C
  }
}
