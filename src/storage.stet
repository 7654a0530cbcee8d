// Where a run keeps its progress: in the file that the options lead to, or with --no-save nowhere.
import io
import settings
import ./course { Course }
import ./failure { Failure }
import ./options { Options }
import ./progress { Progress }
import ./save_file { NotASavedGame, SaveFile, is_folder_name, may_be_in_use, read_progress }

pub type Storage { file: SaveFile? }

pub fn Storage.open(options: Options) -> Storage {
  if options.no_save { return Storage { file: none } }
  Storage { file: read_or_refuse(options, path => SaveFile.open(path)) }
}

// Takes no lock, so it works while a game has the file.
pub fn peek_at_progress(options: Options) -> Progress {
  read_or_refuse(options, path => read_progress(path)) else Progress.new()
}

// Passes the saved game's path to `read`, and says in the player's words why that failed.
fn read_or_refuse<T: Owned>(
  options: Options,
  read: fn(Path) -> T fails NotASavedGame | io.Error,
) -> T {
  path = options.save?.path() else file_in_home() else fail Failure.no_home
  if is_folder_name(path) { fail Failure.folder_name(path.display()) }
  read(path) catch e {
    match e {
      NotASavedGame(_) => fail Failure.not_a_saved_game(path.display())
      io.Error(cause) if may_be_in_use(cause) => fail Failure.in_use(path.display())
      io.Error(cause) => fail Failure.unreadable(cause)
    }
  }
}

// Returns none if there's no home folder.
fn file_in_home() -> Path? {
  path = try settings.path("HOME/.missing-piece")
  if FileInfo.open_parent(path, :read) is :failed(:missing | :not_folder) { return none }
  path
}

const no_progress = Progress.new()

pub fn Storage.progress(self) -> read Progress { @file?.progress else no_progress }

// These three do as SaveFile's do. Each returns its error, if any, and the caller may go on.
pub fn Storage.reserve(edit self) -> io.Error? { @write((edit file) => file.reserve()) }

pub fn Storage.save(edit self, seed: Int, course: Course) -> io.Error? {
  @write((edit file) => file.save(seed, course))
}

pub fn Storage.finish(edit self, seed: Int, course: Course?) -> io.Error? {
  @write((edit file) => file.finish(seed, course))
}

// With --no-save there's nothing to write, so nothing fails.
fn Storage.write(edit self, change: fn(edit SaveFile) fails io.Error) -> io.Error? {
  edit file = @file else return none
  change(edit file) catch e { return e }
  none
}
