// Why the program exits with 1, in the player's words.
import io

pub type Failure =
  | no_home
  | folder_name(Text)
  | in_use(Text)
  | not_a_saved_game(Text)
  | unreadable(io.Error)
  | unusable_terminal(LogLine)
  | not_saved(io.Error)

pub Failure is Shown {
  fn text(self) -> LogLine {
    match self {
      :no_home => "there's no home folder to save in, so run with --save FILE or --no-save"
      :folder_name(path) => "{path} is a name for a folder, not a file"
      :in_use(path) => "{path} is in use by another game"
      :not_a_saved_game(path) => "{path} is damaged, or isn't a saved game"
      :unreadable(cause) => "can't read {cause}"
      :unusable_terminal(cause) => "can't use the terminal: {cause}"
      :not_saved(cause) => "Not saved: {cause}"
    }
  }
}
