// missing-piece
//
// Sets puzzles on the terminal until the player quits.
import cli
import io
import screen_io { ScreenIo }
import terminal
import extra/term_ui as ui
import ./app { App }
import ./course { Course }
import ./lesson { PuzzleNumber }
import ./view

// Invent the Missing Piece: a shogi puzzle.
data Options {
  seed: Int?,                // set the same puzzles as another run with this seed
  puzzle: PuzzleNumber = 1,  // start at puzzle N
}

Options is cli.Cli

// A fresh seed is short enough to pass on to a friend.
const fresh_seeds = 1_000_000

// How long the program has to finish after a signal such as SIGTERM.
const time_to_stop = 5s

// Takes over the terminal, runs the view until it ends, and then puts the terminal back.
fn run_on_screen(edit app: App) -> ui.Ending {
  (ending, received) = terminal.full_screen(time_to_stop, screen => with ScreenIo = screen.io() {
    ui.run(edit app, (edit draft, edit provider) => with ui.View = edit provider {
      view.show(edit draft)
    })
  })

  // If a signal stopped the program, it exits by that signal once main has returned.
  if received is some(signal) { Signals.exit_with_signal(signal) }
  ending
}

fn main() -> u8 {
  options = cli.read<Options>("missing-piece") catch e { return cli.report(e) }
  var course = Course.new()
  course.open_number = options.puzzle
  var app = App.new(options.seed else Random.below(fresh_seeds), course)
  ending = run_on_screen(edit app) catch e {
    return io.report(1, "missing-piece: can't use the terminal: {e}")
  }

  stars = app.course().total_stars().with_noun("star", "stars")
  Console.print(
    "You earned {stars}. To carry on, run with --seed {app.seed} --puzzle {app.wanted_number}"
  )
  match ending {
    :quit => 0
    :interrupted => 130  // as a shell reports Ctrl-C
  }
}
