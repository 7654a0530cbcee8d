// Runs the view on the terminal, and passes what it saves on to the storage.
import screen_io { ScreenIo }
import tasks
import terminal
import unix { SignalKind }
import extra/term_ui as ui
import server/mailbox
import ./course { Course }
import ./failure { Failure }
import ./save_file { may_be_in_use }
import ./storage { Storage }
import ./view
import ./window { Window }

// How long the program has to finish after a signal such as SIGTERM.
const time_to_stop = 5s

// The view runs in a task of its own, so it sends each course to the task that has the storage. The
// reply says whether it was saved.
shared port Saves = mailbox.Mailbox<Course, Bool>

// Takes over the terminal, runs the view until it ends, and then puts the terminal back.
pub fn run(edit window: Window, edit storage: Storage) -> (ui.Ending, SignalKind?) {
  terminal.full_screen(time_to_stop, screen => with ScreenIo = screen.io() {
    // If there was no file to lock, this settles which of two games gets it. Any other failure is
    // left for the first save to report.
    if storage.reserve() is some(cause) and may_be_in_use(cause) { fail Failure.in_use(cause.path) }
    run_view_and_saves(edit window, edit storage)
  }) catch e {
    match e {
      Failure(failure) => fail failure
      else => fail Failure.unusable_terminal("{e}")
    }
  }
}

fn run_view_and_saves(edit window: Window, edit storage: Storage) -> ui.Ending {
  seed = window.app.seed
  with Saves = mailbox.new() {
    tasks.cancel_when_with(
      edit storage,
      () => run_view(edit window),
      lent => mailbox.serve(Saves, course => lent.save(seed, course) is none),
    )
  }
}

fn run_view(edit window: Window) -> ui.Ending {
  ui.run(edit window, (edit draft, edit provider) => with ui.View = edit provider {
    view.show(edit draft, course => mailbox.call(Saves, course) catch _ { false })
  })
}
