// Keeps the screen from getting ahead of the saved file. Keys change `app`, but only `shown` is
// drawn, and that catches up after a save. So the keys that arrive together share one save.
import ./app { App }
import ./course { Course }

pub type Window {
  pub app: App,
  pub readonly shown: Frozen<App>,
  // Whether a key has been pressed since it last caught up.
  pub is_behind: Bool = false,
  // Whether the file has all that's shown.
  pub readonly is_saved: Bool,
}

pub fn Window.new(take app: App, is_saved: Bool) -> Window {
  Window { app, shown: Frozen.of(app), is_saved }
}

fn Window.needs_saving(self) -> Bool { not @is_saved or @app.course() != @shown.course() }

// `save` returns whether it worked. Play goes on either way.
pub fn Window.catch_up(edit self, save: fn(Course) -> Bool) {
  @app.open_wanted_puzzle()
  if @needs_saving() { @is_saved = save(@app.course()) }
  @shown = Frozen.of(@app)
  @is_behind = false
}
