// Keeps the screen from getting ahead of the saved file. Keys change `app`, but only `shown` is
// drawn, and that catches up after a save. So the keys that arrive together share one save.
import ./app { App }
import ./course { Course }

pub type Window {
  pub app: App,
  // None until the terminal has had room for the puzzle. Until then the course isn't saved.
  pub readonly shown: Frozen<App>? = none,
  // Whether a key has been pressed since it last caught up.
  pub is_behind: Bool = false,
  // Whether the file has all that's shown.
  pub readonly is_saved: Bool = true,
}

pub fn Window.new(take app: App) -> Window { Window { app } }

// Returns none if the player hasn't seen the course.
pub fn Window.played_course(self) -> Course? {
  if @shown is none { none } else { @app.course() }
}

// Call this when there's room for the puzzle. Only the first call does anything.
pub fn Window.begin(edit self, save: fn(Course) -> Bool) {
  if @shown is not none { return }
  @is_saved = save(@app.course())
  @shown = Frozen.of(@app)
}

// `save` returns whether it worked. Play goes on either way.
pub fn Window.catch_up(edit self, save: fn(Course) -> Bool) {
  @is_behind = false
  shown = @shown else return
  @app.set_puzzle()
  if not @is_saved or @app.course() != shown.course() { @is_saved = save(@app.course()) }
  @shown = Frozen.of(@app)
}
