// Drives the view for a test, with no terminal and no disk.
import extra/term_ui as ui
import extra/tui { Frame }
import ./app { App }
import ./course { Course }
import ./samples { course_at }
import ./screen { Screen }
import ./view
import ./window { Window }

pub type Game {
  pub readonly window: Window,
  session: ui.Session,
  pub can_save: Bool = true,
  // Each course that the view has tried to save.
  pub readonly saves: List<Course> = [],
}

pub fn Game.new(seed: Int, number: Int, size: (Int, Int) = (80, 24)) -> Game {
  Game.of_course(seed, course_at(number), size)
}

pub fn Game.of_course(seed: Int, take course: Course, size: (Int, Int) = (80, 24)) -> Game {
  Game { window: Window.new(App.new(seed, course)), session: ui.Session.new(size) }
}

// The text that a new game of seed 1 shows after these keys.
pub fn screen_after(keys: Str, number: Int = 1, size: (Int, Int) = (80, 24)) -> Text {
  Game.new(1, number, size).press(keys).text
}

// Types the keys all at once, and returns what's drawn a moment later.
pub fn Game.press(edit self, keys: Str) -> Screen {
  _ = @type_keys(keys)
  @wait_a_moment()
  @draw()
}

// These are the three steps of `press`, for a test of what happens between them. This one returns
// the text that's drawn before any time has passed.
pub fn Game.type_keys(edit self, keys: Str) -> Text {
  @session.send_keys(keys)
  @render().text()
}

pub fn Game.wait_a_moment(edit self) { @session.advance(1ms) }

pub fn Game.draw(edit self) -> Screen { Screen.new(@render()) }

fn Game.render(edit self) -> Frame {
  @session.render((edit provider) => with ui.View = edit provider {
    view.show(edit @window, course => {
      @saves.push(course)
      @can_save
    })
  })
}

// Starts again from what would be saved.
pub fn Game.restart(edit self) -> Screen {
  self = Game.of_course(@window.app.seed, @window.app.course())
  @press("")
}

pub fn Game.resize(edit self, size: (Int, Int)) -> Screen {
  @session.resize(size)
  @press("")
}

pub fn Game.has_quit(self) -> Bool { @session.has_quit() }
