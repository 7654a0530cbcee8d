// What the screen shows, and what each key does.
import extra/term_ui as ui
import extra/tui { Frame, Key }
import ./app { App }
import ./movement_view
import ./palette

// This runs again after every key, so the state changes only inside the handler.
pub fn show(edit app: App) {
  ui.intercept_keys(event => event is :key(key, :plain) and press(edit app, key))
  ui.canvas((edit frame) => draw(edit frame, app))
}

// Returns false for a key that means nothing here.
fn press(edit app: App, key: Key) -> Bool {
  match key {
    :left | :char('h') => app.move_cursor(-1, 0)
    :right | :char('l') => app.move_cursor(1, 0)
    :up | :char('k') => app.move_cursor(0, 1)
    :down | :char('j') => app.move_cursor(0, -1)
    :char(' ') | :enter => app.cycle_mark()
    :char('x') | :backspace | :delete => app.erase_mark()
    :char('q') => ui.quit()
    else => return false
  }

  true
}

fn draw(edit frame: Frame, app: App) {
  frame.put(1, 0, "Invent the Missing Piece", palette.heading)
  frame.put(1, 2, "How ? moves", palette.heading)
  movement_view.draw(edit frame, 1, 4, app.movement, "?", app.cursor)
  frame.put(1, 9, app.movement.mark_count().with_noun("mark", "marks"), palette.plain)
  frame.put(1, 23, "arrows move  space mark  q quit", palette.muted)
}
