// What the screen shows, and what each key does.
import extra/term_ui as ui
import extra/tui { Frame, Key }
import ./app { App }
import ./help_view
import ./palette
import ./puzzle_view

const page_columns = 80
const page_rows = 24

// This runs again after every key, so the state changes only inside the handler.
pub fn show(edit app: App) {
  ui.intercept_keys(event => event is :key(key, :plain) and press(edit app, key))
  ui.canvas((edit frame) => draw(edit frame, app))
}

// Returns false for a key that means nothing here.
fn press(edit app: App, key: Key) -> Bool {
  // The table is out of sight behind the help, so any key but q just goes back to it.
  if app.is_help_open and key != :char('q') {
    app.is_help_open = false
    return true
  }

  match key {
    :left | :char('h') => app.move_cursor(-1, 0)
    :right | :char('l') => app.move_cursor(1, 0)
    :up | :char('k') => app.move_cursor(0, 1)
    :down | :char('j') => app.move_cursor(0, -1)
    :char(' ') | :enter => app.attempt.cycle_mark(app.cursor)
    :char('x') | :backspace | :delete => app.attempt.erase_mark(app.cursor)
    :char('c') => app.attempt.clear()
    :char('u') => app.attempt.undo()
    :char('t') => app.take_hint()
    :tab => app.pick_next_board()
    :char(digit) if digit is '1'..='9' => app.pick_board(Int(digit) - '1')
    :char('n') => app.turn_page(1)
    :char('p') => app.turn_page(-1)
    :char('?') => app.is_help_open = true
    :char('q') => ui.quit()
    else => return false
  }

  true
}

// The page has a fixed size, and sits in the middle of a larger terminal.
fn draw(edit frame: Frame, app: App) {
  if frame.columns < page_columns or frame.rows < page_rows {
    frame.put(0, 0, "Make the terminal {page_columns}×{page_rows},", palette.plain)
    frame.put(0, 1, "or press q to quit.", palette.plain)
    return
  }

  var page = Frame.new((page_columns, page_rows))
  if app.is_help_open { help_view.draw(edit page) } else { puzzle_view.draw(edit page, app) }
  frame.put_frame((frame.columns - page_columns) / 2, (frame.rows - page_rows) / 2, page)
}
