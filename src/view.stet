// What the screen shows, and what each key does.
import extra/term_ui as ui
import extra/tui { Frame, Key }
import ./app { App }
import ./course { Course }
import ./help_view
import ./palette
import ./puzzle_view
import ./record { Record }
import ./record_view
import ./window { Window }

const page_columns = 80
const page_rows = 24

// What's in sight. It decides both what's drawn and what a key does, so that no key changes
// something that the player can't see.
type Page = size_notice | help | record | puzzle

fn has_room(columns: Int, rows: Int) -> Bool { columns >= page_columns and rows >= page_rows }

fn page_in_sight(app: App, columns: Int, rows: Int) -> Page {
  if not has_room(columns, rows) { return :size_notice }
  if app.is_help_open { :help } else if app.record is not none { :record } else { :puzzle }
}

// This runs again after every key, so the state changes only inside the handlers.
pub fn show(edit window: Window, save: fn(Course) -> Bool) {
  // The timer comes after the keys that are waiting, so they're saved together, and the puzzles
  // that they skip are never set.
  if window.is_behind and ui.every("catch up", 1ms) { window.catch_up(save) }
  if not window.is_saved and ui.every("save again", 1s) { window.catch_up(save) }

  ui.with_size((columns, rows) => {
    // This needs no handler, since it acts only once. A timer would come after keys typed ahead.
    if has_room(columns, rows) { window.begin(save) }

    ui.intercept_keys(event => {
      :key(key, :plain) = event else return false
      is_taken = press(edit window.app, page_in_sight(window.app, columns, rows), key)
      if is_taken { window.is_behind = true }
      is_taken
    })

    ui.canvas((edit frame) => match window.shown {
      some(shown) => draw(edit frame, shown.value, window.is_saved)
      none => draw_size_notice(edit frame)
    })
  })
}

// Returns false for a key that means nothing here.
fn press(edit app: App, page: Page, key: Key) -> Bool {
  match (page, key) {
    (_, :char('q')) => ui.quit()
    (:size_notice, _) => return false
    (:help, _) => app.is_help_open = false
    (:record, _) => return press_on_record(edit app, key)
    (:puzzle, :char('n')) => app.turn_page(1)
    (:puzzle, :char('p')) => app.turn_page(-1)
    (:puzzle, _) => return press_on_puzzle(edit app, key)
  }

  true
}

fn press_on_puzzle(edit app: App, key: Key) -> Bool {
  // A key that's typed straight after n or p is meant for the new puzzle.
  app.set_puzzle()
  match key {
    :left | :char('h') => app.move_cursor(-1, 0)
    :right | :char('l') => app.move_cursor(1, 0)
    :up | :char('k') => app.move_cursor(0, 1)
    :down | :char('j') => app.move_cursor(0, -1)
    :char(' ') | :enter => app.attempt().cycle_mark(app.cursor)
    :char('x') | :backspace | :delete => app.attempt().erase_mark(app.cursor)
    :char('c') => app.attempt().clear()
    :char('u') => app.attempt().undo()
    :char('b') => app.attempt().restore_best()
    :char('a') => app.attempt().show_answer()
    :char('t') => app.take_hint()
    :tab => app.pick_next_board()
    :char(digit) if digit is '1'..='9' => app.pick_board(Int(digit) - '1')
    :char('r') => app.record = Record.new(app.course())
    :char('?') => app.is_help_open = true
    else => return false
  }

  true
}

fn press_on_record(edit app: App, key: Key) -> Bool {
  edit record = app.record else panic("the record is in sight")
  match key {
    :up | :char('k') => record.move_up()
    :down | :char('j') => record.move_down()
    :enter => {
      app.turn_to(record.selected_number())
      app.record = none
    }
    :escape | :char('r') => app.record = none
    else => return false
  }

  true
}

fn draw(edit frame: Frame, app: App, is_saved: Bool) {
  match page_in_sight(app, frame.columns, frame.rows) {
    :size_notice => draw_size_notice(edit frame)
    :help => draw_centered(edit frame, (edit sheet) => help_view.draw(edit sheet, is_saved))
    :record => {
      record = app.record else panic("the record is in sight")
      draw_centered(edit frame, (edit sheet) => record_view.draw(edit sheet, app, record, is_saved))
    }
    :puzzle =>
      draw_centered(edit frame, (edit sheet) => puzzle_view.draw(edit sheet, app, is_saved))
  }
}

fn draw_size_notice(edit frame: Frame) {
  frame.put(0, 0, "Make the terminal {page_columns}×{page_rows},", palette.plain)
  frame.put(0, 1, "or press q to quit.", palette.plain)
}

// A page has a fixed size, and sits in the middle of a larger terminal.
fn draw_centered(edit frame: Frame, draw_page: fn(edit Frame)) {
  var sheet = Frame.new((page_columns, page_rows))
  draw_page(edit sheet)
  frame.put_frame((frame.columns - page_columns) / 2, (frame.rows - page_rows) / 2, sheet)
}
