// Draws the page that a puzzle is played on: the table at the left, and the boards beside it.
import extra/tui { Frame }
import ./app { App }
import ./attempt { Attempt }
import ./board_view { sign_look }
import ./movement_view
import ./palette
import ./score_view
import ./signs { Sign }
import ./teacher

const boards_per_row = 3
const key_summary = "arrows move  space mark  u undo  t hint  tab board  n/p puzzle  ? help  q quit"

pub fn draw(edit page: Frame, app: App, is_saved: Bool) {
  puzzle = app.attempt().puzzle
  guess = app.attempt().guess
  place = "Puzzle {app.number()}: {puzzle.lesson.title}"
  total = app.course().total_stars()
  score_view.draw_top_line(edit page, "Invent the Missing Piece", place, total, is_saved)

  page.put(1, 2, "HOW ? MOVES", palette.heading)
  page.put(5, 3, "forward", palette.muted)
  movement_view.draw(edit page, 1, 4, guess, :unknown, app.cursor)
  page.put(
    1,
    9,
    "{guess.mark_count().with_noun("mark", "marks")}, par {puzzle.par()}",
    palette.plain,
  )
  score_view.draw_stars(edit page, 14, 2, app.attempt().stars)
  draw_legend(edit page, 1, 11)

  focus = app.board_in_focus()
  for index, example in puzzle.examples {
    left = 23 + index % boards_per_row * 19
    top = 2 + index / boards_per_row * 9
    board_view.draw(edit page, left, top, index + 1, example, guess, app.cursor)
    if index == focus { page.put(left - 2, top, "▸", palette.heading) }
  }

  page.put(1, 20, "Board {focus + 1}:", palette.heading)
  page.put(10, 20, teacher.explain(puzzle.examples[focus].board, guess), palette.plain)
  draw_comment(edit page, 21, app.attempt())
  page.put(1, 23, key_summary, palette.muted)
}

fn draw_comment(edit page: Frame, top: Int, attempt: Attempt) {
  page.put(1, top, "Teacher:", palette.heading)
  style = if attempt.is_solved() { palette.right } else { palette.plain }
  for row, runs in tui.wrap(
    [tui.Run { text: teacher.comment(attempt), style }],
    page.columns - 11,
  ) {
    page.put_row(10, top + row, runs)
  }
}

fn draw_legend(edit page: Frame, left: Int, top: Int) {
  page.put(left, top, "● step   ↑ slide", palette.muted)
  page.put(left, top + 1, "◆ jump", palette.muted)
  page.put(left, top + 2, "▲ yours  ▽ king's", palette.muted)
  meanings: List<(Sign, Str)> = [
    (:unknown_threat, "? attacks"),
    (:known_threat, "others attack"),
    (:escape, "king's escape"),
    (:rescue, "take or block"),
  ]

  for row, (sign, meaning) in meanings {
    (symbol, style) = sign_look(sign)
    page.put(left, top + 4 + row, " {symbol} ", style)
    page.put(left + 4, top + 4 + row, meaning, palette.muted)
  }
}
