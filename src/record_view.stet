// Draws the page that lists the player's puzzles.
import extra/tui { Frame }
import ./app { App }
import ./lesson { lesson_for }
import ./palette
import ./record { Record, rows_in_sight }
import ./score_view

const key_summary = "up/down, k/j move  enter open the puzzle  r, esc go back  q quit"

pub fn draw(edit page: Frame, app: App, record: Record, is_saved: Bool) {
  course = app.course()
  score_view.draw_top_line(
    edit page,
    "Your record",
    "Seed {app.seed}",
    course.total_stars(),
    is_saved,
  )

  // The other columns make room for the longest number, which is the last.
  left = 5 + max("{record.numbers[record.numbers.size - 1]}".size, "Puzzle".size)
  page.put(3, 2, "Puzzle", palette.muted)
  page.put(left, 2, "Lesson        Stars  Best  Par", palette.muted)
  for index, number in record.numbers[record.first_in_sight..].first_items(rows_in_sight) {
    row = 3 + index
    work = course.work_on(number)
    lesson = lesson_for(number)
    is_selected = number == record.selected_number()
    style = if is_selected { palette.heading } else { palette.plain }
    if is_selected { page.put(1, row, "▸", style) }
    page.put(3, row, "{number}", style)
    page.put(left, row, lesson.title, style)
    score_view.draw_stars(edit page, left + 14, row, work.stars)
    page.put(left + 21, row, work.best.map(best => "{best.mark_count()}") else "-", style)
    page.put(left + 27, row, "{lesson.par}", style)
    if work.has_had_hint { page.put(left + 32, row, "hint", style) }
  }

  page.put(1, 23, key_summary, palette.muted)
}
