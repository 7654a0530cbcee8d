// Draws what the puzzle's page and the record have in common.
import extra/tui { Frame }
import ./course { max_stars }
import ./palette

pub fn draw_top_line(edit page: Frame, title: Str, place: Str, total_stars: Int) {
  page.put(1, 0, title, palette.heading)
  page.put(30, 0, place, palette.plain)
  total = "★ {total_stars}"
  page.put(page.columns - 2 - total.char_count(), 0, total, palette.star)
}

pub fn draw_stars(edit page: Frame, left: Int, top: Int, stars: Size) {
  page.put(left, top, "★".repeat(stars) + "☆".repeat(max_stars - stars), palette.star)
}
