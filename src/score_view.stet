// Draws what the pages have in common: stars, and whether they're saved.
import extra/tui { Frame }
import ./course { max_stars }
import ./palette

const not_saved = "Not saved"
const place_column = 30

pub fn draw_top_line(edit page: Frame, title: Str, place: Str, total_stars: Int, is_saved: Bool) {
  total = "★ {total_stars}"
  total_column = page.columns - 2 - total.char_count()
  page.put(total_column, 0, total, palette.star)
  page.put(place_column, 0, place, palette.plain)

  // After a very long puzzle number there's no room for the warning, so it displaces the title.
  warning_column = total_column - 2 - not_saved.size
  has_room = place_column + place.char_count() < warning_column
  if is_saved or has_room { page.put(1, 0, title, palette.heading) }
  if not is_saved {
    draw_not_saved(edit page, if has_room { warning_column } else { 1 })
  }
}

pub fn draw_not_saved(edit page: Frame, left: Int) { page.put(left, 0, not_saved, palette.wrong) }

pub fn draw_stars(edit page: Frame, left: Int, top: Int, stars: Size) {
  page.put(left, top, "★".repeat(stars) + "☆".repeat(max_stars - stars), palette.star)
}
