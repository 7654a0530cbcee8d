// Draws the page that gives the rules, the known pieces' tables and the keys.
import extra/tui { Frame }
import ./movement { Movement }
import ./movement_view
import ./palette
import ./piece { Kind }
import ./score_view

const rules_text = """
  Mark how ? moves until each board comes out as labeled. ▽ is to move.
  SAFE: the king isn't attacked. CHECK: it is, but some ▽ move ends that.
  CHECKMATE: no ▽ move does, whether it flees, takes or blocks. No drops.
  A slide stops at the first piece, and a jump passes over. ▽ tables face down.
  ★ for any table that fits. ★★ for par, the fewest marks, without a hint.
  With a ★, press a to see the teacher's table. After that you can't earn ★★.
  Blue squares on the boards are where the cursor points from each ?.
  """

const keys_text = """
  arrows, hjkl  move   u  undo         b  best table  tab, 1-6  explain a board
  space, enter  mark   c  clear all    r  record      n, p      next, previous
  x, backspace  erase  t  take a hint  q  quit        a         teacher's table
  """

const options_text = "Options: --seed N  --puzzle N  --new  --save FILE  --no-save  --list  --help"

const tables_per_row = 4

pub fn draw(edit page: Frame, is_saved: Bool) {
  page.put(1, 0, "How to play", palette.heading)
  if not is_saved { score_view.draw_not_saved(edit page, 30) }
  page.put(60, 0, "Press ? to go back", palette.muted)
  for row, line in rules_text.lines() { page.put(1, 1 + row, line, palette.plain) }

  for index, kind in Kind.all.filter(each => each is not :unknown) {
    left = 1 + index % tables_per_row * 20
    top = 8 + index / tables_per_row * 6
    page.put(left, top, kind.name, palette.heading)
    movement_view.draw(edit page, left, top + 1, kind.movement(Movement.blank()), kind)
  }

  for row, line in keys_text.lines() { page.put(1, 20 + row, line, palette.plain) }
  page.put(1, 23, options_text, palette.muted)
}
