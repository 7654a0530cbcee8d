// Draws a movement table.
import extra/tui { Frame, Style }
import ./movement { Cell, Movement, cell_count, grid_width, offset_of }
import ./palette
import ./piece { Kind }

const cell_width = 3

// By the direction's place among the nine middle cells.
const arrows: List<Text> = ["↖", "↑", "↗", "←", " ", "→", "↙", "↓", "↘"]

fn symbol(movement: Movement, cell: Cell) -> Text {
  offset = offset_of(cell)
  match movement.marks[cell] {
    :blank => "·"
    :step => "●"
    :jump => "◆"
    :slide => arrows[(1 - offset.forward) * 3 + offset.right + 1]
  }
}

// Draws the table with its top left corner at (left, top), and the piece's letter in the middle.
pub fn draw(
  edit frame: Frame,
  left: Int,
  top: Int,
  movement: Movement,
  kind: Kind,
  cursor: Cell? = none,
) {
  piece_style = if kind is :unknown {
    palette.unknown_piece(:attacker)
  } else {
    palette.known_piece(:attacker)
  }

  for cell in 0..cell_count {
    (content, style): (Text, Style) = if cell == cell_count / 2 {
      (kind.letter, piece_style)
    } else if movement.marks[cell] is :blank {
      (symbol(movement, cell), palette.empty_square)
    } else {
      (symbol(movement, cell), palette.mark)
    }

    column = left + cell % grid_width * cell_width
    row = top + cell / grid_width
    if cursor == cell {
      frame.put(column, row, "[{content}]", palette.under_cursor(style))
    } else {
      frame.put(column, row, " {content} ", style)
    }
  }
}
