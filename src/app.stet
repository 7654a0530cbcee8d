// What the player has done so far, and what they can do next. It knows nothing about the screen.
import ./movement { Cell, Movement, Offset, cell_at, offset_of }

// The cell straight ahead of the piece.
const first_cursor = 7

pub type App { pub readonly movement: Movement, pub readonly cursor: Cell = first_cursor }

pub fn App.new() -> App { App { movement: Movement.blank() } }

// The cursor stays where it is at the edge of the table.
pub fn App.move_cursor(edit self, right: Int, forward: Int) {
  now = offset_of(@cursor)
  moved = Offset { right: now.right + right, forward: now.forward + forward }
  if cell_at(moved) is some(cell) { @cursor = cell }
}

pub fn App.cycle_mark(edit self) { @movement.cycle(@cursor) }

pub fn App.erase_mark(edit self) { @movement.set(@cursor, :blank) }
