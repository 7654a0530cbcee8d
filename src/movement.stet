// A piece's movement table: a grid of five by five cells, with the piece in the middle. The eight
// cells around it hold steps or slides, and the sixteen beyond those hold jumps.
import bytes { Bytes }

pub const grid_width = 5
pub const cell_count = 25

// Cells are numbered in reading order, with the piece facing the top.
pub type Cell = Int where 0 <= it < cell_count

pub type Mark = blank | step | slide | jump

// A displacement as its owner sees it.
pub data Offset { right: Int, forward: Int }

pub fn offset_of(cell: Cell) -> Offset {
  Offset { right: cell % grid_width - 2, forward: 2 - cell / grid_width }
}

// Returns none if the offset is off the grid.
pub fn cell_at(offset: Offset) -> Cell? {
  if not (-2 <= offset.right <= 2 and -2 <= offset.forward <= 2) { return none }
  (2 - offset.forward) * grid_width + offset.right + 2
}

// How many king's moves a cell is from the middle.
fn ring(cell: Cell) -> Int {
  offset = offset_of(cell)
  max(offset.right.abs(), offset.forward.abs())
}

pub fn can_hold(cell: Cell, mark: Mark) -> Bool {
  match mark {
    :blank => true
    :step | :slide => ring(cell) == 1
    :jump => ring(cell) == 2
  }
}

pub type Movement { pub readonly marks: [Mark; cell_count] }
  claim every cell in 0..cell_count { can_hold(cell, @marks[cell]) }

pub Movement is Equal
pub Movement is Bytes

pub fn Movement.blank() -> Movement { Movement { marks: [:blank; cell_count] } }

// Reads five rows such as ".sS.j", from the top, in which s is a step, S a slide and j a jump.
pub fn Movement.from_picture(picture: Str) -> Movement {
  var movement = Movement.blank()
  for cell, symbol in picture.bytes.filter(byte => not byte.is_space()) {
    mark: Mark = match symbol {
      '.' => :blank
      's' => :step
      'S' => :slide
      'j' => :jump
      else => panic("{Char(symbol)} isn't a mark")
    }

    movement.set(cell, mark)
  }

  movement
}

pub fn Movement.set(edit self, cell: Cell, mark: Mark) {
  require can_hold(cell, mark)

  @marks[cell] = mark
}

pub fn Movement.with_mark(self, cell: Cell, mark: Mark) -> Movement {
  var changed = self
  changed.set(cell, mark)
  changed
}

pub fn Movement.mark_at(self, offset: Offset) -> Mark {
  if cell_at(offset) is some(cell) { @marks[cell] } else { :blank }
}

pub fn Movement.mark_count(self) -> Size { @marks.count(mark => mark is not :blank) }

// Changes a cell to the next mark that it can hold, and after the last one back to blank.
pub fn Movement.cycle(edit self, cell: Cell) {
  next: Mark = match @marks[cell] {
    :blank if can_hold(cell, :step) => :step
    :blank if can_hold(cell, :jump) => :jump
    :step => :slide
    :blank | :slide | :jump => :blank
  }

  @set(cell, next)
}
