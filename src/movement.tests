// The marks that a cell shows as it's cycled three times.
fn cycled(cell: Cell) -> List<Mark> {
  var movement = Movement.blank(), seen = List<Mark>()
  for _ in 0..3 {
    movement.cycle(cell)
    seen.push(movement.marks[cell])
  }

  seen
}

test "a near cell takes a step and then a slide" {
  expect cycled(each(6, 7, 8, 11, 13, 16, 17, 18)) == [:step, :slide, :blank]
}

test "a far cell takes a jump" {
  expect cycled(each(0, 1, 2, 5, 10, 14, 21, 24)) == [:jump, :blank, :jump]
}

test "the piece's own cell takes nothing" { expect cycled(12) == [:blank, :blank, :blank] }

test "a cell is found by its offset" {
  cell = each(0..cell_count)
  expect cell_at(offset_of(cell)) == cell
}

test "a picture faces the top" {
  movement = Movement.from_picture("""
    . j . . .
    . . S . .
    . . . s .
    . . . . .
    . . . . .
    """)

  expect movement.mark_at(Offset { right: -1, forward: 2 }) == :jump
  expect movement.mark_at(Offset { right: 0, forward: 1 }) == :slide
  expect movement.mark_at(Offset { right: 1, forward: 0 }) == :step
  expect movement.mark_at(Offset { right: 0, forward: 3 }) == :blank
  expect movement.mark_count() == 3
}
