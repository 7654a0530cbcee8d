import random
import ./diagrams { board_of, random_board }
import ./rules { judge }

fn labeled(label: rules.Verdict, picture: Str) -> Example {
  Example { board: board_of(picture), label }
}

test "safe boards alone need no marks" {
  expect smallest_fit([labeled(:safe, "..k.. ..?.. ..... ..... .....")], 3) == Movement.blank()
}

test "one slide does the work of a step and a jump" {
  examples = [
    labeled(:check, "..k.. ..?.. ..... ..... ....."),
    labeled(:check, "..k.. ..... ..?.. ..... ....."),
  ]

  expect smallest_fit(examples, 3) == Movement.from_picture("..... ..S.. ..... ..... .....")
}

test "a safe board can rule the slide out" {
  examples = [
    labeled(:check, "..k.. ..?.. ..... ..... ....."),
    labeled(:check, "..k.. ..... ..?.. ..... ....."),
    labeled(:safe, "..k.. ..... ..... ..?.. ....."),
  ]

  expect smallest_fit(examples, 2) == Movement.from_picture("..j.. ..s.. ..... ..... .....")
  expect smallest_fit(examples, 1) is none
}

test "nothing fits labels that contradict each other" {
  picture = "..k.. ..?.. ..... ..... ....."
  expect smallest_fit([labeled(:safe, picture), labeled(:check, picture)], 3) is none
}

test "the answer fits, and is no larger than the table that labeled the boards" (seed: u32) {
  var rng = random.new(seed), secret = Movement.blank()
  for _ in 0..3 { secret.cycle(rng.below(cell_count)) }
  examples = List.filled_by(30, _ => {
    board = random_board(edit rng)
    Example { board, label: judge(board, secret) }
  })

  found = smallest_fit(examples, 3) else panic("nothing was found")
  expect fits(examples, found) and found.mark_count() <= secret.mark_count()
}
