// Sets a puzzle. The teacher picks a table, composes many boards for it and for tables that are
// nearly the same, and keeps the boards that best tell those apart.
import random { Rng }
import ./composer { Extras, compose_mate }
import ./example { Example, fits }
import ./laws
import ./lesson { Lesson, PuzzleNumber, lesson_for }
import ./movement { Cell, Mark, Movement, Offset, can_hold, cell_at, cell_count, offset_of }
import ./piece { Piece, Side }
import ./rules { Verdict, judge }
import ./search { needs_more_than, smallest_fit }

const boards_to_draft = 300

// `answer` is the teacher's table.
pub type Puzzle {
  pub readonly lesson: Lesson,
  pub readonly examples: List<Example>,
  pub readonly answer: Movement,
}
  // Every puzzle can be solved.
  claim fits(@examples, @answer)
  // Nobody can beat par.
  claim needs_more_than(@examples, @answer.mark_count() - 1)
  // Every board is legal in shogi, and no known piece gives check on it.
  claim are_fit_to_set(@examples)
  // Each of the three labels is on some board.
  claim has_every_label(@examples)

spec fn are_fit_to_set(examples: [Example]) -> Bool {
  every example in examples { laws.is_fit_to_set(example.board) }
}

spec fn has_every_label(examples: [Example]) -> Bool {
  every label: Verdict {
    any example in examples { example.label == label }
  }
}

spec fn has_board_with(examples: [Example], side: Side, unknowns: Int) -> Bool {
  any example in examples {
    example.board.squares.count(standing => standing == Piece { side, kind: :unknown }) >= unknowns
  }
}

// The fewest marks that solve the puzzle.
pub fn Puzzle.par(self) -> Size { @answer.mark_count() }

// The same seed and number always give the same puzzle.
pub fn Puzzle.generate(seed: Int, number: PuzzleNumber) -> Puzzle {
  claim result.lesson == lesson_for(number) and result.examples.size == result.lesson.board_count

  // The record gives a puzzle's par without setting it.
  claim result.par() == result.lesson.par

  // It has what the course announces by this number. These figures come from README.md.
  claim if number < 3 { not result.answer.marks.has(:slide) }
  claim if 3 <= number < 5 { result.answer.marks.has(:slide) }
  claim result.answer.marks.has(:jump) == (number >= 5)
  claim if number >= 8 { has_board_with(result.examples, :attacker, 2) }
  claim if number >= 12 { has_board_with(result.examples, :defender, 1) }

  var rng = random.stream(seed, number)
  lesson = lesson_for(number)
  loop {
    secret = invent_movement(edit rng, lesson)
    examples = choose_examples(edit rng, lesson, secret) else continue

    // A mirror image can replace the table's only slide, and extra pieces are placed by chance.
    if not lesson.is_shown_by(secret, examples) { continue }

    // Boards that a smaller table fits would be too easy for this lesson.
    if smallest_fit(examples, secret.mark_count() - 1) is none {
      return Puzzle { lesson, examples, answer: secret }
    }
  }
}

// Like a real piece, the table tends to be the same on the left and the right.
fn invent_movement(edit rng: Rng, lesson: Lesson) -> Movement {
  claim result.mark_count() == lesson.par
  claim every cell in 0..cell_count {
    result.marks[cell] is :blank or lesson.marks().has(result.marks[cell])
  }

  kinds = lesson.marks()
  var secret = Movement.blank(), mark = kinds[kinds.size - 1]
  while secret.mark_count() < lesson.par {
    invariant kinds.has(mark) and every each in 0..cell_count {
      secret.marks[each] is :blank or kinds.has(secret.marks[each])
    }

    cell = rng.below(cell_count)
    if not can_hold(cell, mark) or secret.marks[cell] is not :blank { continue }
    secret.set(cell, mark)
    if secret.mark_count() < lesson.par and rng.chance(0.4) { secret.set(mirror_of(cell), mark) }
    mark = kinds[rng.below(kinds.size)]
  }

  secret
}

fn mirror_of(cell: Cell) -> Cell {
  offset = offset_of(cell)
  cell_at(Offset { ..offset, right: -offset.right }) else panic("the grid is symmetric")
}

// The tables that differ from this one in just one cell.
fn neighbors_of(center: Movement) -> List<Movement> {
  var neighbors = List<Movement>()
  for cell in 0..cell_count {
    for mark in Mark.all {
      if can_hold(cell, mark) and center.marks[cell] != mark {
        neighbors.push(center.with_mark(cell, mark))
      }
    }
  }

  neighbors
}

// Each board is checkmate for the secret table or for a neighbor, so even a safe one looks
// dangerous with the marks that the player knows. Its label is what the secret table makes of it.
fn draft_examples(edit rng: Rng, lesson: Lesson, secret: Movement) -> List<Example> {
  claim fits(result, secret) and are_fit_to_set(result)

  neighbors = neighbors_of(secret).filter(neighbor => lesson.has_taught(neighbor))
  most = lesson.extras()
  var drafts = List<Example>()
  for _ in 0..boards_to_draft {
    guess = if rng.chance(0.3) { secret } else { neighbors[rng.below(neighbors.size)] }
    extras = Extras {
      attackers: rng.between(0, most.attackers),
      defenders: rng.between(0, most.defenders),
    }

    board = compose_mate(edit rng, guess, extras, lesson.max_pieces) else continue
    drafts.push(Example { board, label: judge(board, secret) })
  }

  drafts
}

// A wrong table that a player might try, and how much it matters to rule it out.
data Rival { guess: Movement, weight: Int }

// Leaving a mark out matters most, since that table would beat par. Then come tables that change or
// add a mark, and those that move one.
fn rivals_of(secret: Movement) -> List<Rival> {
  var rivals = List<Rival>()
  for guess in neighbors_of(secret) {
    if guess.mark_count() >= secret.mark_count() {
      rivals.push(Rival { guess, weight: 3 })
      continue
    }

    rivals.push(Rival { guess, weight: 100 })
    for moved in neighbors_of(guess) {
      if moved != secret and moved.mark_count() == secret.mark_count() {
        rivals.push(Rival { guess: moved, weight: 1 })
      }
    }
  }

  rivals
}

// For each label in turn, takes the draft that rules out the most of the remaining rivals.
fn choose_examples(edit rng: Rng, lesson: Lesson, secret: Movement) -> List<Example>? {
  claim if result is some(examples) { fits(examples, secret) and are_fit_to_set(examples) }
  claim if result is some(examples) {
    examples.size == lesson.board_count and has_every_label(examples)
  }

  drafts = draft_examples(edit rng, lesson, secret)
  var rivals = rivals_of(secret), chosen = List<Example>()
  labels = lesson.labels()
  for done, label in labels {
    invariant chosen.size == done and every at in 0..done { chosen[at].label == labels[at] }

    candidates = drafts.filter(draft => draft.label == label and not chosen.has(draft))
    best = try candidates.max_by(draft => weight_ruled_out(draft, rivals))
    rivals.retain(rival => best.agrees_with(rival.guess))
    chosen.push(best)
  }

  prove chosen[0].label is :checkmate and chosen[1].label is :check and chosen[2].label is :safe
  rng.shuffle(edit chosen)
  chosen
}

fn weight_ruled_out(draft: Example, rivals: [Rival]) -> Int {
  rivals.sum(rival => if draft.agrees_with(rival.guess) { 0 } else { rival.weight })
}
