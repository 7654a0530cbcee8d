// The player's work on one puzzle.
import ./course { Work, max_stars }
import ./example { fits }
import ./movement { Cell, Movement, cell_count }
import ./puzzle { Puzzle }
import ./rules { judge }

pub type Attempt {
  pub readonly puzzle: Puzzle,
  pub readonly guess: Movement,
  // The most that any of the player's tables has earned.
  pub readonly stars: Size = 0,
  pub readonly has_had_hint: Bool = false,
  // The first of the player's smallest solutions.
  pub readonly best: Movement? = none,
  // The earlier tables, oldest first.
  history: List<Movement> = [],
}
  // Every table that the player has reached has had its stars.
  claim stars_earned(@puzzle, @guess, @was_helped()) <= @stars
  claim every earlier in @history { stars_earned(@puzzle, earlier, @was_helped()) <= @stars }

  // There's a best table exactly when there's a star, and it solves the puzzle.
  claim (@best is none) == (@stars == 0)
  claim if @best is some(kept) { fits(@puzzle.examples, kept) }
  // The stars are the best table's, though help may have come after it.
  claim if @best is some(kept) {
    stars_earned(@puzzle, kept, @was_helped()) <= @stars <= stars_earned(@puzzle, kept, false)
  }
  // No table that the player has reached is better.
  claim not beats(@puzzle, @guess, @best)
  claim every earlier in @history { not beats(@puzzle, earlier, @best) }

  // Stars come only from the table as it stands, and are never lost. A hint is never forgotten.
  claim every method {
    @stars == max(old @stars, stars_earned(@puzzle, @guess, @was_helped()))
      and (@has_had_hint or not old @has_had_hint)
      and @puzzle == old @puzzle
  }

  // Whatever a player does after help, it stays help, and earns no second star.
  claim every method {
    if (old self).was_helped() { @was_helped() and @stars <= max(old @stars, 1) }
  }

  // Only a better table replaces the best, so a tie keeps the earlier one.
  claim every method {
    @best == if beats(@puzzle, @guess, old @best) { @guess } else { old @best }
  }

spec fn beats(puzzle: Puzzle, guess: Movement, best: Movement?) -> Bool {
  fits(puzzle.examples, guess) and if best is some(kept) { guess.mark_count() < kept.mark_count() }
}

// Help is a hint, or a look at the teacher's table with one star. Such a look leaves that star
// beside a best table at par, so nothing more has to be kept of it.
spec fn Attempt.was_helped(self) -> Bool {
  @has_had_hint
    or (@stars == 1 and @best is some(kept) and kept.mark_count() <= @puzzle.answer.mark_count())
}

spec fn stars_earned(puzzle: Puzzle, guess: Movement, was_helped: Bool) -> Int {
  if not fits(puzzle.examples, guess) { return 0 }
  if was_helped or guess.mark_count() > puzzle.answer.mark_count() { 1 } else { 2 }
}

pub fn Attempt.new(take puzzle: Puzzle) -> Attempt {
  // No puzzle is solved before the player has marked anything.
  claim not result.is_solved() and result.stars == 0 and not result.has_had_hint

  Attempt { puzzle, guess: Movement.blank() }
}

pub fn Attempt.work(self) -> Work {
  claim result.guess == @guess and result.best == @best
  claim result.stars == @stars and result.has_had_hint == @has_had_hint

  Work { guess: @guess, best: @best, stars: @stars, has_had_hint: @has_had_hint }
}

// Carries on from saved work, with nothing to undo. Its tables are entered again, so even a forged
// file can't give a star to one that doesn't solve the puzzle.
pub fn Attempt.resume(take puzzle: Puzzle, work: Work) -> Attempt {
  var attempt = Attempt.new(puzzle)
  if work.best is some(best) { attempt.change_to(best, :saved_best(work.stars)) }
  attempt.has_had_hint = work.has_had_hint
  attempt.change_to(work.guess)
  attempt.history.clear()
  attempt
}

// Starting again adds no star and removes none, and forgets no help, mark or best table.
pub proof fn resuming_changes_nothing(attempt: Attempt) {
  claim Attempt.resume(attempt.puzzle, attempt.work()).work() == attempt.work()
  claim Attempt.resume(attempt.puzzle, attempt.work()).was_helped() == attempt.was_helped()
}

pub fn Attempt.is_solved(self) -> Bool {
  // The boards alone decide. The teacher's table has no say.
  claim result
    == every example in @puzzle.examples { judge(example.board, @guess) == example.label }

  fits(@puzzle.examples, @guess)
}

pub fn Attempt.is_at_par(self) -> Bool { @is_solved() and @guess.mark_count() <= @puzzle.par() }

// Where a table comes from. A best table from an earlier run comes with the stars that it had.
type Origin = player | teacher | saved_best(EarnedStars)
type EarnedStars = Int where 1 <= it <= max_stars

// What an edit earns: one star for a solution, and two for one at par that had no help. Help is a
// hint, or a look at the teacher's table, since that's at par and the player could simply copy it.
fn Attempt.stars_for(self, guess: Movement, origin: Origin) -> Size {
  if not fits(@puzzle.examples, guess) { return 0 }
  if guess.mark_count() > @puzzle.par() { return 1 }

  // No field notes an earlier look. It shows in what it left: a best table at par, with one star.
  has_looked = @stars == 1 and @best is some(kept) and kept.mark_count() <= @puzzle.par()
  if @has_had_hint or has_looked { return 1 }
  match origin {
    :player => 2
    :teacher => 1
    :saved_best(stars) => stars
  }
}

pub fn Attempt.cycle_mark(edit self, cell: Cell) {
  // Only a hint or a look costs the second star, so each other edit has this claim.
  claim @has_had_hint == old @has_had_hint and @was_helped() == (old self).was_helped()

  var cycled = copy @guess
  cycled.cycle(cell)
  @change_to(cycled)
}

pub fn Attempt.erase_mark(edit self, cell: Cell) {
  claim @has_had_hint == old @has_had_hint and @was_helped() == (old self).was_helped()

  @change_to(@guess.with_mark(cell, :blank))
}

pub fn Attempt.clear(edit self) {
  claim @has_had_hint == old @has_had_hint and @was_helped() == (old self).was_helped()

  @change_to(Movement.blank())
}

// Does nothing if there's no best table.
pub fn Attempt.restore_best(edit self) {
  claim @has_had_hint == old @has_had_hint and @was_helped() == (old self).was_helped()
  claim @guess == (old @best else old @guess)

  if @best is some(kept) { @change_to(kept) }
}

// Puts the teacher's table in place of the player's. Does nothing until the puzzle has a star.
pub fn Attempt.show_answer(edit self) {
  claim if old @stars == 0 { identical(self, old self) } else { @guess == @puzzle.answer }
  claim @stars == old @stars and @has_had_hint == old @has_had_hint
  claim if @stars == 1 { @was_helped() }

  // It's one edit, or none if the table stays as it was.
  claim @history == if @guess == old @guess { old @history } else { old @history + [old @guess] }

  if @stars > 0 { @change_to(@puzzle.answer, :teacher) }
}

pub fn Attempt.undo(edit self) {
  claim @has_had_hint == old @has_had_hint and @was_helped() == (old self).was_helped()

  if @history.pop() is some(earlier) { @guess = earlier }
}

// Makes one cell the same as the teacher's, and returns it. Missing marks come before stray ones.
// Returns none if the puzzle is already solved at par.
pub fn Attempt.take_hint(edit self) -> Cell? {
  claim (result is none)
    == (fits(@puzzle.examples, old @guess)
      and (old @guess).mark_count() <= @puzzle.answer.mark_count())

  // A hint corrects one cell, and leaves the rest alone.
  claim if result is some(hinted) {
    @has_had_hint
      and (old @guess).marks[hinted] != @puzzle.answer.marks[hinted]
      and @guess.marks[hinted] == @puzzle.answer.marks[hinted]
      and every cell in 0..cell_count {
        cell == hinted or @guess.marks[cell] == (old @guess).marks[cell]
      }
  } else {
    @guess == old @guess and @has_had_hint == old @has_had_hint and @stars == old @stars
  }

  if @is_at_par() { return none }
  answer = @puzzle.answer
  var differing = List<Cell>()
  for cell in 0..cell_count {
    // The proof takes many times as long without this.
    invariant every found in differing { @guess.marks[found] != answer.marks[found] }

    if @guess.marks[cell] != answer.marks[cell] { differing.push(cell) }
  }

  hinted = differing.first_where(cell => answer.marks[cell] is not :blank) else differing[0]
  @has_had_hint = true
  @change_to(@guess.with_mark(hinted, answer.marks[hinted]))
  hinted
}

// Every edit goes through here. One that changes nothing leaves nothing to undo.
fn Attempt.change_to(edit self, guess: Movement, origin: Origin = :player) {
  if guess == @guess { return }
  earned = @stars_for(guess, origin)
  @stars = max(@stars, earned)
  is_smaller = if @best is some(kept) { guess.mark_count() < kept.mark_count() } else { true }
  if earned > 0 and is_smaller { @best = guess }
  @history.push(@guess)
  @guess = guess
}
