// What one run keeps for the next, and which course and puzzle that opens.
import server/scenarios { HostProcess, becomes_true, power_loss, start_command, wait }
import /src/course { Course, Work }
import /src/movement { Movement }
import /src/progress { Progress }
import /src/samples { one_step, solution, three_steps, two_steps }
import ./machine {
  Leaving, at_home, expect_puzzle, expect_refusal, leave, listing, play_two_puzzles, press, quit,
  remove_home_file, saved_bytes, screen, solve_first_puzzle, start, write_home_file,
}

test "with no options, the last course carries on, with nothing to undo" with scenarios {
  at_home(() => {
    play_two_puzzles()
    game = start("")
    expect_puzzle(screen(game), 2, one_step, total: 2)
    expect_puzzle(press(game, "u"), 2, one_step, total: 2)
    expect_puzzle(press(game, "p"), 1, solution, total: 2)
    expect screen(game).stars() == "★★"
  })
}

test "each course keeps its own place and total" with scenarios {
  at_home(() => {
    play_two_puzzles()
    second = start("--seed 2")
    expect_puzzle(screen(second), 1, Movement.blank(), total: 0)
    _ = quit(second)
    expect quit(start("--puzzle 3")).ends_with("--seed 2 --puzzle 3")

    fresh = start("--new")
    expect_puzzle(screen(fresh), 1, Movement.blank(), total: 0)
    expect press(fresh, "r").place() is not "Seed 1" | "Seed 2"
    _ = quit(fresh)
    expect_puzzle(screen(start("--seed 1")), 2, one_step, total: 2)
  })
}

test "the best table is kept apart from the marks" with scenarios {
  at_home(() => {
    first = start("--seed 1")
    expect_puzzle(press(first, "b"), 1, Movement.blank(), total: 0)
    expect press(first, "{three_steps}r").record_rows() == ["▸ 1 First steps ★☆ 3 2"]
    expect press(first, "rkxr").record_rows() == ["▸ 1 First steps ★★ 2 2"]
    _ = press(first, "rkh c")
    _ = quit(first)

    game = start("")
    expect_puzzle(screen(game), 1, Movement.blank(), total: 2)
    expect_puzzle(press(game, "b"), 1, solution, total: 2)
    expect_puzzle(press(game, "u"), 1, Movement.blank(), total: 2)
  })
}

test "a puzzle whose marks are erased loses its row, but not its undo history" with scenarios {
  at_home(() => {
    game = start("--seed 1")
    expect press(game, " nr").record_rows() == ["1 First steps ☆☆ - 2", "▸ 2 More steps ☆☆ - 3"]
    expect press(game, "rpxnr").record_rows() == ["▸ 2 More steps ☆☆ - 3"]
    expect_puzzle(press(game, "rpu"), 1, one_step, total: 0)
  })
}

test "a hint that was undone still counts, however the game is stopped" with scenarios {
  at_home(() => {
    first = start("--seed 1")
    expect press(first, "t").guess() == one_step
    first.type_text("u")
    expect becomes_true(1s, () => screen(first).guess() == Movement.blank())
    if each(true, false) { power_loss() } else { first.signal(each(:kill, :hup, :term)) }
    wait(1s)

    game = start("")
    expect press(game, two_steps).stars() == "★☆"
    expect press(game, "r").record_rows() == ["▸ 1 First steps ★☆ 2 2 hint"]
  })
}

test "a hint after the second star is on the record, and costs nothing" with scenarios {
  at_home(() => {
    first = solve_first_puzzle()
    _ = press(first, "ct")
    _ = quit(first)
    expect press(start(""), "r").record_rows() == ["▸ 1 First steps ★★ 2 2 hint"]
  })
}

fn start_without_room(arguments: Str, size: (Int, Int) = (80, 23)) -> HostProcess {
  game = start_command(arguments, has_terminal: true)
  game.resize(size.0, size.1)
  expect becomes_true(2s, () => game.terminal_output().contains("Make the terminal"))
  game
}

// Returns as soon as the puzzle has been drawn.
fn make_room(game: HostProcess) {
  game.resize(80, 24)
  expect becomes_true(2s, () => game.terminal_output().contains("MOVES"))
}

test "a course counts as played only once its puzzle has been on the screen" with scenarios {
  at_home(() => {
    _ = quit(solve_first_puzzle())
    for options in ["--new", "--puzzle 9"] { _ = quit(start_without_room(options)) }
    expect listing() == ["seed 1: 2 stars, puzzle 1 (last played)"]

    game = start_without_room("--seed 2")
    make_room(game)
    game.signal(:kill)
    expect quit(start("")).ends_with("--seed 2 --puzzle 1")
  })
}

data Opening { has_played: Bool, seed: SmallSeed?, puzzle: EarlyPuzzle?, is_narrow: Bool }
type SmallSeed = Int where 1 <= it <= 2
type EarlyPuzzle = Int where 1 <= it <= 2

// With no way of leaving, the game is killed.
test "the file gains a course or a place exactly when its puzzle is drawn" (
  opening: Opening,
  is_drawn: Bool,
  is_removed: Bool,
  way: Leaving?,
) with scenarios {
  set_time_limit(120s)
  at_home(() => {
    var expected = Progress.new()
    if opening.has_played {
      var course = Course.new()
      course.keep(1, Work { guess: solution, best: solution, stars: 2 })
      expected.keep(1, course)
      write_home_file(expected)
    }

    seed_option = opening.seed.map(seed => "--seed {seed}") else "--new"
    puzzle_option = opening.puzzle.map(number => "--puzzle {number}") else ""
    size = if opening.is_narrow { (79, 50) } else { (200, 23) }
    game = start_without_room("{seed_option} {puzzle_option}", size)
    game.type_text("nt ")
    wait(3s)
    expect_refusal("", "is in use")

    if is_drawn {
      make_room(game)
      game.resize(size.0, size.1)
    }

    if way is some(chosen) {
      if is_removed { remove_home_file() }
      leave(game, chosen)
      expect game.wait_for_exit(2s) == chosen.exit_code
    } else {
      game.signal(:kill)
    }

    saved = Progress.decode(saved_bytes()) else panic("the file is damaged")
    if is_drawn {
      seed = opening.seed else saved.last_seed else panic("the new course wasn't saved")
      expect opening.seed is not none or not expected.has_played(seed)
      var course = expected.course_of(seed)
      course.open_number = opening.puzzle else 1
      expected.keep(seed, course)
    }

    expect saved == expected
  })
}
