// Looking at the teacher's table with a, and what's saved of that.
import server/scenarios { HostProcess }
import /src/movement { Movement }
import /src/samples { one_step, slide_and_step, solution, three_steps, two_steps }
import ./machine { at_home, expect_puzzle, press, quit, screen, start }

// Earns two stars with another piece than the teacher's, looks at that one, and opens the record.
fn compare_answers() -> HostProcess {
  game = start("--seed 1")
  solved = press(game, "  jjl ")
  expect solved.guess() == slide_and_step and solved.stars() == "★★"
  expect solved.comment().contains("Press a to see it")

  shown = press(game, "a")
  expect shown.guess() == solution and shown.cursor() == solved.cursor() and shown.stars() == "★★"
  expect press(game, "r").record_rows() == ["▸ 1 First steps ★★ 2 2"]
  game
}

test "a look at the teacher's table is one edit, and leaves the player's best" with scenarios {
  at_home(() => {
    game = compare_answers()
    expect_puzzle(press(game, "rau"), 1, slide_and_step, total: 2)
    expect_puzzle(press(game, "ca"), 1, solution, total: 2)
    expect_puzzle(press(game, "u"), 1, Movement.blank(), total: 2)
    expect_puzzle(press(game, "b"), 1, slide_and_step, total: 2)
  })
}

test "the teacher's table is saved like any other marks" with scenarios {
  at_home(() => {
    _ = quit(compare_answers())
    game = start("")
    expect_puzzle(screen(game), 1, solution, total: 2)
    expect press(game, "r").record_rows() == ["▸ 1 First steps ★★ 2 2"]
    expect_puzzle(press(game, "rb"), 1, slide_and_step, total: 2)
  })
}

test "the teacher's table becomes the best if it has fewer marks" with scenarios {
  at_home(() => {
    game = start("--seed 1")
    hinted = press(game, "jl tt").guess()
    expect hinted.mark_count() == 3
    expect press(game, "r").record_rows() == ["▸ 1 First steps ★☆ 3 2 hint"]
    expect_puzzle(press(game, "ra"), 1, solution, total: 1)
    expect press(game, "r").record_rows() == ["▸ 1 First steps ★☆ 2 2 hint"]
    expect_puzzle(press(game, "ru"), 1, hinted, total: 1)
  })
}

test "each puzzle's answer stays hidden until that puzzle has a star" with scenarios {
  at_home(() => {
    game = start("--seed 1")
    expect_puzzle(press(game, "a"), 1, Movement.blank(), total: 0)
    expect_puzzle(press(game, " a"), 1, one_step, total: 0)
    expect press(game, "jjl r").record_rows() == ["▸ 1 First steps ★★ 2 2"]
    expect_puzzle(press(game, "rna"), 2, Movement.blank(), total: 2)
  })
}

test "a does nothing on the record, and only closes the help" with scenarios {
  at_home(() => {
    game = start("--seed 9 --puzzle 3")
    with_jump = Movement.from_picture("..... .S.S. ..... ..... ..j..")
    expect_puzzle(press(game, "h  ll  hjjj "), 3, with_jump, total: 2)
    expect_puzzle(press(game, "rar?a"), 3, with_jump, total: 2)

    shown = press(game, "a")
    expect_puzzle(shown, 3, Movement.from_picture("..... .S.S. ..... ..S.. ....."), total: 2)
    expect shown.boards().map(board => board.outcome.starts_with("✓")) == [true; 4]
  })
}

test "one star is still one after a look, however the game is stopped" with scenarios {
  at_home(() => {
    first = start("--seed 1")
    expect_puzzle(press(first, "{three_steps}a"), 1, solution, total: 1)
    if each(true, false) { _ = quit(first) } else { first.signal(:kill) }

    game = start("")
    expect_puzzle(screen(game), 1, solution, total: 1)
    expect_puzzle(press(game, "c{two_steps}"), 1, solution, total: 1)
    expect press(game, "r").record_rows() == ["▸ 1 First steps ★☆ 2 2"]
  })
}
