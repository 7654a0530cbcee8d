// Playing while saves are slow or fail.
import io
import server/scenarios { HostProcess, becomes_true, set_disk_fault, wait }
import /src/course { Course, Work }
import /src/movement { Movement }
import /src/progress { Progress }
import /src/samples { one_step, solution, two_steps }
import ./machine {
  at_home, expect_puzzle, expect_refusal, expect_unsaved_exit, listing, press, quit, saved_bytes,
  screen, start, write_home_file,
}

// Earns two stars that can't be saved.
fn play_until_saving_fails() -> HostProcess {
  game = start("--save dir/game --seed 1")
  expect not press(game, " ").says_not_saved()
  set_disk_fault(each(:full, :error))
  shown = press(game, "jjl ")
  expect shown.stars() == "★★" and shown.says_not_saved()
  game
}

test "play goes on while saving fails, and the next save that works keeps it all" with scenarios {
  at_home(() => {
    game = play_until_saving_fails()
    set_disk_fault(:ok)
    expect not press(game, "n").says_not_saved()
    _ = quit(game)
    expect_puzzle(screen(start("--save dir/game")), 2, Movement.blank(), total: 2)
  })
}

test "a save that failed is tried again without a key" with scenarios {
  at_home(() => {
    game = play_until_saving_fails()
    set_disk_fault(:ok)
    expect becomes_true(2s, () => not screen(game).says_not_saved())
    game.signal(:kill)
    expect_puzzle(screen(start("--save dir/game")), 1, solution, total: 2)
  })
}

test "leaving while unsaved says so, and exits with 1" with scenarios {
  at_home(() => {
    game = play_until_saving_fails()
    if each(true, false) { game.type_text(each("q", "\x03")) } else { game.signal(:term) }
    expect_unsaved_exit(game)
    set_disk_fault(:ok)
  })
}

test "leaving is a success on a broken disk, if the file still holds the work" with scenarios {
  at_home(() => {
    game = start("--seed 1")
    _ = press(game, "t")
    set_disk_fault(:error, optional: true)
    expect not press(game, "hjr").says_not_saved()
    _ = quit(game)
  })
}

test "a file in a missing folder is played without saving" with scenarios {
  at_home(() => {
    expect screen(start("--save nowhere/game --seed 1")).says_not_saved()
  })
}

test "once a missing folder is made, the file is saved and locked without a key" with scenarios {
  at_home(() => {
    game = start("--save later/game --seed 1")
    expect press(game, two_steps).says_not_saved()
    io.make_folders("later")
    expect becomes_true(2s, () => not screen(game).says_not_saved())
    expect listing("--save later/game") == ["seed 1: 2 stars, puzzle 1 (last played)"]
    expect_refusal("--save later/game", "is in use")
    _ = quit(game)
  })
}

test "on a slow disk, the screen keeps up with a held key" with scenarios {
  at_home(() => {
    game = start("--seed 1")
    set_disk_fault(:slow(100ms))
    var seen = List<Movement>()
    for _ in 0..100 {
      game.type_text(" ")
      wait(30ms)
      seen.push_unique(screen(game).guess())
    }

    game.type_text("r")
    expect seen.size > 1 and becomes_true(500ms, () => screen(game).title() == "Your record")
    expect press(game, "r").guess() == one_step
  })
}

test "whatever fails, what was shown as saved is there the next time" with scenarios {
  set_time_limit(120s)
  at_home(() => {
    var progress = Progress.new(), other = Course.new()
    other.keep(1, Work { guess: one_step, best: solution, stars: 2 })
    progress.keep(1, other)
    write_home_file(progress)

    first = start("--seed 2")
    simulate(() => {
      for key in "tt".chars { _ = press(first, "{key}") }
    })

    last_seen = screen(first)
    if first.exit_code() is none { first.signal(:kill) }

    game = start("--seed 2")
    if not last_seen.says_not_saved() {
      expect screen(game).guess().mark_count() >= last_seen.guess().mark_count()
      if last_seen.stars() == "★☆" { expect screen(game).stars() == "★☆" }
      if last_seen.guess() != Movement.blank() {
        expect press(game, "r").record_rows()[0].ends_with("hint")
      }
    }

    expect Progress.decode(saved_bytes())?.course_of(1) == other
  })
}
