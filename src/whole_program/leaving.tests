// Leaving after the file has been removed or replaced.
import file_details
import io
import server/scenarios { remove_file, set_disk_fault }
import /src/course { Work }
import /src/meddling { Meddling, copy_over }
import /src/movement { Movement }
import /src/progress { Progress }
import /src/samples { solution, two_steps }
import ./machine {
  Leaving, at_home, expect_unsaved_exit, home_file, leave, listing, press, quit, read_home_file,
  remove_home_file, saved_bytes, screen, solve_first_puzzle, start,
}

// Whether the file has the solved first puzzle of seed 1, with these marks in its table.
fn file_has_work(guess: Movement) -> Bool {
  saved = read_home_file() else return false
  Progress.decode(saved)?.course_of(1).work_on(1) == Work { guess, best: solution, stars: 2 }
}

test "leaving makes a removed file again" with scenarios {
  at_home(() => {
    game = solve_first_puzzle()
    remove_home_file()
    (key, exit_code) = each(("q", 0), ("\x03", 130))
    game.type_text(key)
    expect game.wait_for_exit(2s) == exit_code
    expect quit(start("")) == "You earned 2 stars. To carry on, run with --seed 1 --puzzle 1"
  })
}

test "leaving makes a link's removed file again, and keeps the link" with scenarios {
  at_home(() => {
    file_details.make_symlink("game", "dir/link")
    game = start("--save dir/link --seed 1")
    _ = press(game, two_steps)
    remove_file("dir/game")
    _ = quit(game)
    expect file_details.link_target("dir/link") == "game"
    expect io.list_names("dir") == ["game", "link", "other"]
    for name in ["link", "game"] {
      expect listing("--save dir/{name}") == ["seed 1: 2 stars, puzzle 1 (last played)"]
    }
  })
}

test "a file that leaving makes again has every course in it" with scenarios {
  at_home(() => {
    _ = quit(solve_first_puzzle())
    game = start("--seed 2 --puzzle 3")
    remove_home_file()
    expect listing() == ["No saved courses"]
    _ = quit(game)
    expect listing() == ["seed 1: 2 stars, puzzle 1", "seed 2: 0 stars, puzzle 3 (last played)"]
  })
}

test "leaving says so if the file's folder has gone, and doesn't make it" with scenarios {
  at_home(() => {
    game = start("--save dir/game --seed 1")
    _ = press(game, two_steps)
    io.remove_tree("dir")
    game.type_text("q")
    expect_unsaved_exit(game)
    expect not io.exists("dir")
  })
}

test "leaving says so if an older copy has taken the file's place" with scenarios {
  at_home(() => {
    game = start("--seed 1")
    _ = press(game, " ")
    older = saved_bytes()
    _ = press(game, "jjl ")
    if each(true, false) { io.save(home_file, older) } else { copy_over(home_file, older) }
    game.type_text("q")
    expect_unsaved_exit(game)
    expect saved_bytes() == older
  })
}

// Three presses of space bring the table back to what it was.
type Presses = Int where 0 <= it <= 3

test "a game leaves with all of its work in the file, or says that it couldn't" (
  meddlings: (Meddling?, Meddling?),
  is_disk_broken: Bool,
  presses: Presses,
  way: Leaving,
) with scenarios {
  set_time_limit(120s)
  at_home(() => {
    game = start("--seed 1")
    var versions = [" ", "jjl kkh"].map(keys => {
      _ = press(game, keys)
      saved_bytes()
    })

    if meddlings.0 is some(meddling) { _ = meddling.apply(home_file, versions) }
    if is_disk_broken { set_disk_fault(:error, optional: true) }
    for _ in 0..presses {
      if not press(game, " ").says_not_saved() { versions.push(saved_bytes()) }
    }

    if meddlings.1 is some(meddling) and not is_disk_broken {
      _ = meddling.apply(home_file, versions)
    }

    guess = screen(game).guess()
    found = read_home_file()
    can_save = not is_disk_broken and (found is none or found == versions.last())
    is_kept = can_save or file_has_work(guess)
    leave(game, way)
    if is_kept {
      expect game.wait_for_exit(2s) == way.exit_code and file_has_work(guess)
      expect not game.terminal_output().contains("missing-piece: Not saved")
    } else {
      expect_unsaved_exit(game)
      expect read_home_file() == found
    }
  })
}
