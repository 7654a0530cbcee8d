// A file that another game is using, or that another program has written, is left alone.
import io
import sim
import server/scenarios { read_file_bytes, set_disk_fault, start_command, wait, write_file }
import /src/meddling { Meddling, copy_over }
import /src/movement { Movement }
import /src/samples { one_step }
import ./machine {
  at_home, expect_puzzle, expect_refusal, expect_unsaved_exit, home_file, play_two_puzzles, press,
  quit, read_home_file, remove_home_file, saved_bytes, screen, solve_first_puzzle, start,
}

test "a file is in use until its game is killed, but no other file is" with scenarios {
  at_home(() => {
    play_two_puzzles()
    first = start("")
    expect_refusal("", "is in use")
    expect_refusal("--save {home_file.display()}", "is in use")
    _ = quit(start("--save /home/ann/other"))
    _ = quit(start("--no-save"))
    first.signal(:kill)
    expect_puzzle(screen(start("")), 2, one_step, total: 2)
  })
}

test "of two games that start at once with no file, one plays" with scenarios {
  at_home(() => {
    sim.set_max_delay(100ms)  // Or one of them might not have started when the test looks.
    games = simulate(only: [], () => {
      started = ["--seed 1", "--seed 2"].map(options => start_command(options, has_terminal: true))
      wait(3s)  // The other one waits a second for its turn to make the file.
      started
    })

    expect games.count(game => game.exit_code() is none) == 1
    expect games.count(
      game => game.exit_code() == 1 and game.terminal_output().contains("is in use")
    ) == 1
  })
}

test "a file that isn't a whole saved game is named, and left alone" with scenarios {
  at_home(() => {
    play_two_puzzles()
    whole = saved_bytes()
    for contents in [copy "hello".bytes, [], copy whole[..whole.size / 2]] {
      write_file("odd", contents)
      expect_refusal("--save odd", "\"odd\" is damaged, or isn't a saved game")
      expect read_file_bytes("odd") == contents
    }

    expect_refusal("--save dir", "can't read \"dir\"")
  })
}

test "a backup that's restored during play is left alone" with scenarios {
  at_home(() => {
    _ = quit(solve_first_puzzle())
    backup = saved_bytes()
    remove_home_file()

    game = start("--seed 2")
    copy_over(home_file, backup)
    expect press(game, " ").says_not_saved()
    game.type_text("q")
    expect_unsaved_exit(game)
    expect saved_bytes() == backup
    expect quit(start("")) == "You earned 2 stars. To carry on, run with --seed 1 --puzzle 1"
  })
}

// The file is recognized by its bytes, so this needs the puzzles to be saved in the same order.
test "a backup is harmless after an edit that was undone" with scenarios {
  at_home(() => {
    game = start("--seed 1")
    _ = press(game, " n p")
    backup = saved_bytes()
    for key in ["c", "u"] { _ = press(game, key) }
    copy_over(home_file, backup)
    expect not press(game, " ").says_not_saved()
  })
}

test "saving stops while the file has other contents, and only then" with scenarios {
  at_home(() => {
    game = start("--seed 1")
    _ = press(game, " ")
    copy_over(home_file, saved_bytes())
    solved = press(game, "jjl ")
    expect solved.stars() == "★★" and not solved.says_not_saved()

    for contents in ["hello", ""] {
      copy_over(home_file, contents)
      expect press(game, "n").says_not_saved() and saved_bytes() == contents
    }

    remove_home_file()
    expect not press(game, "p").says_not_saved()
    _ = quit(game)
    expect_puzzle(screen(start("")), 2, Movement.blank(), total: 2)
  })
}

test "what's put in the file's place in the middle of a slow save is left alone" with scenarios {
  at_home(() => {
    game = start("--seed 1")
    versions = [saved_bytes()]
    set_disk_fault(:slow(1s))
    game.type_text(" ")
    wait(each(100ms, 900ms, 1500ms))
    meddling: Meddling = each(:copy_over(:another_game), :move_over(:another_game))
    contents = meddling.apply(home_file, versions)
    wait(5s)
    expect read_home_file() == contents and press(game, "n").says_not_saved()
    expect io.list_names("/home/ann") == [".missing-piece", ".profile"]
  })
}
