// What --list prints, and what it refuses.
import io
import server/scenarios { CommandResult, read_file, run_command, write_file }
import /src/course { Course }
import /src/progress { Progress }
import ./machine {
  at_home, expect_refusal, listing, play_two_puzzles, press, quit, saved_bytes, start,
}

test "--list gives each course, and doesn't disturb a game that's open" with scenarios {
  at_home(() => {
    _ = quit(start("--seed 10"))
    play_two_puzzles()
    game = start("--seed 9 --puzzle 3")
    _ = press(game, "ttt")
    before = saved_bytes()
    expect listing() == [
      "seed 1: 2 stars, puzzle 2",
      "seed 9: 1 star, puzzle 3 (last played)",
      "seed 10: 0 stars, puzzle 1",
    ]

    expect saved_bytes() == before and not press(game, "n").says_not_saved()
    expect listing()[1] == "seed 9: 1 star, puzzle 4 (last played)"
    expect_refusal("", "is in use")
  })
}

test "--list reads the file that --save names, whatever its seeds are" with scenarios {
  at_home(() => {
    var progress = Progress.new()
    write_file("other", progress.encode())
    expect listing("--save other") == ["No saved courses"]

    for seed in [Int.max_value(), -2, Int.min_value(), -10] { progress.keep(seed, Course.new()) }
    write_file("other", progress.encode())
    expect listing("--save other") == [
      "seed {Int.min_value()}: 0 stars, puzzle 1",
      "seed -10: 0 stars, puzzle 1 (last played)",
      "seed -2: 0 stars, puzzle 1",
      "seed {Int.max_value()}: 0 stars, puzzle 1",
    ]
  })
}

test "--list makes no file, and refuses a bad one as a start does" with scenarios {
  at_home(() => {
    expect run_command("--list") == CommandResult { stdout: "No saved courses\n" }
    expect io.list_names("/home/ann") == [".profile"]
    write_file("bad", "hello")
    expect_refusal("--list --save bad", "\"bad\" is damaged, or isn't a saved game")
    expect read_file("bad") == "hello"
    expect_refusal("--list --save dir", "can't read \"dir\"")
  })
}

test "--list is in the help, and takes no option but --save" with scenarios {
  at_home(() => {
    expect run_command("--help").stdout.contains("--list")
    for option in ["--new", "--seed 1", "--puzzle 2", "--no-save"] {
      expect run_command("--list {option}").exit_code == 2
    }
  })
}
