// The options that choose a file, and the parting line that gives them back.
import file_details
import io
import server/scenarios { read_file_bytes, run_command, start_command, write_file }
import /src/main
import /src/movement { Movement }
import /src/progress { Progress }
import /src/samples { one_step, solution, two_steps }
import ./machine {
  at_home, expect_puzzle, expect_refusal, home_file, play_two_puzzles, press, quit, read_home_file,
  saved_bytes, screen, solve_first_puzzle, start,
}

test "the first puzzle in README.md goes as it says" with scenarios {
  at_home(() => {
    game = start("--no-save --seed 1")
    for (keys, outcomes) in [
      ("", "✗ now safe, ✓ safe, ✗ now safe"),
      (" ", "✗ now safe, ✓ safe, ✓ check"),
      ("jjl ", "✓ checkmate, ✓ safe, ✓ check"),
    ] {
      expect press(game, keys).boards().map(board => board.outcome).join(", ") == outcomes
    }

    solved = screen(game)
    expect solved.stars() == "★★" and solved.marks_and_par() == "2 marks, par 2"
    expect solved.comment() == "Solved at par! The very piece I had in mind. Press n to go on."
    expect quit(game) == "You earned 2 stars. To carry on, run with --no-save --seed 1 --puzzle 1"
  })
}

test "options that contradict each other are a usage error" with scenarios {
  at_home(() => {
    expect run_command(each("--new --seed 1", "--save other --no-save")).exit_code == 2
    expect read_home_file() is none
  })
}

test "--no-save and --save leave the usual file alone" with scenarios {
  at_home(() => {
    play_two_puzzles()
    before = saved_bytes()
    for option in ["--no-save", "--save other"] {
      game = start("{option} --seed 1")
      expect_puzzle(screen(game), 1, Movement.blank(), total: 0)
      _ = press(game, "t")
      expect quit(game).ends_with("run with {option} --seed 1 --puzzle 1")
      expect saved_bytes() == before
    }

    expect read_file_bytes("other") is not none
  })
}

test "--no-save makes no file, and is in the parting line" with scenarios {
  at_home(() => {
    game = start("--no-save --seed 1")
    _ = press(game, "tt")
    expect quit(game) == "You earned 1 star. To carry on, run with --no-save --seed 1 --puzzle 1"
    expect io.list_names("/home/ann") == [".profile"]
  })
}

test "the parting line's options carry on, whatever the file is called" with scenarios {
  at_home(() => {
    game = start("{each("--save 'Ann B'", "--save=-x")} --seed -7")
    _ = press(game, "n ")
    (_, options) = quit(game).cut_text("run with ")
    expect_puzzle(screen(start(options else panic("there are none"))), 2, one_step, total: 0)
  })
}

test "with no home folder, one of two options is needed" with scenarios {
  settings: [Str] = [each("OTHER=1", "HOME=", "HOME=/nowhere")]
  scenarios.run(main.main, autostart: false, settings: settings, () => {
    expect_refusal("", "--save FILE or --no-save")
    expect_refusal("--list", "there's no home folder")
    _ = quit(start(each("--no-save", "--save game")))
  })
}

test "a --save name that ends in a slash is refused, and nothing is made" with scenarios {
  at_home(() => {
    expect_refusal("--save /home/ann/new/ --seed 1", "/home/ann/new/")
    expect io.list_names("/home/ann") == [".profile"]

    _ = quit(solve_first_puzzle())
    before = saved_bytes()
    expect_refusal(
      "--save {home_file.display()}/",
      "\"{home_file.display()}/\" is a name for a folder",
    )
    expect saved_bytes() == before and io.list_names("/home/ann") == [".missing-piece", ".profile"]
  })
}

// Each name in dir, with its contents if it's a file.
fn folder_contents() -> List<(Text, List<u8>?)> {
  io.list_names("dir").map(name => (name, io.read("dir/{name}") catch _ { none }))
}

test "any --save name is either saved every time or never written to" with scenarios {
  set_time_limit(120s)
  at_home(() => {
    write_file("dir/game", Progress.new().encode())
    io.make_folders("dir/folder")
    file_details.make_symlink("new", "dir/to_file")
    file_details.make_symlink("new/", "dir/to_folder")
    file_details.make_symlink("to_folder", "dir/to_link")
    before = folder_contents()

    start_of_name = each("new", "game", "folder", "to_file", "to_folder", "to_link")
    name = "dir/{start_of_name}{each("", "/", "//", "/.", "/x")}"
    game = start_command("--save {name} --seed 1", has_terminal: true)
    if game.wait_for_exit(2s) is some(exit_code) {
      output = game.terminal_output()
      expect name is not "dir/new" | "dir/game" | "dir/to_file" | "dir/folder/x"
      expect exit_code == 1 and output.contains(name) and not output.contains("in use")
      expect not output.contains("\x1b") and folder_contents() == before
    } else if screen(game).says_not_saved() {
      expect not name.ends_with("/") and press(game, two_steps).says_not_saved()
      expect folder_contents() == before
    } else {
      expect not press(game, two_steps).says_not_saved()
      _ = quit(game)
      expect_puzzle(screen(start("--save {name}")), 1, solution, total: 2)
    }
  })
}
