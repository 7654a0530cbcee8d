// These tests run the real main again and again, on a simulated machine with terminals and a disk.
import file_details
import io
import sim
import server/scenarios {
  CommandResult, HostProcess, becomes_true, power_loss, read_file, read_file_bytes, remove_file,
  run_command, set_disk_fault, start_command, wait, write_file,
}
import ./course { Course, Work }
import ./main
import ./meddling { Meddling, copy_over }
import ./movement { Movement }
import ./progress { Progress }
import ./samples { one_step, slide_and_step, solution, three_steps, two_steps }
import ./whole_program/machine {
  Leaving, at_home, expect_puzzle, expect_refusal, expect_unsaved_exit, home_file, leave, listing,
  play_two_puzzles, press, quit, saved_bytes, screen, solve_first_puzzle, start, read_home_file,
  remove_home_file, write_home_file,
}

test "with no options, the last course carries on, with nothing to undo" with scenarios {
  at_home(() => {
    play_two_puzzles()
    game = start("")
    expect_puzzle(screen(game), 2, one_step, total: 2)
    expect_puzzle(press(game, "u"), 2, one_step, total: 2)
    expect_puzzle(press(game, "p"), 1, solution, total: 2)
    expect screen(game).stars() == "★★"
  })
}

test "the best table is kept apart from the marks" with scenarios {
  at_home(() => {
    first = start("--seed 1")
    expect_puzzle(press(first, "b"), 1, Movement.blank(), total: 0)
    expect press(first, "{three_steps}r").record_rows() == ["▸ 1 First steps ★☆ 3 2"]
    expect press(first, "rkxr").record_rows() == ["▸ 1 First steps ★★ 2 2"]
    _ = press(first, "rkh c")
    _ = quit(first)

    game = start("")
    expect_puzzle(screen(game), 1, Movement.blank(), total: 2)
    expect_puzzle(press(game, "b"), 1, solution, total: 2)
    expect_puzzle(press(game, "u"), 1, Movement.blank(), total: 2)
  })
}

// Earns two stars with another piece than the teacher's, looks at that one, and opens the record.
fn compare_answers() -> HostProcess {
  game = start("--seed 1")
  solved = press(game, "  jjl ")
  expect solved.guess() == slide_and_step and solved.stars() == "★★"
  expect solved.comment().contains("Press a to see it")

  shown = press(game, "a")
  expect shown.guess() == solution and shown.cursor() == solved.cursor() and shown.stars() == "★★"
  expect press(game, "r").record_rows() == ["▸ 1 First steps ★★ 2 2"]
  game
}

test "a look at the teacher's table is one edit, and leaves the player's best" with scenarios {
  at_home(() => {
    game = compare_answers()
    expect_puzzle(press(game, "rau"), 1, slide_and_step, total: 2)
    expect_puzzle(press(game, "ca"), 1, solution, total: 2)
    expect_puzzle(press(game, "u"), 1, Movement.blank(), total: 2)
    expect_puzzle(press(game, "b"), 1, slide_and_step, total: 2)
  })
}

test "the teacher's table is saved like any other marks" with scenarios {
  at_home(() => {
    _ = quit(compare_answers())
    game = start("")
    expect_puzzle(screen(game), 1, solution, total: 2)
    expect press(game, "r").record_rows() == ["▸ 1 First steps ★★ 2 2"]
    expect_puzzle(press(game, "rb"), 1, slide_and_step, total: 2)
  })
}

test "each puzzle's answer stays hidden until that puzzle has a star" with scenarios {
  at_home(() => {
    game = start("--seed 1")
    expect_puzzle(press(game, "a"), 1, Movement.blank(), total: 0)
    expect_puzzle(press(game, " a"), 1, one_step, total: 0)
    expect press(game, "jjl r").record_rows() == ["▸ 1 First steps ★★ 2 2"]
    expect_puzzle(press(game, "rna"), 2, Movement.blank(), total: 2)
  })
}

test "the teacher's table becomes the best if it has fewer marks" with scenarios {
  at_home(() => {
    game = start("--seed 1")
    hinted = press(game, "jl tt").guess()
    expect hinted.mark_count() == 3
    expect press(game, "r").record_rows() == ["▸ 1 First steps ★☆ 3 2 hint"]
    expect_puzzle(press(game, "ra"), 1, solution, total: 1)
    expect press(game, "r").record_rows() == ["▸ 1 First steps ★☆ 2 2 hint"]
    expect_puzzle(press(game, "ru"), 1, hinted, total: 1)
  })
}

test "a does nothing on the record, and only closes the help" with scenarios {
  at_home(() => {
    game = start("--seed 9 --puzzle 3")
    with_jump = Movement.from_picture("..... .S.S. ..... ..... ..j..")
    expect_puzzle(press(game, "h  ll  hjjj "), 3, with_jump, total: 2)
    expect_puzzle(press(game, "rar?a"), 3, with_jump, total: 2)

    shown = press(game, "a")
    expect_puzzle(shown, 3, Movement.from_picture("..... .S.S. ..... ..S.. ....."), total: 2)
    expect shown.boards().map(board => board.outcome.starts_with("✓")) == [true; 4]
  })
}

test "one star is still one after a look, however the game is stopped" with scenarios {
  at_home(() => {
    first = start("--seed 1")
    expect_puzzle(press(first, "{three_steps}a"), 1, solution, total: 1)
    if each(true, false) { _ = quit(first) } else { first.signal(:kill) }

    game = start("")
    expect_puzzle(screen(game), 1, solution, total: 1)
    expect_puzzle(press(game, "c{two_steps}"), 1, solution, total: 1)
    expect press(game, "r").record_rows() == ["▸ 1 First steps ★☆ 2 2"]
  })
}

test "each course keeps its own place and total" with scenarios {
  at_home(() => {
    play_two_puzzles()
    second = start("--seed 2")
    expect_puzzle(screen(second), 1, Movement.blank(), total: 0)
    _ = quit(second)
    expect quit(start("--puzzle 3")).ends_with("--seed 2 --puzzle 3")

    fresh = start("--new")
    expect_puzzle(screen(fresh), 1, Movement.blank(), total: 0)
    expect press(fresh, "r").place() is not "Seed 1" | "Seed 2"
    _ = quit(fresh)
    expect_puzzle(screen(start("--seed 1")), 2, one_step, total: 2)
  })
}

test "--no-save and --save leave the usual file alone" with scenarios {
  at_home(() => {
    play_two_puzzles()
    before = saved_bytes()
    for option in ["--no-save", "--save other"] {
      game = start("{option} --seed 1")
      expect_puzzle(screen(game), 1, Movement.blank(), total: 0)
      _ = press(game, "t")
      expect quit(game).ends_with("run with {option} --seed 1 --puzzle 1")
      expect saved_bytes() == before
    }

    expect read_file_bytes("other") is not none
  })
}

test "the parting line's options carry on, whatever the file is called" with scenarios {
  at_home(() => {
    game = start("{each("--save 'Ann B'", "--save=-x")} --seed -7")
    _ = press(game, "n ")
    (_, options) = quit(game).cut_text("run with ")
    expect_puzzle(screen(start(options else panic("there are none"))), 2, one_step, total: 0)
  })
}

test "options that contradict each other are a usage error" with scenarios {
  at_home(() => {
    expect run_command(each("--new --seed 1", "--save other --no-save")).exit_code == 2
    expect read_home_file() is none
  })
}

test "with no home folder, one of two options is needed" with scenarios {
  settings: [Str] = [each("OTHER=1", "HOME=", "HOME=/nowhere")]
  scenarios.run(main.main, autostart: false, settings: settings, () => {
    expect_refusal("", "--save FILE or --no-save")
    expect_refusal("--list", "there's no home folder")
    _ = quit(start(each("--no-save", "--save game")))
  })
}

test "a file that isn't a whole saved game is named, and left alone" with scenarios {
  at_home(() => {
    play_two_puzzles()
    whole = saved_bytes()
    for contents in [copy "hello".bytes, [], copy whole[..whole.size / 2]] {
      write_file("odd", contents)
      expect_refusal("--save odd", "\"odd\" is damaged, or isn't a saved game")
      expect read_file_bytes("odd") == contents
    }

    expect_refusal("--save dir", "can't read \"dir\"")
  })
}

test "a file is in use until its game is killed, but no other file is" with scenarios {
  at_home(() => {
    play_two_puzzles()
    first = start("")
    expect_refusal("", "is in use")
    expect_refusal("--save {home_file.display()}", "is in use")
    _ = quit(start("--save /home/ann/other"))
    _ = quit(start("--no-save"))
    first.signal(:kill)
    expect_puzzle(screen(start("")), 2, one_step, total: 2)
  })
}

test "of two games that start at once with no file, one plays" with scenarios {
  at_home(() => {
    sim.set_max_delay(100ms)  // Or one of them might not have started when the test looks.
    games = simulate(only: [], () => {
      started = ["--seed 1", "--seed 2"].map(options => start_command(options, has_terminal: true))
      wait(3s)  // The other one waits a second for its turn to make the file.
      started
    })

    expect games.count(game => game.exit_code() is none) == 1
    expect games.count(
      game => game.exit_code() == 1 and game.terminal_output().contains("is in use")
    ) == 1
  })
}

test "a hint that was undone still counts, however the game is stopped" with scenarios {
  at_home(() => {
    first = start("--seed 1")
    expect press(first, "t").guess() == one_step
    first.type_text("u")
    expect becomes_true(1s, () => screen(first).guess() == Movement.blank())
    if each(true, false) { power_loss() } else { first.signal(each(:kill, :hup, :term)) }
    wait(1s)

    game = start("")
    expect press(game, two_steps).stars() == "★☆"
    expect press(game, "r").record_rows() == ["▸ 1 First steps ★☆ 2 2 hint"]
  })
}

test "whatever fails, what was shown as saved is there the next time" with scenarios {
  set_time_limit(120s)
  at_home(() => {
    var progress = Progress.new(), other = Course.new()
    other.keep(1, Work { guess: one_step, best: solution, stars: 2 })
    progress.keep(1, other)
    write_home_file(progress)

    first = start("--seed 2")
    simulate(() => {
      for key in "tt".chars { _ = press(first, "{key}") }
    })

    last_seen = screen(first)
    if first.exit_code() is none { first.signal(:kill) }

    game = start("--seed 2")
    if not last_seen.says_not_saved() {
      expect screen(game).guess().mark_count() >= last_seen.guess().mark_count()
      if last_seen.stars() == "★☆" { expect screen(game).stars() == "★☆" }
      if last_seen.guess() != Movement.blank() {
        expect press(game, "r").record_rows()[0].ends_with("hint")
      }
    }

    expect Progress.decode(saved_bytes())?.course_of(1) == other
  })
}

// Earns two stars that can't be saved.
fn play_until_saving_fails() -> HostProcess {
  game = start("--save dir/game --seed 1")
  expect not press(game, " ").says_not_saved()
  set_disk_fault(each(:full, :error))
  shown = press(game, "jjl ")
  expect shown.stars() == "★★" and shown.says_not_saved()
  game
}

test "play goes on while saving fails, and the next save that works keeps it all" with scenarios {
  at_home(() => {
    game = play_until_saving_fails()
    set_disk_fault(:ok)
    expect not press(game, "n").says_not_saved()
    _ = quit(game)
    expect_puzzle(screen(start("--save dir/game")), 2, Movement.blank(), total: 2)
  })
}

test "a save that failed is tried again without a key" with scenarios {
  at_home(() => {
    game = play_until_saving_fails()
    set_disk_fault(:ok)
    expect becomes_true(2s, () => not screen(game).says_not_saved())
    game.signal(:kill)
    expect_puzzle(screen(start("--save dir/game")), 1, solution, total: 2)
  })
}

test "leaving while unsaved says so, and exits with 1" with scenarios {
  at_home(() => {
    game = play_until_saving_fails()
    if each(true, false) { game.type_text(each("q", "\x03")) } else { game.signal(:term) }
    expect_unsaved_exit(game)
    set_disk_fault(:ok)
  })
}

test "leaving is a success on a broken disk, if the file still holds the work" with scenarios {
  at_home(() => {
    game = start("--seed 1")
    _ = press(game, "t")
    set_disk_fault(:error, optional: true)
    expect not press(game, "hjr").says_not_saved()
    _ = quit(game)
  })
}

test "a file in a missing folder is played without saving" with scenarios {
  at_home(() => {
    expect screen(start("--save nowhere/game --seed 1")).says_not_saved()
  })
}

test "on a slow disk, the screen keeps up with a held key" with scenarios {
  at_home(() => {
    game = start("--seed 1")
    set_disk_fault(:slow(100ms))
    var seen = List<Movement>()
    for _ in 0..100 {
      game.type_text(" ")
      wait(30ms)
      seen.push_unique(screen(game).guess())
    }

    game.type_text("r")
    expect seen.size > 1 and becomes_true(500ms, () => screen(game).title() == "Your record")
    expect press(game, "r").guess() == one_step
  })
}

test "a backup that's restored during play is left alone" with scenarios {
  at_home(() => {
    _ = quit(solve_first_puzzle())
    backup = saved_bytes()
    remove_home_file()

    game = start("--seed 2")
    copy_over(home_file, backup)
    expect press(game, " ").says_not_saved()
    game.type_text("q")
    expect_unsaved_exit(game)
    expect saved_bytes() == backup
    expect quit(start("")) == "You earned 2 stars. To carry on, run with --seed 1 --puzzle 1"
  })
}

test "saving stops while the file has other contents, and only then" with scenarios {
  at_home(() => {
    game = start("--seed 1")
    _ = press(game, " ")
    copy_over(home_file, saved_bytes())
    solved = press(game, "jjl ")
    expect solved.stars() == "★★" and not solved.says_not_saved()

    for contents in ["hello", ""] {
      copy_over(home_file, contents)
      expect press(game, "n").says_not_saved() and saved_bytes() == contents
    }

    remove_home_file()
    expect not press(game, "p").says_not_saved()
    _ = quit(game)
    expect_puzzle(screen(start("")), 2, Movement.blank(), total: 2)
  })
}

test "what's put in the file's place in the middle of a slow save is left alone" with scenarios {
  at_home(() => {
    game = start("--seed 1")
    versions = [saved_bytes()]
    set_disk_fault(:slow(1s))
    game.type_text(" ")
    wait(each(100ms, 900ms, 1500ms))
    meddling: Meddling = each(:copy_over(:another_game), :move_over(:another_game))
    contents = meddling.apply(home_file, versions)
    wait(5s)
    expect read_home_file() == contents and press(game, "n").says_not_saved()
    expect io.list_names("/home/ann") == [".missing-piece", ".profile"]
  })
}

test "leaving makes a removed file again" with scenarios {
  at_home(() => {
    game = solve_first_puzzle()
    remove_home_file()
    (key, exit_code) = each(("q", 0), ("\x03", 130))
    game.type_text(key)
    expect game.wait_for_exit(2s) == exit_code
    expect quit(start("")) == "You earned 2 stars. To carry on, run with --seed 1 --puzzle 1"
  })
}

test "leaving says so if the file's folder has gone, and doesn't make it" with scenarios {
  at_home(() => {
    game = start("--save dir/game --seed 1")
    _ = press(game, two_steps)
    io.remove_tree("dir")
    game.type_text("q")
    expect_unsaved_exit(game)
    expect not io.exists("dir")
  })
}

test "leaving says so if an older copy has taken the file's place" with scenarios {
  at_home(() => {
    game = start("--seed 1")
    _ = press(game, " ")
    older = saved_bytes()
    _ = press(game, "jjl ")
    if each(true, false) { io.save(home_file, older) } else { copy_over(home_file, older) }
    game.type_text("q")
    expect_unsaved_exit(game)
    expect saved_bytes() == older
  })
}

// Whether the file has the solved first puzzle of seed 1, with these marks in its table.
fn file_has_work(guess: Movement) -> Bool {
  saved = read_home_file() else return false
  Progress.decode(saved)?.course_of(1).work_on(1) == Work { guess, best: solution, stars: 2 }
}

// Three presses of space bring the table back to what it was.
type Presses = Int where 0 <= it <= 3

test "a game leaves with all of its work in the file, or says that it couldn't" (
  meddlings: (Meddling?, Meddling?),
  is_disk_broken: Bool,
  presses: Presses,
  way: Leaving,
) with scenarios {
  set_time_limit(120s)
  at_home(() => {
    game = start("--seed 1")
    var versions = [" ", "jjl kkh"].map(keys => {
      _ = press(game, keys)
      saved_bytes()
    })

    if meddlings.0 is some(meddling) { _ = meddling.apply(home_file, versions) }
    if is_disk_broken { set_disk_fault(:error, optional: true) }
    for _ in 0..presses {
      if not press(game, " ").says_not_saved() { versions.push(saved_bytes()) }
    }

    if meddlings.1 is some(meddling) and not is_disk_broken {
      _ = meddling.apply(home_file, versions)
    }

    guess = screen(game).guess()
    found = read_home_file()
    can_save = not is_disk_broken and (found is none or found == versions.last())
    is_kept = can_save or file_has_work(guess)
    leave(game, way)
    if is_kept {
      expect game.wait_for_exit(2s) == way.exit_code and file_has_work(guess)
      expect not game.terminal_output().contains("missing-piece: Not saved")
    } else {
      expect_unsaved_exit(game)
      expect read_home_file() == found
    }
  })
}

test "--list gives each course, and doesn't disturb a game that's open" with scenarios {
  at_home(() => {
    _ = quit(start("--seed 10"))
    play_two_puzzles()
    game = start("--seed 9 --puzzle 3")
    _ = press(game, "ttt")
    before = saved_bytes()
    expect listing() == [
      "seed 1: 2 stars, puzzle 2",
      "seed 9: 1 star, puzzle 3 (last played)",
      "seed 10: 0 stars, puzzle 1",
    ]

    expect saved_bytes() == before and not press(game, "n").says_not_saved()
    expect listing()[1] == "seed 9: 1 star, puzzle 4 (last played)"
    expect_refusal("", "is in use")
  })
}

test "--list reads the file that --save names, whatever its seeds are" with scenarios {
  at_home(() => {
    var progress = Progress.new()
    write_file("other", progress.encode())
    expect listing("--save other") == ["No saved courses"]

    for seed in [Int.max_value(), -2, Int.min_value(), -10] { progress.keep(seed, Course.new()) }
    write_file("other", progress.encode())
    expect listing("--save other") == [
      "seed {Int.min_value()}: 0 stars, puzzle 1",
      "seed -10: 0 stars, puzzle 1 (last played)",
      "seed -2: 0 stars, puzzle 1",
      "seed {Int.max_value()}: 0 stars, puzzle 1",
    ]
  })
}

test "--list makes no file, and refuses a bad one as a start does" with scenarios {
  at_home(() => {
    expect run_command("--list") == CommandResult { stdout: "No saved courses\n" }
    expect io.list_names("/home/ann") == [".profile"]
    write_file("bad", "hello")
    expect_refusal("--list --save bad", "\"bad\" is damaged, or isn't a saved game")
    expect read_file("bad") == "hello"
    expect_refusal("--list --save dir", "can't read \"dir\"")
  })
}

test "--list is in the help, and takes no option but --save" with scenarios {
  at_home(() => {
    expect run_command("--help").stdout.contains("--list")
    for option in ["--new", "--seed 1", "--puzzle 2", "--no-save"] {
      expect run_command("--list {option}").exit_code == 2
    }
  })
}

test "a --save name that ends in a slash is refused, and nothing is made" with scenarios {
  at_home(() => {
    expect_refusal("--save /home/ann/new/ --seed 1", "/home/ann/new/")
    expect io.list_names("/home/ann") == [".profile"]

    _ = quit(solve_first_puzzle())
    before = saved_bytes()
    expect_refusal(
      "--save {home_file.display()}/",
      "\"{home_file.display()}/\" is a name for a folder",
    )
    expect saved_bytes() == before and io.list_names("/home/ann") == [".missing-piece", ".profile"]
  })
}

// Each name in dir, with its contents if it's a file.
fn folder_contents() -> List<(Text, List<u8>?)> {
  io.list_names("dir").map(name => (name, io.read("dir/{name}") catch _ { none }))
}

test "any --save name is either saved every time or never written to" with scenarios {
  set_time_limit(120s)
  at_home(() => {
    write_file("dir/game", Progress.new().encode())
    io.make_folders("dir/folder")
    file_details.make_symlink("new", "dir/to_file")
    file_details.make_symlink("new/", "dir/to_folder")
    file_details.make_symlink("to_folder", "dir/to_link")
    before = folder_contents()

    start_of_name = each("new", "game", "folder", "to_file", "to_folder", "to_link")
    name = "dir/{start_of_name}{each("", "/", "//", "/.", "/x")}"
    game = start_command("--save {name} --seed 1", has_terminal: true)
    if game.wait_for_exit(2s) is some(exit_code) {
      output = game.terminal_output()
      expect name is not "dir/new" | "dir/game" | "dir/to_file" | "dir/folder/x"
      expect exit_code == 1 and output.contains(name) and not output.contains("in use")
      expect not output.contains("\x1b") and folder_contents() == before
    } else if screen(game).says_not_saved() {
      expect not name.ends_with("/") and press(game, two_steps).says_not_saved()
      expect folder_contents() == before
    } else {
      expect not press(game, two_steps).says_not_saved()
      _ = quit(game)
      expect_puzzle(screen(start("--save {name}")), 1, solution, total: 2)
    }
  })
}

fn start_without_room(arguments: Str, size: (Int, Int) = (80, 23)) -> HostProcess {
  game = start_command(arguments, has_terminal: true)
  game.resize(size.0, size.1)
  expect becomes_true(2s, () => game.terminal_output().contains("Make the terminal"))
  game
}

// Returns as soon as the puzzle has been drawn.
fn make_room(game: HostProcess) {
  game.resize(80, 24)
  expect becomes_true(2s, () => game.terminal_output().contains("MOVES"))
}

test "a course counts as played only once its puzzle has been on the screen" with scenarios {
  at_home(() => {
    _ = quit(solve_first_puzzle())
    for options in ["--new", "--puzzle 9"] { _ = quit(start_without_room(options)) }
    expect listing() == ["seed 1: 2 stars, puzzle 1 (last played)"]

    game = start_without_room("--seed 2")
    make_room(game)
    game.signal(:kill)
    expect quit(start("")).ends_with("--seed 2 --puzzle 1")
  })
}

data Opening { has_played: Bool, seed: SmallSeed?, puzzle: EarlyPuzzle?, is_narrow: Bool }
type SmallSeed = Int where 1 <= it <= 2
type EarlyPuzzle = Int where 1 <= it <= 2

// With no way of leaving, the game is killed.
test "the file gains a course or a place exactly when its puzzle is drawn" (
  opening: Opening,
  is_drawn: Bool,
  is_removed: Bool,
  way: Leaving?,
) with scenarios {
  set_time_limit(120s)
  at_home(() => {
    var expected = Progress.new()
    if opening.has_played {
      var course = Course.new()
      course.keep(1, Work { guess: solution, best: solution, stars: 2 })
      expected.keep(1, course)
      write_home_file(expected)
    }

    seed_option = opening.seed.map(seed => "--seed {seed}") else "--new"
    puzzle_option = opening.puzzle.map(number => "--puzzle {number}") else ""
    size = if opening.is_narrow { (79, 50) } else { (200, 23) }
    game = start_without_room("{seed_option} {puzzle_option}", size)
    game.type_text("nt ")
    wait(3s)
    expect_refusal("", "is in use")

    if is_drawn {
      make_room(game)
      game.resize(size.0, size.1)
    }

    if way is some(chosen) {
      if is_removed { remove_home_file() }
      leave(game, chosen)
      expect game.wait_for_exit(2s) == chosen.exit_code
    } else {
      game.signal(:kill)
    }

    saved = Progress.decode(saved_bytes()) else panic("the file is damaged")
    if is_drawn {
      seed = opening.seed else saved.last_seed else panic("the new course wasn't saved")
      expect opening.seed is not none or not expected.has_played(seed)
      var course = expected.course_of(seed)
      course.open_number = opening.puzzle else 1
      expected.keep(seed, course)
    }

    expect saved == expected
  })
}

test "a hint after the second star is on the record, and costs nothing" with scenarios {
  at_home(() => {
    first = solve_first_puzzle()
    _ = press(first, "ct")
    _ = quit(first)
    expect press(start(""), "r").record_rows() == ["▸ 1 First steps ★★ 2 2 hint"]
  })
}

test "--no-save makes no file, and is in the parting line" with scenarios {
  at_home(() => {
    game = start("--no-save --seed 1")
    _ = press(game, "tt")
    expect quit(game) == "You earned 1 star. To carry on, run with --no-save --seed 1 --puzzle 1"
    expect io.list_names("/home/ann") == [".profile"]
  })
}

test "a puzzle whose marks are erased loses its row, but not its undo history" with scenarios {
  at_home(() => {
    game = start("--seed 1")
    expect press(game, " nr").record_rows() == ["1 First steps ☆☆ - 2", "▸ 2 More steps ☆☆ - 3"]
    expect press(game, "rpxnr").record_rows() == ["▸ 2 More steps ☆☆ - 3"]
    expect_puzzle(press(game, "rpu"), 1, one_step, total: 0)
  })
}

test "leaving makes a link's removed file again, and keeps the link" with scenarios {
  at_home(() => {
    file_details.make_symlink("game", "dir/link")
    game = start("--save dir/link --seed 1")
    _ = press(game, two_steps)
    remove_file("dir/game")
    _ = quit(game)
    expect file_details.link_target("dir/link") == "game"
    expect io.list_names("dir") == ["game", "link", "other"]
    for name in ["link", "game"] {
      expect listing("--save dir/{name}") == ["seed 1: 2 stars, puzzle 1 (last played)"]
    }
  })
}

test "once a missing folder is made, the file is saved and locked without a key" with scenarios {
  at_home(() => {
    game = start("--save later/game --seed 1")
    expect press(game, two_steps).says_not_saved()
    io.make_folders("later")
    expect becomes_true(2s, () => not screen(game).says_not_saved())
    expect listing("--save later/game") == ["seed 1: 2 stars, puzzle 1 (last played)"]
    expect_refusal("--save later/game", "is in use")
    _ = quit(game)
  })
}

test "a file that leaving makes again has every course in it" with scenarios {
  at_home(() => {
    _ = quit(solve_first_puzzle())
    game = start("--seed 2 --puzzle 3")
    remove_home_file()
    expect listing() == ["No saved courses"]
    _ = quit(game)
    expect listing() == ["seed 1: 2 stars, puzzle 1", "seed 2: 0 stars, puzzle 3 (last played)"]
  })
}

// The file is recognized by its bytes, so this needs the puzzles to be saved in the same order.
test "a backup is harmless after an edit that was undone" with scenarios {
  at_home(() => {
    game = start("--seed 1")
    _ = press(game, " n p")
    backup = saved_bytes()
    for key in ["c", "u"] { _ = press(game, key) }
    copy_over(home_file, backup)
    expect not press(game, " ").says_not_saved()
  })
}
