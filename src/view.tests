import random
import ./course { Course, Work }
import ./diagrams { random_movement }
import ./game { Game, screen_after }
import ./model
import ./movement
import ./player { Player, mark_count }
import ./playing { model_accepts, wasteful_answer }
import ./puzzle { Puzzle }
import ./samples { three_steps }
import ./screen { Screen, modeled_board }

// Checks that the boards are the puzzle's, as they come out under the table that's drawn by them.
fn expect_boards(shown: Screen, puzzle: Puzzle) {
  boards = shown.boards()
  guess = shown.guess()
  expect boards.size == puzzle.examples.size
  for index, example in puzzle.examples {
    expect boards[index] == modeled_board(index + 1, example.board, example.label.name, guess)
  }
}

// Checks that this board is pointed at, and that it's the one that the teacher explains.
fn expect_focus(shown: Screen, index: Int) {
  explanation = model.explanation(shown.boards()[index].board, shown.guess())
  expect shown.pointed_boards() == [index]
  expect shown.explanation() == "Board {index + 1}: {explanation}"
}

test "space marks a step, then a slide, then nothing" {
  expect screen_after(" ").contains("[●]") and screen_after(" ").contains("1 mark")
  expect screen_after("  ").contains("[↑]")
  expect screen_after("   ").contains("0 marks")
}

test "a slide points away from the piece" {
  expect screen_after("jjh  ").contains("[↙]")
  expect screen_after("\x1b[B\x1b[C  ").contains("[→]")
}

test "the cursor stops at the edge, where marks are jumps" {
  expect screen_after("kkkhhhh ").contains("[◆] ·  ·  ·  ·")
}

test "x erases a mark" { expect screen_after(" x") == screen_after("") }

test "a small terminal is asked to grow" {
  expect screen_after("", size: each((79, 24), (80, 23), (30, 2))).contains("80×24")
}

test "a hint isn't spent while the terminal is too small to show it" {
  var game = Game.new(1, 1)
  _ = game.resize((79, 24))
  _ = game.press("t")
  expect game.resize((80, 24)).guess() == movement.Movement.blank()
  expect game.press("khh" + keys_for(Puzzle.generate(1, 1).answer)).stars() == "★★"
}

test "every board is on the screen" {
  screen = screen_after("", number: 12)
  expect screen.count("CHECKMATE") == 3 and screen.count("▽K") == 6
}

test "n and p turn the page, and keep the marks on each" {
  expect screen_after(" n").contains("Puzzle 2") and screen_after(" n").contains("0 marks")
  expect screen_after("n") == screen_after("", number: 2)
  expect screen_after(" np") == screen_after(" ")
}

test "an n that comes just as the last one's puzzle opens isn't left waiting" {
  var game = Game.new(1, 1)
  _ = game.type_keys("n")
  game.wait_a_moment()
  expect game.press("n").text.contains("Puzzle 3")
}

test "there's no page before the first or after the last" {
  expect screen_after("p") == screen_after("")
  expect screen_after("n", Int.max_value()) == screen_after("", Int.max_value())
}

// The keys that enter a table, starting and ending with the cursor at the top left.
fn keys_for(wanted: movement.Movement) -> Text {
  var keys = ""
  for cell, mark in wanted.marks {
    if mark is :blank { continue }
    keys.add("j".repeat(cell / 5) + "l".repeat(cell % 5))
    keys.add(if mark is :slide { "  " } else { " " })
    keys.add("kkkkhhhh")
  }

  keys
}

test "every board shows the threats and escapes of the table that was just entered" {
  set_time_limit(120s)
  number = each(1, 3, 5, 8, 12)
  puzzle = Puzzle.generate(2, number)
  var game = Game.new(2, number), rng = random.new(number)
  expect_boards(game.press("khh"), puzzle)
  for guess in [puzzle.answer] + List.filled_by(10, _ => random_movement(edit rng)) {
    shown = game.press("c" + keys_for(guess))
    expect shown.guess() == guess
    expect_boards(shown, puzzle)
  }
}

test "the cursor points from every unknown piece, and from the king's the other way round" {
  var game = Game.new(1, 12)
  for key in "khhlllljhhhhjlllljhhhhjllll".chars {
    shown = game.press("{key}")
    for index, drawn in shown.boards() {
      expect shown.aimed_squares(index) == model.aimed_squares(drawn.board, shown.cursor())
    }
  }
}

test "the legend says what each sign means" {
  shown = Game.new(1, 1).press("")
  expect shown.legend() == [
    "● step   ↑ slide",
    "◆ jump",
    "▲ yours  ▽ king's",
    "",
    "×  ? attacks",
    "+  others attack",
    "○  king's escape",
    "□  take or block",
  ]
}

test "the whole course can be played from the keyboard" {
  set_time_limit(120s)
  var keys = "khh"
  for number in 1..=12 { keys.add(keys_for(Puzzle.generate(1, number).answer) + "n") }
  screen = screen_after(keys + "p")
  expect screen.contains("Solved at par!") and screen.contains("★ 24")
  expect screen.count("✓") == 6 and not screen.contains("✗")
}

test "the first wrong board is explained, until another is picked" {
  examples = Puzzle.generate(1, 1).examples
  first_wrong = examples.find_where(each => each.label is not :safe) else panic("all are safe")
  expect screen_after("").contains("Board {first_wrong + 1}: Nothing attacks")
  expect screen_after("3").contains("Board 3:") and screen_after("3").contains("▸ 3")
  expect screen_after("3\t").contains("Board 1:")
  expect screen_after("4") == screen_after("")
}

test "the explanation is of the board that's picked, by its number or by Tab" {
  set_time_limit(120s)
  var game = Game.new(1, 12)
  _ = game.press("khh")
  for guess in [movement.Movement.blank(), Puzzle.generate(1, 12).answer] {
    _ = game.press(keys_for(guess))
    for index in 0..6 { expect_focus(game.press("{index + 1}"), index) }
    for index in 0..6 { expect_focus(game.press("\t"), index) }
  }
}

test "the pick doesn't follow the player to a puzzle with fewer boards" {
  expect screen_after("6p", number: 8) == screen_after("", number: 7)
}

test "u undoes edits one at a time, as far as the empty table" {
  expect screen_after("  u") == screen_after(" ")
  expect screen_after("  uuuu") == screen_after("")
}

test "c clears the table, and can be undone" {
  expect screen_after(" h c") == screen_after("h")
  expect screen_after(" h ccxu") == screen_after(" h ")
}

test "b does nothing until the puzzle has been solved" {
  expect screen_after("b") == screen_after("") and screen_after(" bu") == screen_after("")
}

test "b puts back the smallest solution, as one edit" {
  expect screen_after("{three_steps}cb") == screen_after(three_steps)
  expect screen_after("{three_steps}kxucb") == screen_after("{three_steps}kx")
  expect screen_after("{three_steps}cbbu") == screen_after("{three_steps}c")
}

test "of two solutions with as many marks, the earlier is the best" {
  expect screen_after("{three_steps}kxkh ").contains("Solved at par!")
  expect screen_after("{three_steps}kxkh b") == screen_after("{three_steps}kxkh")
}

test "a hinted solution can be the best, and putting it back earns no more" {
  expect screen_after("ttcb") == screen_after("tt")
}

test "a does nothing until the puzzle has a star" {
  keys = each("", " ", "t", "{three_steps}n")
  expect screen_after("{keys}a") == screen_after(keys)
  expect screen_after("{keys}au") == screen_after("{keys}u")
}

test "a puts in the teacher's table as one edit, whatever is marked" {
  keys = three_steps + each("", "c", "cj ")
  expect Game.new(1, 1).press("{keys}a").guess() == Puzzle.generate(1, 1).answer
  expect screen_after("{keys}aau") == screen_after(keys)
}

test "with one star, a look earns no second one, then or later, and isn't a hint" {
  var game = Game.new(1, 1)
  expect game.press("{three_steps}a").comment().contains("with a little help")
  _ = game.press(each("", "u", "c"))
  if each(false, true) { _ = game.restart() }

  // These are the teacher's table by four routes, and another table at par.
  for keys in ["b", "xu", "ca", "ckkkkhhhhjll jjl ", "kkh "] {
    expect game.press(keys).comment().contains("Solved at par")
    expect game.press("r").record_rows() == ["▸ 1 First steps ★☆ 2 2"]
    _ = game.press("r")
  }
}

test "an a that came too early doesn't cost the second star" {
  expect screen_after("a{three_steps}kx") == screen_after("{three_steps}kx")
}

test "after any keys, looks and restarts, the stars are the plain model's" {
  set_time_limit(120s)
  seed = each(0..2)
  keys = "hjkl   xcbuuaaa{each("", "tr?")}"
  var game = Game.new(seed, 1), modeled = Player.new(seed, 1), rng = random.new(seed)
  play(edit game, edit modeled, "khha{keys_for(wasteful_answer(modeled.page().puzzle))}")
  for _ in 0..10 {
    play(edit game, edit modeled, some_keys(edit rng, keys, fewer_than: 12))

    modeled.restart()
    expect_screen(game.restart(), modeled)
  }

  expect modeled.page().has_seen_answer
}

test "t puts in one of the teacher's marks, under the cursor" {
  expect screen_after("t").contains("[●]") and screen_after("t").contains("1 mark,")
  expect screen_after("tt").contains("with a little help") and screen_after("tt").contains("★☆")
  expect screen_after("ttt") == screen_after("tt")
}

test "? shows the help, and the key that closes it edits nothing" {
  help = screen_after("?")
  expect help.contains("How to play") and help.contains("knight") and help.contains("take a hint")
  expect screen_after("? ") == screen_after("") and screen_after("??") == screen_after("")
}

test "after any keys, the ticks on the screen are the plain model's" (presses: List<u8>) {
  set_time_limit(120s)
  keys = "hjklhjkl     xcut\t16np?"
  var game = Game.new(1, 2)
  for choice in presses.first_items(40) {
    at = choice % keys.size
    shown = game.press(keys[at..at + 1])
    app = game.window.app
    if app.is_help_open { continue }

    examples = app.attempt().puzzle.examples
    right =
      examples.count(each => model.verdict(each.board, app.attempt().guess) == each.label.name)
    expect shown.text.count("✓") == right
    expect shown.text.contains("Solved") == (right == examples.size)
  }
}

// Checks all that the page says against the plain model of the player.
fn expect_page(shown: Screen, modeled: Player) {
  page = modeled.page()
  expect shown.guess() == page.guess() and shown.cursor() == modeled.cursor()
  expect_boards(shown, page.puzzle)
  expect_focus(shown, modeled.focus())

  marks = mark_count(page.guess())
  par = mark_count(page.puzzle.answer)
  expect shown.place() == "Puzzle {modeled.number}: {page.puzzle.lesson.title}"
  expect shown.total() == "★ {modeled.pages.values().sum(each => each.stars)}"
  expect shown.stars() == ["☆☆", "★☆", "★★"][page.stars]
  expect shown.marks_and_par() == "{marks.with_noun("mark", "marks")}, par {par}"

  comment = shown.comment()
  if not model_accepts(page.puzzle, page.guess()) {
    expect comment == page.puzzle.lesson.advice
  } else if marks > par {
    expect comment.starts_with("Solved! It can be done with {marks - par} mark")
  } else {
    expect comment.starts_with(
      if page.stars == 2 { "Solved at par!" } else { "Solved at par, with" }
    )
  }
}

fn expect_screen(shown: Screen, modeled: Player) {
  title = shown.title()
  expect (title == "Make the terminal 80×24,") == modeled.is_terminal_small
  if modeled.is_terminal_small { return }
  expect (title == "How to play") == modeled.is_reading_help
  expect (title == "Your record") == (modeled.selected is not none)
  if modeled.selected is not none {
    expect shown.place() == "Seed {modeled.seed}"
    expect shown.total() == "★ {modeled.pages.values().sum(each => each.stars)}"
    expect shown.record_rows() == modeled.record_rows()
  } else if not modeled.is_reading_help {
    expect_page(shown, modeled)
  }
}

fn play(edit game: Game, edit modeled: Player, keys: Str) {
  for key in keys.chars {
    modeled.press(key)
    expect_screen(game.press("{key}"), modeled)
  }
}

// A key that's in `choices` several times is drawn more often.
fn random_keys(edit rng: random.Rng, choices: Str, count: Size) -> Text {
  keys = choices.char_list()
  List.filled_by(count, _ => "{keys[rng.below(keys.size)]}").join("")
}

// A random number of random keys.
fn some_keys(edit rng: random.Rng, choices: Str, fewer_than: Int) -> Text {
  count = rng.below(fewer_than)
  random_keys(edit rng, choices, count)
}

test "through a long game, the whole page is the plain model's after every key" {
  set_time_limit(120s)
  first = each(1, 4, 11)
  keys = "hjklhjkl      xcbbaauuuttt\t\t13469?z"
  var game = Game.new(4, first), modeled = Player.new(4, first), rng = random.new(first)

  // Random keys rarely solve a puzzle, so the game starts by solving one, over par and then at par.
  puzzle = modeled.page().puzzle
  play(edit game, edit modeled, "khh{keys_for(wasteful_answer(puzzle))}c{keys_for(puzzle.answer)}")
  for turn in "pnnppn".chars {
    play(edit game, edit modeled, random_keys(edit rng, keys, 30))

    play(edit game, edit modeled, "z{turn}")
  }

  // It ends by solving another with hints alone.
  play(edit game, edit modeled, "ncttttttt")
  expect modeled.page().stars == 1 and modeled.pages.get(first)?.stars == 2
}

test "a game that's started again and again keeps all but its undo history and its cursor" {
  set_time_limit(120s)
  seed = each(0..3)
  keys = "hjkl   xcbbauutttnp"
  var game = Game.new(seed, 1), modeled = Player.new(seed, 1), rng = random.new(seed)
  play(edit game, edit modeled, "khh{keys_for(modeled.page().puzzle.answer)}")
  for _ in 0..20 {
    play(edit game, edit modeled, some_keys(edit rng, keys, fewer_than: 10))

    modeled.restart()
    expect_screen(game.restart(), modeled)
  }
}

test "keys that are typed ahead do what they would one at a time" {
  set_time_limit(120s)
  seed = each(0..3)
  keys = "hjkl   xcbaut\t14nnnpppp?z"
  var game = Game.new(seed, 2), modeled = Player.new(seed, 2), rng = random.new(seed)
  for _ in 0..30 {
    typed = some_keys(edit rng, keys, fewer_than: 8)
    for key in typed.chars { modeled.press(key) }
    expect_screen(game.press(typed), modeled)
  }
}

test "as the terminal shrinks and grows, keys act only on the page that's in sight" {
  set_time_limit(120s)
  seed = each(0..3)
  keys = "hjkl   xcbautt\t13np??z"
  small_sizes = [(79, 24), (80, 23), (30, 2), (200, 10)]
  var game = Game.new(seed, 2), modeled = Player.new(seed, 2), rng = random.new(seed)
  for _ in 0..40 {
    for size in [small_sizes[rng.below(small_sizes.size)], (80, 24)] {
      modeled.is_terminal_small = size != (80, 24)
      expect_screen(game.resize(size), modeled)
      play(edit game, edit modeled, some_keys(edit rng, keys, fewer_than: 5))
    }
  }
}

test "through visits to the record, every page is the plain model's" {
  set_time_limit(120s)
  seed = each(0..3)
  puzzle_keys = "hjkl  xcbauttnnp"
  record_keys = "kkkkjj tbacunp?"
  var game = Game.new(seed, 1), modeled = Player.new(seed, 1), rng = random.new(seed)
  play(edit game, edit modeled, "khh{keys_for(modeled.page().puzzle.answer)}n")
  for leaving in "\rr".repeat(8).chars {
    on_puzzle = some_keys(edit rng, puzzle_keys, fewer_than: 8)
    on_record = some_keys(edit rng, record_keys, fewer_than: 5)
    play(edit game, edit modeled, "{on_puzzle}r{on_record}{leaving}")
  }
}

test "the record lists the puzzles that were played and the open one, and Enter opens one" {
  var game = Game.new(1, 1)
  shown = game.press(" jjl nntnnr")
  expect shown.place() == "Seed 1" and shown.total() == "★ 2"
  expect shown.record_rows() == ["1 First steps ★★ 2 2", "3 Slides ☆☆ - 3 hint", "▸ 5 Jumps ☆☆ - 4"]
  expect game.press("t ").record_rows() == shown.record_rows()

  opened = game.press("k\r")
  expect opened.place() == "Puzzle 3: Slides"
  expect opened.guess() == movement.Movement.from_picture("..... .S... ..... ..... .....")
  expect game.press("r").record_rows() == ["1 First steps ★★ 2 2", "▸ 3 Slides ☆☆ - 3 hint"]
}

test "the record takes the arrows and Esc too" {
  expect screen_after("tnr\x1b[A") == screen_after("tnrk")
  expect screen_after("tnrk\x1b[B") == screen_after("tnr")
  expect screen_after("tnrk\x1b") == screen_after("tn")
}

test "a long record scrolls as needed, and stops at its ends" {
  var course = Course.new()
  for number in reverse 1..1001 { course.keep(number, Work { has_had_hint: true }) }
  course.open_number = 500
  var game = Game.of_course(1, course)

  for (keys, first, selected) in [
    ("r", 482, 500),
    ("{"k".repeat(18)}", 482, 482),
    ("k", 481, 481),
    ("{"j".repeat(19)}", 482, 500),
    ("{"j".repeat(510)}", 982, 1000),
    ("{"k".repeat(1010)}", 1, 1),
  ] {
    rows = game.press(keys).record_rows()
    expect rows.size == 19
    for index, row in rows {
      expect row.starts_with("{if first + index == selected { "▸ " } else { "" }}{first + index} ")
    }
  }
}

test "the longest seed and puzzle number fit on the record" {
  shown = Game.new(Int.min_value(), Int.max_value()).press("tr")
  expect shown.place() == "Seed {Int.min_value()}"
  expect shown.record_rows() == ["▸ {Int.max_value()} Both sides ☆☆ - 6 hint"]
}

test "q quits, whatever is on the screen" {
  var game = Game.new(1, 1)
  _ = game.press(each("", "?", "r"))
  _ = game.resize(each((80, 24), (79, 24)))
  _ = game.press("q")
  expect game.has_quit()
}

test "the other keys for an action do the same" {
  (key, same) = each(
    ("\x1b[A", "k"),
    ("\x1b[B", "j"),
    ("\x1b[C", "l"),
    ("\x1b[D", "h"),
    ("\r", " "),
    ("\x7f", "x"),
    ("\x1b[3~", "x"),
  )

  expect screen_after(" {key}") == screen_after(" {same}")
}

test "the help gives each known piece's table under its name" {
  shown = Game.new(1, 1).press("?")
  for index, (name, picture) in [
    ("king", "..... .sss. .s.s. .sss. ....."),
    ("rook", "..... ..S.. .S.S. ..S.. ....."),
    ("bishop", "..... .S.S. ..... .S.S. ....."),
    ("gold", "..... .sss. .s.s. ..s.. ....."),
    ("silver", "..... .sss. ..... .s.s. ....."),
    ("knight", ".j.j. ..... ..... ..... ....."),
    ("lance", "..... ..S.. ..... ..... ....."),
    ("pawn", "..... ..s.. ..... ..... ....."),
  ] {
    (left, top) = (1 + index % 4 * 20, 8 + index / 4 * 6)
    expect shown.words_at(left, top, 15) == name
    expect shown.movement_at(left, top + 1) == movement.Movement.from_picture(picture)
  }
}

test "a larger terminal shows the same page, in the middle" {
  page = screen_after(" ").lines().map(line => "{line.trim_end()}")
  larger = screen_after(" ", size: (100, 30)).lines()[3..27]
  expect larger.map(line => "{line.trim_end().trim_prefix(" ".repeat(10))}") == page
}

test "the help gives the keys for the best table and the record, and the options" {
  expect screen_after("?")
    .contains(each("b  best table", "r  record", "--new  --save FILE  --no-save  --list"))
}

test "the help gives the key for the teacher's table, and what a look costs" {
  expect screen_after("?").contains(each("a         teacher's table", "you can't earn ★★."))
}

test "the teacher offers to show a piece that differs from the player's" {
  expect Game.new(1, 1).press("  jjl ").comment()
    == "Solved at par! Mine was another piece, but yours is as good. "
      + "Press a to see it, or n to go on."
}

test "an edit isn't drawn until it has been saved, and keys that come together share a save" {
  var game = Game.new(1, 1)
  before = game.draw().text
  saves_before = game.saves.size
  expect game.type_keys("tt") == before

  game.wait_a_moment()
  expect game.draw().stars() == "★☆" and game.saves.size == saves_before + 1
  expect game.saves[saves_before].work_on(1) is Work { stars: 1, has_had_hint: true, .. }
}

test "after a save fails, the top line of every page says so, beside the place and the total" {
  number = each(1, 999_999_999_999, Int.max_value())
  (keys, place) = each(("t", "Puzzle {number}: "), ("tr", "Seed 1"), ("t?", "How to play"))
  var game = Game.new(1, number)
  _ = game.type_keys(keys)
  game.wait_a_moment()
  game.can_save = false
  top_line = game.draw().top_line()
  expect top_line.contains("Not saved ") and top_line.contains(place)
  expect top_line.ends_with(if keys == "t?" { "go back" } else { " ★ 0" })
}
