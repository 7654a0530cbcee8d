// Long games of random keys, in which the screen is compared with the plain models.
import random
import ./game { Game }
import ./model
import ./player { Player, mark_count }
import ./playing { keys_for, model_accepts, wasteful_answer }
import ./screen { Screen, expect_boards, expect_focus }

// A key that's in `choices` several times is drawn more often.
fn random_keys(edit rng: random.Rng, choices: Str, count: Size) -> Text {
  keys = choices.char_list()
  List.filled_by(count, _ => "{keys[rng.below(keys.size)]}").join("")
}

// A random number of random keys.
fn some_keys(edit rng: random.Rng, choices: Str, fewer_than: Int) -> Text {
  count = rng.below(fewer_than)
  random_keys(edit rng, choices, count)
}

fn play(edit game: Game, edit modeled: Player, keys: Str) {
  for key in keys.chars {
    modeled.press(key)
    expect_screen(game.press("{key}"), modeled)
  }
}

fn expect_screen(shown: Screen, modeled: Player) {
  title = shown.title()
  expect (title == "Make the terminal 80×24,") == modeled.is_terminal_small
  if modeled.is_terminal_small { return }
  expect (title == "How to play") == modeled.is_reading_help
  expect (title == "Your record") == (modeled.selected is not none)
  if modeled.selected is not none {
    expect shown.place() == "Seed {modeled.seed}"
    expect shown.total() == "★ {modeled.pages.values().sum(each => each.stars)}"
    expect shown.record_rows() == modeled.record_rows()
  } else if not modeled.is_reading_help {
    expect_page(shown, modeled)
  }
}

// Checks all that the page says against the plain model of the player.
fn expect_page(shown: Screen, modeled: Player) {
  page = modeled.page()
  expect shown.guess() == page.guess() and shown.cursor() == modeled.cursor()
  expect_boards(shown, page.puzzle)
  expect_focus(shown, modeled.focus())

  marks = mark_count(page.guess())
  par = mark_count(page.puzzle.answer)
  expect shown.place() == "Puzzle {modeled.number}: {page.puzzle.lesson.title}"
  expect shown.total() == "★ {modeled.pages.values().sum(each => each.stars)}"
  expect shown.stars() == ["☆☆", "★☆", "★★"][page.stars]
  expect shown.marks_and_par() == "{marks.with_noun("mark", "marks")}, par {par}"

  comment = shown.comment()
  if not model_accepts(page.puzzle, page.guess()) {
    expect comment == page.puzzle.lesson.advice
  } else if marks > par {
    expect comment.starts_with("Solved! It can be done with {marks - par} mark")
  } else {
    expect comment.starts_with(
      if page.stars == 2 { "Solved at par!" } else { "Solved at par, with" }
    )
  }
}

test "through a long game, the whole page is the plain model's after every key" {
  set_time_limit(120s)
  first = each(1, 4, 11)
  keys = "hjklhjkl      xcbbaauuuttt\t\t13469?z"
  var game = Game.new(4, first), modeled = Player.new(4, first), rng = random.new(first)

  // Random keys rarely solve a puzzle, so the game starts by solving one, over par and then at par.
  puzzle = modeled.page().puzzle
  play(edit game, edit modeled, "khh{keys_for(wasteful_answer(puzzle))}c{keys_for(puzzle.answer)}")
  for turn in "pnnppn".chars {
    play(edit game, edit modeled, random_keys(edit rng, keys, 30))

    play(edit game, edit modeled, "z{turn}")
  }

  // It ends by solving another with hints alone.
  play(edit game, edit modeled, "ncttttttt")
  expect modeled.page().stars == 1 and modeled.pages.get(first)?.stars == 2
}

test "after any keys, the ticks on the screen are the plain model's" (presses: List<u8>) {
  set_time_limit(120s)
  keys = "hjklhjkl     xcut\t16np?"
  var game = Game.new(1, 2)
  for choice in presses.first_items(40) {
    at = choice % keys.size
    shown = game.press(keys[at..at + 1])
    app = game.window.app
    if app.is_help_open { continue }

    examples = app.attempt().puzzle.examples
    right =
      examples.count(each => model.verdict(each.board, app.attempt().guess) == each.label.name)
    expect shown.text.count("✓") == right
    expect shown.text.contains("Solved") == (right == examples.size)
  }
}

test "after any keys, looks and restarts, the stars are the plain model's" {
  set_time_limit(120s)
  seed = each(0..2)
  keys = "hjkl   xcbuuaaa{each("", "tr?")}"
  var game = Game.new(seed, 1), modeled = Player.new(seed, 1), rng = random.new(seed)
  play(edit game, edit modeled, "khha{keys_for(wasteful_answer(modeled.page().puzzle))}")
  for _ in 0..10 {
    play(edit game, edit modeled, some_keys(edit rng, keys, fewer_than: 12))

    modeled.restart()
    expect_screen(game.restart(), modeled)
  }

  expect modeled.page().has_seen_answer
}

test "a game that's started again and again keeps all but its undo history and its cursor" {
  set_time_limit(120s)
  seed = each(0..3)
  keys = "hjkl   xcbbauutttnp"
  var game = Game.new(seed, 1), modeled = Player.new(seed, 1), rng = random.new(seed)
  play(edit game, edit modeled, "khh{keys_for(modeled.page().puzzle.answer)}")
  for _ in 0..20 {
    play(edit game, edit modeled, some_keys(edit rng, keys, fewer_than: 10))

    modeled.restart()
    expect_screen(game.restart(), modeled)
  }
}

test "keys that are typed ahead do what they would one at a time" {
  set_time_limit(120s)
  seed = each(0..3)
  keys = "hjkl   xcbaut\t14nnnpppp?z"
  var game = Game.new(seed, 2), modeled = Player.new(seed, 2), rng = random.new(seed)
  for _ in 0..30 {
    typed = some_keys(edit rng, keys, fewer_than: 8)
    for key in typed.chars { modeled.press(key) }
    expect_screen(game.press(typed), modeled)
  }
}

test "as the terminal shrinks and grows, keys act only on the page that's in sight" {
  set_time_limit(120s)
  seed = each(0..3)
  keys = "hjkl   xcbautt\t13np??z"
  small_sizes = [(79, 24), (80, 23), (30, 2), (200, 10)]
  var game = Game.new(seed, 2), modeled = Player.new(seed, 2), rng = random.new(seed)
  for _ in 0..40 {
    for size in [small_sizes[rng.below(small_sizes.size)], (80, 24)] {
      modeled.is_terminal_small = size != (80, 24)
      expect_screen(game.resize(size), modeled)
      play(edit game, edit modeled, some_keys(edit rng, keys, fewer_than: 5))
    }
  }
}

test "through visits to the record, every page is the plain model's" {
  set_time_limit(120s)
  seed = each(0..3)
  puzzle_keys = "hjkl  xcbauttnnp"
  record_keys = "kkkkjj tbacunp?"
  var game = Game.new(seed, 1), modeled = Player.new(seed, 1), rng = random.new(seed)
  play(edit game, edit modeled, "khh{keys_for(modeled.page().puzzle.answer)}n")
  for leaving in "\rr".repeat(8).chars {
    on_puzzle = some_keys(edit rng, puzzle_keys, fewer_than: 8)
    on_record = some_keys(edit rng, record_keys, fewer_than: 5)
    play(edit game, edit modeled, "{on_puzzle}r{on_record}{leaving}")
  }
}
