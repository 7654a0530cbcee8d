// What each key does on a puzzle, and in a terminal of another size.
import ./game { Game, screen_after }
import ./movement { Movement }
import ./playing { keys_for }
import ./puzzle { Puzzle }
import ./samples { three_steps }
import ./screen { expect_focus }

// Editing the table

test "space marks a step, then a slide, then nothing" {
  expect screen_after(" ").contains("[●]") and screen_after(" ").contains("1 mark")
  expect screen_after("  ").contains("[↑]")
  expect screen_after("   ").contains("0 marks")
}

test "a slide points away from the piece" {
  expect screen_after("jjh  ").contains("[↙]")
  expect screen_after("\x1b[B\x1b[C  ").contains("[→]")
}

test "the cursor stops at the edge, where marks are jumps" {
  expect screen_after("kkkhhhh ").contains("[◆] ·  ·  ·  ·")
}

test "x erases a mark" { expect screen_after(" x") == screen_after("") }

test "u undoes edits one at a time, as far as the empty table" {
  expect screen_after("  u") == screen_after(" ")
  expect screen_after("  uuuu") == screen_after("")
}

test "c clears the table, and can be undone" {
  expect screen_after(" h c") == screen_after("h")
  expect screen_after(" h ccxu") == screen_after(" h ")
}

test "the other keys for an action do the same" {
  (key, same) = each(
    ("\x1b[A", "k"),
    ("\x1b[B", "j"),
    ("\x1b[C", "l"),
    ("\x1b[D", "h"),
    ("\r", " "),
    ("\x7f", "x"),
    ("\x1b[3~", "x"),
  )

  expect screen_after(" {key}") == screen_after(" {same}")
}

// Hints, the best table and the teacher's table

test "t puts in one of the teacher's marks, under the cursor" {
  expect screen_after("t").contains("[●]") and screen_after("t").contains("1 mark,")
  expect screen_after("tt").contains("with a little help") and screen_after("tt").contains("★☆")
  expect screen_after("ttt") == screen_after("tt")
}

test "b does nothing until the puzzle has been solved" {
  expect screen_after("b") == screen_after("") and screen_after(" bu") == screen_after("")
}

test "b puts back the smallest solution, as one edit" {
  expect screen_after("{three_steps}cb") == screen_after(three_steps)
  expect screen_after("{three_steps}kxucb") == screen_after("{three_steps}kx")
  expect screen_after("{three_steps}cbbu") == screen_after("{three_steps}c")
}

test "of two solutions with as many marks, the earlier is the best" {
  expect screen_after("{three_steps}kxkh ").contains("Solved at par!")
  expect screen_after("{three_steps}kxkh b") == screen_after("{three_steps}kxkh")
}

test "a hinted solution can be the best, and putting it back earns no more" {
  expect screen_after("ttcb") == screen_after("tt")
}

test "a does nothing until the puzzle has a star" {
  keys = each("", " ", "t", "{three_steps}n")
  expect screen_after("{keys}a") == screen_after(keys)
  expect screen_after("{keys}au") == screen_after("{keys}u")
}

test "a puts in the teacher's table as one edit, whatever is marked" {
  keys = three_steps + each("", "c", "cj ")
  expect Game.new(1, 1).press("{keys}a").guess() == Puzzle.generate(1, 1).answer
  expect screen_after("{keys}aau") == screen_after(keys)
}

test "with one star, a look earns no second one, then or later, and isn't a hint" {
  var game = Game.new(1, 1)
  expect game.press("{three_steps}a").comment().contains("with a little help")
  _ = game.press(each("", "u", "c"))
  if each(false, true) { _ = game.restart() }

  // These are the teacher's table by four routes, and another table at par.
  for keys in ["b", "xu", "ca", "ckkkkhhhhjll jjl ", "kkh "] {
    expect game.press(keys).comment().contains("Solved at par")
    expect game.press("r").record_rows() == ["▸ 1 First steps ★☆ 2 2"]
    _ = game.press("r")
  }
}

test "an a that came too early doesn't cost the second star" {
  expect screen_after("a{three_steps}kx") == screen_after("{three_steps}kx")
}

// Picking a board

test "the first wrong board is explained, until another is picked" {
  examples = Puzzle.generate(1, 1).examples
  first_wrong = examples.find_where(each => each.label is not :safe) else panic("all are safe")
  expect screen_after("").contains("Board {first_wrong + 1}: Nothing attacks")
  expect screen_after("3").contains("Board 3:") and screen_after("3").contains("▸ 3")
  expect screen_after("3\t").contains("Board 1:")
  expect screen_after("4") == screen_after("")
}

test "the explanation is of the board that's picked, by its number or by Tab" {
  set_time_limit(120s)
  var game = Game.new(1, 12)
  _ = game.press("khh")
  for guess in [Movement.blank(), Puzzle.generate(1, 12).answer] {
    _ = game.press(keys_for(guess))
    for index in 0..6 { expect_focus(game.press("{index + 1}"), index) }
    for index in 0..6 { expect_focus(game.press("\t"), index) }
  }
}

test "the pick doesn't follow the player to a puzzle with fewer boards" {
  expect screen_after("6p", number: 8) == screen_after("", number: 7)
}

// Turning the page

test "n and p turn the page, and keep the marks on each" {
  expect screen_after(" n").contains("Puzzle 2") and screen_after(" n").contains("0 marks")
  expect screen_after("n") == screen_after("", number: 2)
  expect screen_after(" np") == screen_after(" ")
}

test "there's no page before the first or after the last" {
  expect screen_after("p") == screen_after("")
  expect screen_after("n", Int.max_value()) == screen_after("", Int.max_value())
}

test "the whole course can be played from the keyboard" {
  set_time_limit(120s)
  var keys = "khh"
  for number in 1..=12 { keys.add(keys_for(Puzzle.generate(1, number).answer) + "n") }
  screen = screen_after(keys + "p")
  expect screen.contains("Solved at par!") and screen.contains("★ 24")
  expect screen.count("✓") == 6 and not screen.contains("✗")
}

// The terminal's size, and quitting

test "a small terminal is asked to grow" {
  expect screen_after("", size: each((79, 24), (80, 23), (30, 2))).contains("80×24")
}

test "a hint isn't spent while the terminal is too small to show it" {
  var game = Game.new(1, 1)
  _ = game.resize((79, 24))
  _ = game.press("t")
  expect game.resize((80, 24)).guess() == Movement.blank()
  expect game.press("khh" + keys_for(Puzzle.generate(1, 1).answer)).stars() == "★★"
}

test "a larger terminal shows the same page, in the middle" {
  page = screen_after(" ").lines().map(line => "{line.trim_end()}")
  larger = screen_after(" ", size: (100, 30)).lines()[3..27]
  expect larger.map(line => "{line.trim_end().trim_prefix(" ".repeat(10))}") == page
}

test "q quits, whatever is on the screen" {
  var game = Game.new(1, 1)
  _ = game.press(each("", "?", "r"))
  _ = game.resize(each((80, 24), (79, 24)))
  _ = game.press("q")
  expect game.has_quit()
}
