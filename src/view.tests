// A Session runs the view with no terminal.

// Returns the text on the screen after these keys are typed.
fn screen_after(keys: Str, number: Int = 1, size: (Int, Int) = (80, 24)) -> Text {
  var app = App.new(1, number), session = ui.Session.new(size)
  session.send_keys(keys)
  frame = session.render((edit provider) => with ui.View = edit provider { show(edit app) })
  frame.text()
}

test "space marks a step, then a slide, then nothing" {
  expect screen_after(" ").contains("[●]") and screen_after(" ").contains("1 mark")
  expect screen_after("  ").contains("[↑]")
  expect screen_after("   ").contains("0 marks")
}

test "a slide points away from the piece" {
  expect screen_after("jjh  ").contains("[↙]")
  expect screen_after("\x1b[B\x1b[C  ").contains("[→]")
}

test "the cursor stops at the edge, where marks are jumps" {
  expect screen_after("kkkhhhh ").contains("[◆] ·  ·  ·  ·")
}

test "x erases a mark" { expect screen_after(" x") == screen_after("") }

test "a small terminal is asked to grow" {
  expect screen_after("", size: each((79, 24), (80, 23), (30, 2))).contains("80×24")
}

test "every board is on the screen" {
  screen = screen_after("", number: 12)
  expect screen.count("CHECKMATE") == 3 and screen.count("▽K") == 6
}
