// Carries on a course of 1,000 puzzles in the built program, on a real disk. It lists the course,
// kills the game and disturbs its file.
import io
import /src/course { Course, Work }
import /src/movement { Movement }
import /src/progress { Progress }
import ./typist { Typist }

// Setting this many puzzles would take minutes, so the stars are made up. The last has no work yet.
fn save_long_course() {
  marks = Movement.from_picture(".j.j. .sSs. ..... ..s.. .....")
  var long = Course.new(), saved = Progress.new()
  for number in 1..=1000 {
    long.keep(number, Work { guess: marks, best: marks, stars: 2 })
  }

  long.open_number = 1001
  saved.keep(1, long)
  io.save(".missing-piece", saved.encode())
}

fn main() {
  save_long_course()
  began = Clock.monotonic()
  var game = Typist.start()
  game.wait_for("★ 2000")
  game.press("r")
  game.wait_for("▸ 1001")
  took = Clock.monotonic() - began
  if took >= 2s { panic("starting and opening the record took {took}") }

  game.press("k".repeat(1000))
  game.wait_for("▸ 1 ")
  game.press("r")
  for key in " ur".chars { game.hold(key) }

  // It has replaced the file by now, and still has it to itself.
  var second = Typist.start()
  second.wait_for("is in use")
  second.wait_for_exit(1)

  var lister = Typist.start(is_listing: true)
  lister.wait_for("seed 1: 2,000 stars, puzzle 1001 (last played)")
  lister.wait_for_exit(0)

  game.press("tttttt")
  game.wait_for("★ 2001")
  game.press("c")
  game.wait_for("0 marks")
  game.hold('a')
  game.kill()

  var next = Typist.start()
  next.wait_for("with a little help")
  next.wait_for("★ 2001")

  // Leaving makes a removed file again.
  saved = io.read(".missing-piece")
  io.remove(".missing-piece")
  next.press("q")
  next.wait_for_exit(0)
  if Progress.decode(io.read(".missing-piece")) != Progress.decode(saved) { panic("work was lost") }

  // What's written over the file in place is left alone.
  var last = Typist.start()
  last.wait_for("★ 2001")
  io.open_to_write(".missing-piece").write_at(0, "hello")
  last.press("c")
  last.wait_for("Not saved")
  last.press("q")
  last.wait_for_exit(1)
  if not io.read(".missing-piece").starts_with("hello") { panic("the file was replaced") }
}
