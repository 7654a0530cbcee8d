// Carries on a course of 1,000 puzzles in the built program, on a real disk, and kills it.
import io
import /src/course { Course, Work }
import /src/movement { Movement }
import /src/progress { Progress }
import ./typist { Typist }

// Setting this many puzzles would take minutes, so the stars are made up. The last has no work yet.
fn save_long_course() {
  marks = Movement.from_picture(".j.j. .sSs. ..... ..s.. .....")
  var long = Course.new(), saved = Progress.new()
  for number in 1..=1000 {
    long.keep(number, Work { guess: marks, best: marks, stars: 2 })
  }

  long.open_number = 1001
  saved.keep(1, long)
  io.save(".missing-piece", saved.encode())
}

fn main() {
  save_long_course()
  began = Clock.monotonic()
  var game = Typist.start()
  game.wait_for("★ 2000")
  game.press("r")
  game.wait_for("▸ 1001")
  took = Clock.monotonic() - began
  if took >= 2s { panic("starting and opening the record took {took}") }

  game.press("k".repeat(1000))
  game.wait_for("▸ 1 ")
  game.press("r")
  for key in " ur".chars { game.hold(key) }

  // It has replaced the file by now, and still has it to itself.
  var second = Typist.start()
  second.wait_for("is in use")
  second.wait_for_exit(1)

  game.press("tttttt")
  game.wait_for("★ 2001")
  game.press("c")
  game.wait_for("0 marks")
  game.hold('a')
  game.kill()

  var next = Typist.start()
  next.wait_for("with a little help")
  next.wait_for("★ 2001")
  next.press("q")
  next.wait_for_exit(0)
}
