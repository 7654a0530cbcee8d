import random
import ./course { Work }
import ./diagrams { random_movement }
import ./lesson { PuzzleNumber }
import ./movement { Movement }

fn two_courses() -> Progress {
  solution = Movement.from_picture("..... ..s.. ..... ...s. .....")
  var first = Course.new(), second = Course.new(), progress = Progress.new()
  first.keep(1, Work { guess: solution, best: solution, stars: 2 })
  second.keep(Int.max_value(), Work { has_had_hint: true })
  second.open_number = 7
  progress.keep(1, first)
  progress.keep(-2, second)
  progress
}

test "any progress reads back as it was saved" (places: List<(Int, PuzzleNumber)>, luck: Int) {
  var progress = Progress.new(), rng = random.new(luck)
  for (seed, number) in places {
    stars = rng.below(3)
    guess = random_movement(edit rng)
    best: Movement? = if stars > 0 { random_movement(edit rng) } else { none }
    var course = progress.course_of(seed)
    course.keep(number, Work { guess, best, stars, has_had_hint: rng.chance(0.5) })
    course.open_number = number
    progress.keep(seed, course)
  }

  expect Progress.decode(progress.encode()) == progress
}

test "a saved game that's cut short, or has anything after it, is refused" {
  saved = two_courses().encode()
  for size in 0..saved.size { expect Progress.decode(saved[..size]) is none }
  expect Progress.decode(saved + [0]) is none and Progress.decode(saved + saved) is none
}

test "a saved game with any bit changed is refused" {
  var saved = two_courses().encode()
  for at in 0..saved.size {
    for bit in 0..8 {
      saved[at] ^= 1 << bit
      expect Progress.decode(saved) is none
      saved[at] ^= 1 << bit
    }
  }

  expect Progress.decode(saved) == two_courses()
}

test "a new course passes over the seeds that have been played" {
  var progress = two_courses()
  progress.keep(2, Course.new())
  expect progress.unplayed_seed(0) == 0 and progress.unplayed_seed(1) == 3
}
