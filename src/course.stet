// What's kept of one seed's puzzles. It holds no puzzle, since a thousand take minutes to set.
import bytes { Bytes }
import ./lesson { PuzzleNumber }
import ./movement { Movement }

pub const max_stars = 2

// What's kept of the player's work on one puzzle.
pub data Work {
  guess: Movement = Movement.blank(),
  best: Movement? = none,
  stars: Size = 0,
  has_had_hint: Bool = false,
} where stars <= max_stars, (best is none) == (stars == 0)

pub type Course {
  pub open_number: PuzzleNumber = 1,
  // Only the puzzles that have a mark, a star or a hint.
  pub readonly played: Map<PuzzleNumber, Work> = Map(),
}

pub Course is Equal
pub Course is Bytes

pub fn Course.new() -> Course { Course {} }

pub fn Course.work_on(self, number: PuzzleNumber) -> Work { @played.get(number) else Work {} }

// Work that's blank isn't kept, and so gets no row on the record.
pub fn Course.keep(edit self, number: PuzzleNumber, work: Work) {
  claim @work_on(number) == work and @open_number == old @open_number
  claim every other: PuzzleNumber {
    other == number or @work_on(other) == (old self).work_on(other)
  }

  if work == Work {} { _ = @played.swap_remove(number) } else { @played[number] = work }
}

pub fn Course.total_stars(self) -> Int { @played.values().sum(work => work.stars) }

pub fn Course.total_in_words(self) -> Text { @total_stars().with_noun("star", "stars") }
