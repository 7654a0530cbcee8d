// The command line: which course it opens, and how to write one that opens the same puzzle again.
import cli
import shlex
import ./course { Course }
import ./lesson { PuzzleNumber }
import ./progress { Progress }

// Invent the Missing Piece: a shogi puzzle. With no options, it carries on where you left off.
// In the game, ? shows the keys, such as b for your best table and r for your record.
pub data Options {
  seed: Int?,             // open the course with this seed
  puzzle: PuzzleNumber?,  // open puzzle N of the course
  new: Bool,              // start a new course, and keep the others
  save: cli.File?,        // keep progress in FILE, and not in ~/.missing-piece
  no_save: Bool,          // read and write nothing
  list: Bool,             // print the saved courses, and don't play
}
  where not new or seed is none, "--new can't be used with --seed",
    not no_save or save is none, "--save can't be used with --no-save",
    not list or (seed is none and puzzle is none and not new and not no_save),
    "--list can't be used with any option but --save"

pub Options is cli.Cli { save as "--save FILE" }

// A fresh seed is short enough to pass on to a friend.
const fresh_seeds = 1_000_000

// Returns the seed to play, and its course, which is open at the puzzle to start with.
pub fn Options.choose_course(self, progress: Progress) -> (Int, Course) {
  last_seed = if @new { none } else { progress.last_seed }
  seed = @seed else last_seed else progress.unplayed_seed(Random.below(fresh_seeds))
  var course = progress.course_of(seed)
  if @puzzle is some(number) { course.open_number = number }
  (seed, course)
}

// The options that open this puzzle from the same file.
pub fn Options.to_carry_on(self, seed: Int, number: PuzzleNumber) -> Text {
  file_option = if @save is some(file) {
    // A name that begins with a dash would be taken for an option.
    "--save{if file.text().starts_with("-") { "=" } else { " " }}{shlex.quote(file.text())} "
  } else if @no_save {
    "--no-save "
  } else {
    ""
  }

  "{file_option}--seed {seed} --puzzle {number}"
}
