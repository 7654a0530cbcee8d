// What --list prints.
import io
import ./options { Options }
import ./storage { peek_at_progress }

pub fn list_courses(options: Options) {
  // It changes nothing, and takes no lock that could get in a game's way.
  claim never uses files except [files.read]
  claim io.File.lock never called

  progress = peek_at_progress(options)
  seeds = progress.seeds()
  if seeds.is_empty() { Console.print("No saved courses") }
  for seed in seeds {
    course = progress.course_of(seed)
    note = if progress.last_seed == seed { " (last played)" } else { "" }
    Console.print("seed {seed}: {course.total_in_words()}, puzzle {course.open_number}{note}")
  }
}
