// Courses, tables and keys that several tests use.
import ./course { Course }
import ./movement { Movement }

// A course with no work in it.
pub fn course_at(number: Int) -> Course {
  var course = Course.new()
  course.open_number = number
  course
}

// The rest are for the first puzzle of seed 1. `solution` is the teacher's table, and
// `slide_and_step` is another at par.
pub const one_step = Movement.from_picture("..... ..s.. ..... ..... .....")
pub const solution = Movement.from_picture("..... ..s.. ..... ...s. .....")
pub const slide_and_step = Movement.from_picture("..... ..S.. ..... ...s. .....")

// From where the cursor starts, these mark `solution`, and then go back there.
pub const two_steps = " jjl kkh"

// These mark steps forward, right and back-right, which solves it with a mark to spare.
pub const three_steps = " jl j "
