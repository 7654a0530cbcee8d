// All of a player's courses, and the bytes that they're saved as.
import bytes { Bytes }
import crc
import ./course { Course }

// A saved game is this line, the Progress, and a checksum of the Progress.
pub const header = "missing-piece saved game\n"
const checksum_size = 4

pub type Progress {
  pub readonly last_seed: Int? = none,
  // By seed.
  courses: Map<Int, Course> = Map(),
}

pub Progress is Equal
pub Progress is Bytes { is_saved = true }

pub fn Progress.new() -> Progress { Progress {} }

pub fn Progress.has_played(self, seed: Int) -> Bool { @courses.has(seed) }

// The seeds that have been played, lowest first.
pub fn Progress.seeds(self) -> List<Int> {
  claim result.is_sorted()
  claim every seed: Int { result.has(seed) == @has_played(seed) }

  @courses.keys().sorted()
}

pub fn Progress.course_of(self, seed: Int) -> Course { @courses.get(seed) else Course.new() }

// That course becomes the one last played.
pub fn Progress.keep(edit self, seed: Int, take course: Course) {
  claim @last_seed == seed and @has_played(seed) and @course_of(seed) == old course
  claim every other: Int {
    other == seed or @course_of(other) == (old self).course_of(other)
  }

  @last_seed = seed
  @courses[seed] = course
}

// The first seed from this one on that hasn't been played.
pub fn Progress.unplayed_seed(self, from: Int) -> Int {
  claim not @has_played(result)

  var seed = from
  while @has_played(seed) { seed += 1 }
  seed
}

pub fn Progress.encode(self) -> List<u8> {
  body = bytes.encode(self)
  concat([header, body, crc.crc32(0, body).le_bytes()])
}

// Returns none if the bytes are damaged, or aren't a saved game.
pub fn Progress.decode(saved: [u8]) -> Progress? {
  rest = try saved.strip_prefix(header)
  body = try rest.slice(0, rest.size - checksum_size)
  if rest.le32(body.size) != crc.crc32(0, body) { return none }
  bytes.try_decode<Progress>(body)
}

pub proof fn reads_back(progress: Progress) { claim Progress.decode(progress.encode()) == progress }
