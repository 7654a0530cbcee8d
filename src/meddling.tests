// What another program might do to the saved game while it's in use.
import io
import ./course { Course }
import ./progress { Progress }

pub type Meddling = remove | copy_over(Contents) | move_over(Contents)

// `damaged` is the latest with one bit changed, and `longer` is the latest with a byte added.
pub type Contents = latest | earlier | another_game | damaged | longer | hello | empty

// Returns none for a file that's removed. `versions` are what the game has saved, in order.
pub fn Meddling.contents(self, versions: [List<u8>]) -> List<u8>? {
  (:copy_over(contents) | :move_over(contents)) = self else return none
  latest = versions[versions.size - 1]
  match contents {
    :latest => latest
    :earlier => versions[max(versions.size - 2, 0)]
    :another_game => another_game()
    :damaged => concat([latest[..latest.size - 1], [latest[latest.size - 1] ^ 1]])
    :longer => latest + [0]
    :hello => copy "hello".bytes
    :empty => []
  }
}

fn another_game() -> List<u8> {
  var progress = Progress.new()
  progress.keep(777, Course.new())
  progress.encode()
}

// Returns what the file then holds.
pub fn Meddling.apply(self, path: Path, versions: [List<u8>]) -> List<u8>? {
  contents = @contents(versions)
  match contents {
    none => io.remove(path, durable: false)
    some(bytes) if self is :copy_over(_) => copy_over(path, bytes)
    some(bytes) => io.save(path, bytes, durable: false)
  }

  contents
}

// As cp does, this leaves it the same file, with other contents.
pub fn copy_over(path: Path, contents: [u8]) {
  file = io.open_to_write(path, durable: false)
  file.resize(0)
  file.write_at(0, contents)
}
