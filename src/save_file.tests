import system { FakeDisk }
import ./meddling { Meddling }
import ./samples { course_at }

with Fs, Disk, FileInfo, FileControl = FakeDisk.new()

// A game that has saved seed 1 at puzzle 2.
fn game_in(path: Path) -> SaveFile {
  var file = SaveFile.open(path)
  file.save(1, course_at(2))
  file
}

fn saved_number(path: Path, seed: Int = 1) -> Int {
  progress = Progress.decode(io.read(path)) else panic("the file is damaged")
  progress.course_of(seed).open_number
}

test "the file is made by the first save, and is all that's left" {
  var file = SaveFile.open("game")
  expect Fs.files.is_empty() and file.progress == Progress.new()
  file.save(1, course_at(2))
  file.save(5, course_at(3))
  saved = copy file.progress
  _ = take file
  expect Fs.files.keys() == ["game"] and SaveFile.open("game").progress == saved
  expect saved_number("game") == 2 and saved_number("game", seed: 5) == 3
}

test "a file that isn't a saved game is refused and left alone" {
  whole = Progress.new().encode()
  contents = each(List<u8>(), copy "hello".bytes, copy whole[..whole.size - 1])
  Fs.files["game"] = contents
  expect SaveFile.open("game") fails NotASavedGame {}
  expect Fs.files.keys() == ["game"] and io.read("game") == contents
}

test "a file is in use by any of its names until its game ends" {
  file_details.make_symlink("game", "link")
  var first = game_in("link")
  for number in 3..6 {
    expect SaveFile.open("game") fails io.Error { reason: :busy, .. }
    expect SaveFile.open("link") fails io.Error { reason: :busy, .. }
    first.save(1, course_at(number))
  }

  _ = take first
  expect SaveFile.open("game").progress.course_of(1).open_number == 5
}

test "of two games that found no file, only the first to save may" {
  var late = SaveFile.open("game")
  early = game_in("game")
  expect late.save(1, course_at(9)) fails io.Error { reason: :busy, .. }
  _ = take early
  expect late.save(1, course_at(9)) fails io.Error { reason: :changed, .. }
  expect saved_number("game") == 2
}

test "a file that's removed, or replaced by a copy of itself, is saved and locked again" {
  var file = game_in("game")
  if each(true, false) { io.remove("game") } else { io.save("game", io.read("game")) }
  file.save(2, course_at(3))
  expect saved_number("game") == 2 and saved_number("game", seed: 2) == 3
  expect SaveFile.open("game") fails io.Error { reason: :busy, .. }
}

test "a file that may only be read is opened and locked, but not saved" {
  _ = game_in("game")
  file_details.chmod("game", 0o444)
  var file = SaveFile.open("game")
  expect file.save(1, course_at(3)) fails io.Error { reason: :denied, .. }
  expect SaveFile.open("game") fails io.Error { reason: :busy, .. }
  expect saved_number("game") == 2
}

test "whichever step of a save fails, the file is whole, and the next save keeps everything" {
  var file = SaveFile.open("game")
  if each(true, false) { file.save(1, course_at(2)) }
  Fs.failing_changes = [each(0..8)]
  file.save(2, course_at(3)) catch _ {}
  Fs.failing_changes = []
  if io.exists("game") { expect saved_number("game", seed: 2) is 1 | 3 }
  file.save(3, course_at(4))
  expect saved_number("game", seed: 2) == 3 and saved_number("game", seed: 3) == 4
  expect Fs.files.keys() == ["game"]
}

test "a power cut leaves the old game or the new, and the new once a save has returned" {
  var file = game_in("game"), has_returned = true
  Disk.power_loss_after = each(0..8)
  file.save(1, course_at(3)) catch _ { has_returned = false }
  Disk.restart(each(0..10))
  expect saved_number("game") == 3 or (saved_number("game") == 2 and not has_returned)
}

test "a save replaces only what its game last read or wrote" (
  is_reopened: Bool,
  rounds: List<List<Meddling>>,
) {
  var file = game_in("game"), versions: List<List<u8>> = [io.read("game")]
  if is_reopened {
    _ = take file
    file = SaveFile.open("game")
  }

  for round, meddlings in rounds {
    for meddling in meddlings { _ = meddling.apply("game", versions) }
    found = Fs.files.get("game").map(contents => copy contents)
    if found is none or found == versions.last() {
      file.save(round, course_at(3))
      expect Progress.decode(io.read("game")) == file.progress
      expect SaveFile.open("game") fails io.Error { reason: :busy, .. }
      versions.push(io.read("game"))
    } else {
      expect file.save(round, course_at(3)) fails io.Error { reason: :changed, .. }
      expect io.read("game") == found
    }

    expect io.list_names(".") == ["game"]
  }
}

test "leaving is a success if the file has everything, though it can't be written" {
  var file = game_in("game")
  file_details.chmod("game", each(0o444, 0))
  expect file.save(1, course_at(3)) fails io.Error { reason: :denied, .. }
  expect file.finish(1, course_at(3)) fails io.Error { reason: :denied, .. }
  file.finish(1, course_at(2))
}

test "whichever step of the last save failed, the work survives a power cut after leaving" {
  var file = game_in("game")
  Fs.failing_changes = [each(0..8)]
  file.save(1, course_at(3)) catch _ {}
  Fs.failing_changes = []
  file.finish(1, course_at(3))
  Disk.restart(each(0..10))
  expect saved_number("game") == 3
}

test "a save that's refused at the last step leaves nothing beside the file" {
  var file = game_in("game")
  Disk.publish.answer_next(:failed(each(:exists, :denied, :full)))
  expect file.save(1, course_at(3)) fails io.Error { .. }
  expect io.list_names(".") == ["game"] and saved_number("game") == 2
}

test "nothing is made through a link to a folder's name that turns up during play" {
  var file = SaveFile.open("game")
  file_details.make_symlink("new/", "game")
  expect file.save(1, course_at(2)) fails io.Error { reason: :is_folder, .. }
  expect io.list_names(".") == ["game"]
}

test "after a save that may have worked, either its contents or the earlier ones are replaced" {
  var file = game_in("game")
  Disk.publish.answer_next(each(:failed(:other), :timed_out))
  expect file.save(1, course_at(3)) fails io.Error { path: "game", reason: :other, .. }
  if each(true, false) { io.save("game", file.progress.encode()) }
  file.save(1, course_at(4))
  expect saved_number("game") == 4
}

test "leaving makes sure of a save that may have worked, though the file has everything" {
  var file = game_in("game")
  Disk.publish.answer_next(:failed(:other))
  expect file.save(1, course_at(3)) fails io.Error { reason: :other, .. }
  io.save("game", file.progress.encode(), durable: false)
  file.finish(1, course_at(3))
  Disk.restart(each(0..10))
  expect saved_number("game") == 3
}
