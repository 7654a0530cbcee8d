// The file that holds a player's progress, which one game at a time may use.
//
// A game shows that it's using the file by locking it, and the system ends that lock however the
// game ends. A save replaces the file, so the new one is locked before it gets the name.
import file_details
import io
import system { Overwrite }
import ./course { Course }
import ./draft { Draft, Published }
import ./progress { Progress, header }

pub type SaveFile {
  pub readonly path: Path,
  // Includes whatever couldn't be saved.
  pub readonly progress: Progress = Progress.new(),
  // None until there's a file. Another program may have removed or replaced it since.
  locked: io.File? = none,
  own_contents: OwnContents = OwnContents {},
  // Whether the file may hold a save that a power cut would undo.
  has_unsynced_save: Bool = false,
}

// The only contents that a save may replace.
type OwnContents {
  // What this game last found or put in the file.
  known: List<u8>? = none,
  // What a save that failed may have put there instead.
  maybe_written: List<u8>? = none,
}

// The file is empty, cut short, damaged or some other program's.
pub data NotASavedGame {}

// Changes nothing on the disk. If there's no file, `reserve` or the first save makes it.
pub fn SaveFile.open(path: Path) -> SaveFile {
  file = lock(path) else return SaveFile { path }
  (contents, progress) = read_game(file)
  SaveFile { path, progress, locked: file, own_contents: OwnContents { known: contents } }
}

fn read_game(file: io.File) -> (List<u8>, Progress) {
  // Another program's file may be too large to read whole.
  if file.read_exact(0, header.size) != copy header.bytes { fail NotASavedGame {} }
  contents = file.read_all()
  progress = Progress.decode(contents) else fail NotASavedGame {}
  (contents, progress)
}

// Returns none if there's no file. It needs no lock, since a save replaces the file in one step.
pub fn read_progress(path: Path) -> Progress? {
  if not has_file(path) { return none }
  read_game(io.open(path)).1
}

// Whether another game could be the cause of this error. Other things give the same ones, such as a
// file that's too busy to be replaced, or another program that makes or changes it.
pub fn may_be_in_use(error: io.Error) -> Bool { error.reason is :busy | :exists | :changed }

// Whether the path ends in a slash, or is a link to one that does. A save would drop the slash, and
// so make a file that the path doesn't lead to.
pub fn is_folder_name(path: Path) -> Bool {
  // Opening or saving reports a link that can't be followed.
  target = file_details.resolve_link(path) catch _ { path }
  path.display().ends_with("/") or target.display().ends_with("/")
}

// Fails if something other than a file is there.
fn has_file(path: Path) -> Bool {
  found = io.stat(path) else return false
  if found.kind is :folder { fail io.error(path, :is_folder) }
  if found.kind is not :file { fail io.error(path, :not_file) }
  true
}

// Returns none if there's no file.
fn lock(path: Path) -> io.File? {
  if not has_file(path) { return none }

  // Unlike opening it to write, this works for a file that the player may only read.
  file = match Disk.open(:path(path), :manage, :default) {
    :ok(handle) => io.File.of(handle, path.display())
    :failed(reason) => fail io.error(path, reason)
  }

  file.lock(0s)

  // Another game may have saved since it was opened, which released the lock on the old file.
  if not has_name(file, path) { fail io.error(path, :busy) }
  file
}

fn has_name(file: io.File, path: Path) -> Bool {
  io.stat(path) is some(found) and found.is_same_file(file.stat())
}

// The locked file, if it still has the name.
fn still_at(locked: io.File?, path: Path) -> read io.File? {
  if locked is some(file) and has_name(file, path) { file } else { none }
}

// Makes the file if there was none, with no course in it, so that there's something to lock.
pub fn SaveFile.reserve(edit self) {
  if @locked is none { @write() }
}

pub fn SaveFile.save(edit self, seed: Int, take course: Course) {
  @progress.keep(seed, course)
  @write()
}

// The save on leaving. It goes by what the file holds now, whatever became of the earlier saves. A
// file that has everything is left as it is, so it needn't be writable. `course` is none if the
// player never saw it.
pub fn SaveFile.finish(edit self, seed: Int, take course: Course?) {
  if course is some(played) { @progress.keep(seed, played) }
  has_everything = (@progress_in_file() == @progress) catch _ { false }
  if not has_everything or @has_unsynced_save { @write() }
}

fn SaveFile.progress_in_file(self) -> Progress? {
  if still_at(@locked, @path) is some(file) { read_game(file).1 } else { read_progress(@path) }
}

// Whatever fails, the file is whole. It holds either what it did before or all of the progress.
fn SaveFile.write(edit self) {
  if is_folder_name(@path) { fail io.error(@path, :is_folder) }
  overwrite = @reclaim()
  draft = Draft.beside(@path, overwrite)
  contents = @progress.encode()
  published = {
    draft.fill(contents)
    _ = @reclaim()  // Filling can take seconds, in which the file may have changed.
    draft.publish()
  } catch e {
    draft.discard()
    fail e
  }

  @settle(draft, contents, published)
}

// The end of a save, from when the draft may have the name. It succeeds once that name is synced.
fn SaveFile.settle(edit self, take draft: Draft, take contents: List<u8>, published: Published) {
  @has_unsynced_save = true
  if published is :maybe {
    @own_contents.maybe_written = contents
    fail io.error(@path, :other)
  }

  target = copy draft.target
  @locked = draft.into_file()
  @own_contents = OwnContents { known: contents }
  io.sync_parent(target)
  @has_unsynced_save = false
}

// Says what a save may replace. The locked file may have gone, as when a disk is taken out and put
// back, and another game may have saved there meanwhile. And a program such as cp ignores the lock,
// so even the same file may have other contents. Those mustn't be lost.
fn SaveFile.reclaim(edit self) -> Overwrite {
  if still_at(@locked, @path) is some(file) {
    @own_contents.recognize(file)
  } else {
    found = lock(@path) else return :nothing
    @own_contents.recognize(found)
    @locked = found
  }

  :writable
}

// Notes which of the two the file holds, and fails if it holds neither.
fn OwnContents.recognize(edit self, file: io.File) {
  if holds(file, @known) { return }
  if not holds(file, @maybe_written) { fail file.error(:changed) }
  @known = @maybe_written
}

// The size comes first, since another program's file may be too large to read whole.
fn holds(file: io.File, contents: List<u8>?) -> Bool {
  contents is some(bytes) and file.size() == bytes.size and file.read_all() == bytes
}
