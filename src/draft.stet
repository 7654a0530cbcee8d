// A new version of a file, which is written beside it and then takes its place in one step. Unlike
// io.save, this locks the new file before it has the name, and leaves it open.
import file_details
import io
import system { OpenFile, Overwrite }

pub type Draft {
  file: io.File,
  // The folder has to stay open until the draft is published or discarded.
  folder: OpenFile,
  // The file that it replaces. If the path is a link, this is where that leads, so it stays a link.
  pub readonly target: Path,
}

// After some failures of the disk, there's no telling whether the draft got the name.
pub type Published = surely | maybe

pub fn Draft.beside(path: Path, overwrite: Overwrite) -> Draft {
  target = file_details.resolve_link(path)
  name = target.name() else fail io.error(path, :is_folder)
  folder = match FileInfo.open_parent(target, :manage) {
    :ok(handle) => handle
    :failed(reason) => fail io.error(path, reason)
  }

  file = match Disk.draft(folder, name.bytes, overwrite, none) {
    :ok(handle) => io.File.of(handle, path.display())
    :failed(reason) => fail io.error(path, reason)
  }

  Draft { file, folder, target }
}

pub fn Draft.fill(self, contents: [u8]) {
  @file.lock(0s)
  @file.add(contents)
  @file.sync()
}

// Gives the draft the target's name, which isn't synced. If this fails, the target is as it was.
pub fn Draft.publish(self) -> Published {
  match Disk.publish(@file.handle, even_if_canceled: true, stays_open: true) {
    :done => :surely
    :failed(reason) if reason is not :other => fail @file.error(reason)
    else => :maybe
  }
}

pub fn Draft.discard(self) { _ = Disk.unlink(@file.handle) }

// The file stays locked for as long as the caller keeps it.
pub fn Draft.into_file(take self) -> io.File { take @file }
