// What the tests do to a fake disk, in the role of a build. The output tree is the folder `out`.
import file_details
import io
import system { FakeDisk, FileTime }
import ./times { Times }

// Long before the fake disk's clock, which starts in 2027.
pub const epoch = 1_000_000_000

pub fn disk_with(paths: [Str]) -> FakeDisk {
  var disk = FakeDisk.new()
  disk.folders["out"] = true
  for path in paths { disk.files[path] = path.bytes }

  disk
}

pub fn top() -> io.Folder { io.Folder.open_to_edit("out") }

// Writes in place, as a compiler does, and leaves the file open.
pub fn start_writing(name: Str) -> io.File {
  file = top().open_to_write(name, durable: false)
  file.add("more")
  file
}

pub fn write(name: Str) { _ = start_writing(name) }

pub fn at(modified: Int, accessed: Int) -> Times {
  Times { modified: FileTime.from_seconds(modified), accessed: FileTime.from_seconds(accessed) }
}

pub fn set_times(name: Str, times: Times) {
  file_details.set_metadata(top(), name, modified: times.modified, accessed: times.accessed)
}

pub fn times_of(path: Path) -> Times {
  metadata = file_details.metadata(path, false) else panic("the file is missing")
  Times { modified: metadata.modified, accessed: metadata.accessed }
}

// This is all that a folder keeps of its clamp, since a listing raises its access time.
pub fn is_dated(path: Path) -> Bool { times_of(path).modified == FileTime.from_seconds(epoch) }

pub fn is_clamped(path: Path) -> Bool { times_of(path) == at(epoch, epoch) }
