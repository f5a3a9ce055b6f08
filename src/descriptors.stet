// Finds the files that this process was given open. Without /proc, they can't be known.
import file_details
import io
import system
import ./tree { FileId }

const standard_output = "1"
const standard_error = "2"

// Each of these is open for writing.
pub data OwnFiles {
  // All of them, by any descriptor. A wait for one of these to be closed would never end.
  writable: List<FileId> = [],
  // The build shares this one.
  stdout: FileId? = none,
  // The summary will go to this one.
  stderr: FileId? = none,
}

pub fn own_files() -> OwnFiles {
  claim never uses files except [io.list_names, writable_at]
  claim before io.list_names(path) { path == folder() }

  numbers = io.list_names(folder()) catch _ { [] }
  OwnFiles {
    writable: numbers.filter_map(number => writable_at(number)),
    stdout: writable_at(standard_output),
    stderr: writable_at(standard_error),
  }
}

// Returns none if the descriptor is closed, or is only for reading.
fn writable_at(number: Str) -> FileId? {
  // It only asks about that descriptor's entry.
  claim never uses files except [file_details.metadata, io.stat]
  claim before file_details.metadata(path, _) { path == entry_of(number) }
  claim before io.stat(path) { path == entry_of(number) }

  entry = entry_of(number)

  // The entry is a link, whose own mode says what the descriptor allows.
  link = try (file_details.metadata(entry, follow: false) catch _ { none })
  if link.mode & 0o200 == 0 { return none }
  file = try (io.stat(entry) catch _ { none })
  tree.id_of(file)
}

fn folder() -> Path { "/proc/self/fd" }

// A path doesn't follow a link whose name is data, but this name is the kernel's.
fn entry_of(number: Str) -> Path { "/proc/self/fd/{system.any_setting(number)}" }
