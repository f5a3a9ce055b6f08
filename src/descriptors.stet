// Finds the files that this process was given open. Without /proc, they can't be known.
import file_details
import io
import system
import ./tree { FileId }

const standard_output = "1"
const standard_error = "2"

// The files that it holds open for writing, by any descriptor.
pub fn outputs() -> List<FileId> {
  claim never uses files except [io.list_names, output_at]
  claim before io.list_names(path) { path == folder() }

  numbers = io.list_names(folder()) catch _ { [] }
  numbers.filter_map(number => output_at(number))
}

// The file that the summary goes to.
pub fn log() -> FileId? {
  claim never uses files except [output_at]

  output_at(standard_error)
}

// The file that the build's output goes to.
pub fn stdout() -> FileId? {
  claim never uses files except [output_at]

  output_at(standard_output)
}

// Returns none if the descriptor is closed, or is only for reading.
fn output_at(number: Str) -> FileId? {
  // It only asks about that descriptor's entry.
  claim never uses files except [file_details.metadata, io.stat]
  claim before file_details.metadata(path, _) { path == entry_of(number) }
  claim before io.stat(path) { path == entry_of(number) }

  entry = entry_of(number)

  // The entry is a link, whose own mode says what the descriptor allows.
  link = try (file_details.metadata(entry, follow: false) catch _ { none })
  if link.mode & 0o200 == 0 { return none }
  file = try (io.stat(entry) catch _ { none })
  FileId { device: file.device, inode: file.inode }
}

fn folder() -> Path { "/proc/self/fd" }

// A path doesn't follow a link whose name is data, but this name is the kernel's.
fn entry_of(number: Str) -> Path { "/proc/self/fd/{system.any_setting(number)}" }
