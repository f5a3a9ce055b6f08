// Finds the files that this process was given open. Without /proc, they can't be known.
import file_details
import io
import system
import ./tree { FileId }

const standard_error = "2"

// The files that it holds open for writing, by any descriptor.
pub fn outputs() -> List<FileId> {
  numbers = io.list_names("/proc/self/fd") catch _ { [] }
  numbers.filter_map(number => output_at(number))
}

// The file that the summary goes to.
pub fn log() -> FileId? { output_at(standard_error) }

// Returns none if the descriptor is closed, or is only for reading.
fn output_at(number: Str) -> FileId? {
  // A path doesn't follow a link whose name is data, but this name is the kernel's.
  entry: Path = "/proc/self/fd/{system.any_setting(number)}"

  // The entry is a link, whose own mode says what the descriptor allows.
  link = try (file_details.metadata(entry, follow: false) catch _ { none })
  if link.mode & 0o200 == 0 { return none }
  file = try (io.stat(entry) catch _ { none })
  FileId { device: file.device, inode: file.inode }
}
