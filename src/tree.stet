// Looks at the files in the output tree, without changing them or following a link.
import file_details
import file_trees
import io
import system { FileKind, FileTime }
import unix
import ./times { Times }

pub data FileId { device: Int, inode: Int }

// What one look at a file saw. The kernel sets `changed` (the ctime) at every change, and no
// program can put it back, so it shows a change that the watch missed.
pub data Snapshot { id: FileId, kind: FileKind, size: Int, changed: FileTime, times: Times }

// A folder's times are never clamped, so it has no Snapshot.
fn snapshot_of(metadata: unix.Metadata) -> Snapshot? {
  claim if result is some(file) { file.describes(metadata) } else { metadata.kind is :folder }

  if metadata.kind is :folder { return none }
  Snapshot {
    id: FileId { device: metadata.device, inode: metadata.inode },
    kind: metadata.kind,
    size: metadata.size,
    changed: metadata.changed,
    times: Times { modified: metadata.modified, accessed: metadata.accessed },
  }
}

// It's a pipe, a socket or a device, whose times are never clamped.
pub fn Snapshot.is_special(self) -> Bool { @kind is not (:file | :link) }

// Reading a file may move its access time, but that isn't a change.
pub fn Snapshot.is_unchanged_since(self, earlier: Snapshot) -> Bool {
  @id == earlier.id
    and @kind == earlier.kind
    and @size == earlier.size
    and @changed == earlier.changed
    and @times.modified == earlier.times.modified
}

// Whether a failure means that the tree has no such name. That includes a name whose folder has
// been replaced by a file or a link.
pub fn is_gone(failure: io.Error) -> Bool { failure.reason is :missing | :not_folder | :link }

// Returns none if `name` is gone or is a folder. A link is described itself.
pub fn look(folder: io.Folder, name: Str) -> Snapshot? {
  // It's what the system has just said of that name.
  claim before file_details.metadata_in(parent, path) { identical(parent, folder) and path == name }
  claim if succeeds and result is some(file) {
    last file_details.metadata_in returned some(metadata) and file.describes(metadata)
  }

  metadata = file_details.metadata_in(folder, name) catch e {
    if is_gone(e) { return none }
    fail e
  }

  snapshot_of(try metadata)
}

// All that's below a folder, by relative path. `unreadable` has what couldn't be looked at.
pub data Listing { files: Map<Text, Snapshot> = Map(), unreadable: List<io.Error> = [] }

pub fn list(top: io.Folder) -> Listing {
  claim before file_trees.walk_in(start, _) { identical(start, top) }

  // The only trouble that it passes over is a name that's gone.
  claim if succeeds and result.unreadable.is_empty() {
    every Listing.add(_, _) failed failure { failure.reason is :missing | :not_folder | :link }
  }

  var listing = Listing {}
  file_trees.walk_in(top, entry => {
    listing.add(entry) catch e {
      if not is_gone(e) { listing.unreadable.push(e) }
    }

    :enter
  })

  listing
}

fn Listing.add(edit self, entry: file_trees.WalkEntry) {
  if entry.event is :failed(reason) { fail file_trees.error_at(entry, reason) }
  if entry.event is :found(_)
      and file_trees.metadata_of(entry) is some(metadata)
      and snapshot_of(metadata) is some(file) {
    @files[system.decode_file_name(entry.relative_path)] = file
  }
}

spec fn Snapshot.describes(self, metadata: unix.Metadata) -> Bool {
  @id.device == metadata.device
    and @id.inode == metadata.inode
    and @kind == metadata.kind
    and @changed == metadata.changed
    and @times.modified == metadata.modified
    and @times.accessed == metadata.accessed
}
