// Looks at the files in the output tree, without changing them or following a link.
import file_details
import file_trees
import io
import system { FileKind, FileTime, Stat }
import unix
import ./times { Epoch, Times }

// The relative path of the tree's own folder, as the watch and `io.Folder` spell it.
pub const top_name = ""

// What messages call the entry at a relative path.
pub fn label(name: Str) -> Text {
  if name == top_name { "." } else { name }
}

// The folder that holds the entry at a relative path.
pub fn parent(name: Str) -> Text {
  if name.cut_last('/') is (folder, some(_)) { folder } else { top_name }
}

expect parent("a") == top_name and parent("a/b/c") == "a/b"

// What a file is, whatever its name.
pub data FileId { device: Int, inode: Int }

pub fn id_of(file: Stat) -> FileId { FileId { device: file.device, inode: file.inode } }

// What one look at a file or a folder saw. The kernel sets `changed` (the ctime) at every change,
// and no program can put it back, so it shows a change that the watch missed.
pub data Snapshot { id: FileId, kind: FileKind, size: Int, changed: FileTime, times: Times }

fn snapshot_of(metadata: unix.Metadata, with_folders: Bool) -> Snapshot? {
  claim if result is some(file) { file.describes(metadata) }
  claim (result is none) == (metadata.kind is :folder and not with_folders)

  if metadata.kind is :folder and not with_folders { return none }
  Snapshot {
    id: FileId { device: metadata.device, inode: metadata.inode },
    kind: metadata.kind,
    size: metadata.size,
    changed: metadata.changed,
    times: Times { modified: metadata.modified, accessed: metadata.accessed },
  }
}

// It's a pipe, a socket or a device, whose times are never clamped.
pub fn Snapshot.is_special(self) -> Bool { @kind is not (:file | :link | :folder) }

// Only a file's or a link's access time counts. A folder's is raised by every listing.
pub fn Snapshot.is_late(self, epoch: Epoch) -> Bool {
  claim result == not @is_early(epoch)

  if @kind is :file | :link {
    @times.are_late(epoch)
  } else {
    times.is_late(@times.modified, epoch)
  }
}

pub spec fn Snapshot.is_early(self, epoch: Int) -> Bool {
  times.is_at_or_before(@times.modified, epoch)
    and (@kind is not (:file | :link) or times.is_at_or_before(@times.accessed, epoch))
}

// Reading a file may move its access time, but that isn't a change.
pub fn Snapshot.is_unchanged_since(self, earlier: Snapshot) -> Bool {
  @id == earlier.id
    and @kind == earlier.kind
    and @size == earlier.size
    and @changed == earlier.changed
    and @times.modified == earlier.times.modified
}

// Whether a failure means that the tree has no such name. That includes a name whose folder has
// been replaced by a file or a link.
pub fn is_gone(failure: io.Error) -> Bool { failure.reason is :missing | :not_folder | :link }

// Returns none if `name` is gone, or is a folder and those are left out. A link is described
// itself.
pub fn look(folder: io.Folder, name: Str, with_folders: Bool = false) -> Snapshot? {
  // It's what the system has just said of that name.
  claim before file_details.metadata_in(parent, path) { identical(parent, folder) and path == name }
  claim if succeeds and result is some(file) {
    last file_details.metadata_in returned some(metadata) and file.describes(metadata)
  }

  metadata = file_details.metadata_in(folder, name) catch e {
    if is_gone(e) { return none }
    fail e
  }

  snapshot_of(try metadata, with_folders)
}

// All that's below a folder, by relative path. `unreadable` has what couldn't be looked at.
pub data Listing {
  files: Map<Text, Snapshot> = Map(),
  // Every folder that was found, including the top, even if `files` leaves them out.
  folders: Set<FileId> = Set(),
  unreadable: List<io.Error> = [],
}

// `with_folders` adds the folders that can be read, including `top` itself.
pub fn list(top: io.Folder, with_folders: Bool = false) -> Listing {
  claim before file_trees.walk_in(start, _) { identical(start, top) }
  claim if succeeds and with_folders { result.files.has(top_name) }

  // The only trouble that it passes over is a name that's gone.
  claim if succeeds and result.unreadable.is_empty() {
    every Listing.add(_, _, _) failed failure { failure.reason is :missing | :not_folder | :link }
  }

  var listing = Listing {}
  file_trees.walk_in(top, entry => {
    listing.add(entry, with_folders) catch e {
      if not is_gone(e) { listing.unreadable.push(e) }
    }

    :enter
  })

  folder = look(top, top_name, with_folders: true) else fail top.error(top_name, :missing)
  listing.folders.add(folder.id)
  if with_folders { listing.files[top_name] = folder }

  listing
}

fn Listing.add(edit self, entry: file_trees.WalkEntry, with_folders: Bool) {
  if entry.event is :failed(reason) {
    // A folder is found before it's read, and mustn't count twice.
    _ = @files.swap_remove(system.decode_file_name(entry.relative_path))
    fail file_trees.error_at(entry, reason)
  }

  if entry.event is :found(_)
      and file_trees.metadata_of(entry) is some(metadata)
      and snapshot_of(metadata, with_folders: true) is some(file) {
    if file.kind is :folder { @folders.add(file.id) }
    if with_folders or file.kind is not :folder {
      @files[system.decode_file_name(entry.relative_path)] = file
    }
  }
}

spec fn Snapshot.describes(self, metadata: unix.Metadata) -> Bool {
  @id.device == metadata.device
    and @id.inode == metadata.inode
    and @kind == metadata.kind
    and @changed == metadata.changed
    and @times.modified == metadata.modified
    and @times.accessed == metadata.accessed
}
