// Saves a run's closing lines to the file that --report names. That comes after the last clamp, so
// nothing could put right what it changed in the tree.
import file_details
import io
import system { Setting, Stat }
import ./follower { Follower }
import ./ledger { Ledger }
import ./root { Root }
import ./times
import ./tree { FileId }

pub table Refusal | reason: LogLine {
  in_release      | "it's in the tree, which it would leave late"
  behind_link     | "its path has a link that's in the tree"
  replaces_output | "it would replace a file in the tree that's new, changed or early"
  is_stream       | "it leads through /proc, and an open stream can't be replaced"
  is_log          | "standard error goes there"
}

Refusal is Shown {
  fn text(self) -> LogLine { @reason }
}

// The most links that Linux follows in one path.
const max_links = 40

// The file gets all of the lines or none. This never waits for a pipe's reader.
pub fn save(file: Setting, lines: [LogLine], follower: Follower) {
  claim if succeeds { has_saved(file, lines) }

  // It writes once, to the path that it has checked, and otherwise only looks.
  claim io.save.calls.size <= 1
  claim before io.save(path, _, _) { path == path_of(file) and check(file) returned _ }
  claim never uses files except [files.read, Root.open, io.save]

  check(file, follower)
  io.save(path_of(file), text_of(lines))
}

// The last save succeeded, and gave the file just these lines.
pub spec fn has_saved(file: Setting, lines: [LogLine]) -> Bool {
  last io.save(path, contents, _) returned _
    and path == path_of(file)
    and contents == text_of(lines).bytes
}

fn path_of(file: Setting) -> Path { "{file}" }

fn text_of(lines: [LogLine]) -> Text { lines.map(line => "{line}\n").join("") }

// Fails if a report at this path would break a rule.
fn check(file: Setting, follower: Follower) {
  claim if succeeds {
    last follow_links(file) returned place and last is_in_tree(place) returned false
  }

  place = follow_links(file, follower)
  existing = io.stat(path_of(file))
  if is_in_tree(place, follower) {
    if follower.files.rules.is_release { fail Refusal.in_release }
    _ = follower.root.open()  // This fails if a link has taken the tree's place.
    if existing is some(old_file) and not is_old_and_late(old_file, follower.files) {
      fail Refusal.replaces_output
    }
  }

  // A device, such as /dev/null or a terminal, keeps nothing that the log would be mixed with.
  if existing is some(old_file)
      and old_file.kind is not :char_device
      and id_of(old_file) == follower.files.rules.own_log {
    fail Refusal.is_log
  }
}

// Returns where the path leads, which needn't exist. It goes a name at a time, since even a look
// through a link in the tree would raise that link's access time.
fn follow_links(path: Setting, follower: Follower) -> Setting {
  var so_far = start_of(path, "."), ahead = path.split_settings("/").reversed(), links = 0
  while ahead.pop() is some(name) {
    if name.path_text() is "" | "." { continue }
    next = so_far.join_path(name)
    if io.stat_no_follow("{next}")?.kind is not some(:link) {
      so_far = next
      continue
    }

    if is_in_tree(next, follower) { fail Refusal.behind_link }

    // /dev/stdout and /dev/fd/3 lead here. A save would add to what the build has written there.
    if next.path_text().starts_with("/proc/") { fail Refusal.is_stream }
    if links == max_links { fail io.error("{path}", :invalid) }
    links += 1

    // The link's text only chooses where to look. The report is saved by the user's own path.
    target = system.any_setting(system.decode_file_name(file_details.link_target("{next}")))
    so_far = start_of(target, so_far)
    ahead.append(target.split_settings("/").reversed())
  }

  so_far
}

fn start_of(path: Setting, folder: Setting) -> Setting {
  if path.path_text().starts_with("/") { "/" } else { folder }
}

// Only the last name of `place` may be a link.
fn is_in_tree(place: Setting, follower: Follower) -> Bool {
  folder = place.parent_folder()
  is_below(folder, follower.root.path)
    or is_shared_with_tree(folder, follower.files)
    or is_shared_with_tree(place, follower.files)
}

// A tree that can't be reached has nothing below it, and the report should say what went wrong.
fn is_below(folder: Setting, top: Path) -> Bool {
  io.is_within("{folder}", top) catch e {
    if e.reason is not (:not_folder | :invalid | :denied) { fail e }
    false
  }
}

// A mount or a hard link can give the tree's folders and links other paths. A regular file
// doesn't count, since a save replaces it under one name and leaves it as it was under the others.
fn is_shared_with_tree(place: Setting, files: Ledger) -> Bool {
  io.stat_no_follow("{place}") is some(found)
    and found.kind is not :file
    and files.has_id(id_of(found))
}

fn is_old_and_late(file: Stat, files: Ledger) -> Bool {
  file.kind is :file
    and times.is_late(file.modified, files.rules.epoch)
    and files.untouched.any((_, first) => first.id == id_of(file))
}

fn id_of(file: Stat) -> FileId { FileId { device: file.device, inode: file.inode } }
