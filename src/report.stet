// Saves a run's closing lines to the file that --report names. That comes after the last clamp, so
// nothing could put right what it changed in the tree.
import file_details
import io
import system { Setting }
import ./descriptors { OwnFiles }
import ./follower { Follower }
import ./tree

pub table Refusal | reason: LogLine {
  in_tree         | "it's in the tree, which it would leave late"
  behind_link     | "its path has a link that's in the tree"
  is_stream       | "it leads through /proc, and an open stream can't be replaced"
  is_stderr       | "standard error goes there"
  is_stdout       | "standard output goes there"
}

Refusal is Shown {
  fn text(self) -> LogLine { @reason }
}

// The most links that Linux follows in one path.
const max_links = 40

// The file gets all of the lines or none. This never waits for a pipe's reader.
pub fn save(file: Setting, lines: [LogLine], follower: Follower, own_files: OwnFiles) {
  claim if succeeds { has_saved(file, lines) }

  // It writes once, to a path that it hasn't refused, and otherwise only looks.
  claim io.save.calls.size <= 1
  claim before io.save(path, _, _) { path == path_of(file) and refuse_if_unsafe(file) returned _ }
  claim never uses files except [files.read, io.save]

  refuse_if_unsafe(file, follower, own_files)
  io.save(path_of(file), text_of(lines))
}

// The last save succeeded, and gave the file just these lines.
pub spec fn has_saved(file: Setting, lines: [LogLine]) -> Bool {
  last io.save(path, contents, _) returned _
    and path == path_of(file)
    and contents == text_of(lines).bytes
}

fn path_of(file: Setting) -> Path { "{file}" }

fn text_of(lines: [LogLine]) -> Text { lines.map(line => "{line}\n").join("") }

// Fails if a report at this path would break a rule.
fn refuse_if_unsafe(file: Setting, follower: Follower, own_files: OwnFiles) {
  claim if succeeds {
    last follow_links(file) returned place and last is_in_tree(place) returned false
  }

  place = follow_links(file, follower)
  if is_in_tree(place, follower) { fail Refusal.in_tree }

  // A device, such as /dev/null or a terminal, keeps nothing that could be lost.
  if io.stat(path_of(file)) is some(existing) and existing.kind is not :char_device {
    if tree.id_of(existing) == own_files.stderr { fail Refusal.is_stderr }
    if tree.id_of(existing) == own_files.stdout { fail Refusal.is_stdout }
  }
}

// Returns where the path leads, whose last name needn't exist. It goes a name at a time, since even
// a look through a link in the tree would raise that link's access time. So would one at a path
// that leads nowhere, since Stet's runtime goes on past a missing name.
fn follow_links(path: Setting, follower: Follower) -> Setting {
  var so_far = start_of(path, "."), ahead = path.split_settings("/").reversed(), links = 0
  while ahead.pop() is some(name) {
    if name.path_text() is "" | "." { continue }

    // The way here has no link, so its last name can be dropped. A look at a path such as a/.. can
    // have the runtime follow all of the report's path.
    if name.path_text() == ".." {
      so_far = so_far.parent_folder()
      continue
    }

    next = so_far.join_path(name)
    kind = io.stat_no_follow("{next}")?.kind
    if kind is not some(:link) {
      if kind is not some(:folder) and not ahead.is_empty() {
        fail io.error("{path}", if kind is none { :missing } else { :not_folder })
      }

      so_far = next
      continue
    }

    if is_in_tree(so_far, follower) or is_shared_with_tree(next, follower) {
      fail Refusal.behind_link
    }

    // /dev/stdout and /dev/fd/3 lead here. A save would add to what the build has written there.
    if next.path_text().starts_with("/proc/") { fail Refusal.is_stream }
    if links == max_links { fail io.error("{path}", :invalid) }
    links += 1

    // The link's text only chooses where to look. The report is saved by the user's own path.
    target = system.any_setting(system.decode_file_name(file_details.link_target("{next}")))
    so_far = start_of(target, so_far)
    ahead.append(target.split_settings("/").reversed())
  }

  so_far
}

fn start_of(path: Setting, folder: Setting) -> Setting {
  if path.path_text().starts_with("/") { "/" } else { folder }
}

// `place` has no link on its path. The tree's own folder counts as in it.
fn is_in_tree(place: Setting, follower: Follower) -> Bool {
  is_below(place, follower.root.path)
    or is_shared_with_tree(place, follower)
    or is_shared_with_tree(place.parent_folder(), follower)
}

// A tree that can't be reached has nothing below it, and the report should say what went wrong.
fn is_below(place: Setting, top: Path) -> Bool {
  io.is_within("{place}", top) catch e {
    if e.reason is not (:not_folder | :invalid | :denied) { fail e }
    false
  }
}

// A mount or a hard link can give the tree's folders and links other paths. A regular file
// doesn't count, since a save replaces it under one name and leaves it as it was under the others.
fn is_shared_with_tree(place: Setting, follower: Follower) -> Bool {
  io.stat_no_follow("{place}") is some(found)
    and found.kind is not :file
    and follower.has_seen(tree.id_of(found))
}
