// Turns the changes that the watch reports into entries in the ledger. A report only says where to
// look, and whether there was a write.
import io
import system
import unix { Change }
import ./ledger { Ledger }
import ./tree { FileId }
import ./waits { Wait }

// Looks at each name that has changed. Returns whether it takes a new listing to account for the
// whole tree again.
pub fn apply(edit files: Ledger, top: io.Folder, changes: [Change]) -> Bool {
  claim every name, wait in files.waiting {
    wait.is_unchecked() or outlasts(old files, changes, name, wait)
  }

  claim result or files.keeps_track_of(old files)
  claim files.has_same_start(old files)

  files.note_reports(changes)
  with_folders = files.rules.is_release
  written = changed_files(changes, with_folders)
  var written_ids = Set<FileId>(), needs_listing = false
  for name, was_written in written {
    invariant every other, wait in files.waiting {
      wait.is_unchecked()
        or ((old files).waiting.get(other) == wait
          and (_rest.has(other) or written.get(other) != true))
    }

    invariant needs_listing or files.keeps_track_of(old files)

    found = tree.look(top, name, with_folders) catch _ {
      files.record(name, :gone)
      needs_listing = true  // That finds it or reports it.
      continue
    }

    if found is some(file) and not file.is_special() {
      is_old = files.old_files.is_unchanged(name, file)

      // The last listing may have found another file in its place.
      if is_old and not files.is_skipped_as_unchanged(name) { needs_listing = true }
      if was_written and not is_old {
        files.restart(name, file, Clock.monotonic())
        written_ids.add(file.id)
      } else {
        files.observe(name, file, Clock.monotonic())
      }
    } else if files.has_file(name) or (found is some(pipe) and files.has_turned_late(name, pipe)) {
      // Any other pipe, or a file that came and went unseen, calls for no listing. Otherwise a
      // daemon's could prolong the run.
      files.record(name, :gone)
      needs_listing = true
    }
  }

  // The watch only reports the name that the writer used.
  files.restart_links(written_ids, Clock.monotonic())
  needs_listing
}

// The files that the changes name, and whether each was written. Any other change has to show in
// the file's metadata, because this tool's own clamps are reported too. A folder is written when an
// entry is added, removed or renamed.
fn changed_files(changes: [Change], with_folders: Bool) -> Map<Text, Bool> {
  claim every name: Text {
    if reports_write(changes, name) { result.get(name) == true }
  }

  claim every name: Text {
    if with_folders and reports_entry_change(changes, name) { result.get(name) == true }
  }

  var names = Map<Text, Bool>()
  for change in changes {
    if (change.is_folder or change.name.is_empty()) and not with_folders { continue }
    name = system.decode_file_name(change.name)
    if with_folders and change.kind is :created | :removed | :moved_away | :moved_here {
      names[tree.parent(name)] = true
    }

    edit was_written = names.get_or_insert(name, false)
    if change.kind is :written | :closed_after_write { was_written = true }
  }

  names
}

// The file had this wait in `earlier`, and none of the changes is a write to it.
pub spec fn outlasts(earlier: Ledger, changes: [Change], name: Str, wait: Wait) -> Bool {
  earlier.waiting.get(name) == wait
    and not reports_write(changes, name)
    and not (earlier.rules.is_release and reports_entry_change(changes, name))
}

spec fn reports_entry_change(changes: [Change], folder: Str) -> Bool {
  any change in changes {
    change.kind is :created | :removed | :moved_away | :moved_here
      and tree.parent(system.decode_file_name(change.name)) == folder
  }
}

spec fn reports_write(changes: [Change], name: Str) -> Bool {
  any change in changes {
    change.kind is :written | :closed_after_write
      and not change.is_folder
      and not change.name.is_empty()
      and system.decode_file_name(change.name) == name
  }
}
