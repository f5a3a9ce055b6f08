// Decides whether a file from before the run still counts as unchanged, and so is left alone. It
// does for as long as both of these hold:
// - A look finds it under its first name, just as it was. It may be out of sight for a while, and
//   another file may have its name meanwhile.
// - The watch hasn't reported a change to it. That counts even if no look shows the change, as when
//   the first listing came too late to see the file as it was.
//
// A report only gives a name. So once the watch has lost a folder, a report from there only counts
// if it's of a write, and can't be about another file with that name.
import system
import unix { Change }
import ./tree { FileId, Snapshot }

// The keys are paths relative to the top of the tree.
pub type OldFiles {
  // The files that were there before the run.
  pub readonly at_start: ProofOnly<Map<Text, Snapshot>>,
  // Those of them that no report has counted against.
  pub readonly unreported: Map<Text, Snapshot>,
  // The folders that the watch has ever lost, which may include the top. When it finds one again,
  // it reports all of its files as written, though nobody need have touched them.
  lost_folders: Set<Text> = Set(),
  // The names there, or the top, that may have gone to another file since the watch was last
  // silent. A look at one may have been ahead of the changes that are still to be read.
  names_in_doubt: Set<Text> = Set(),
}
  claim every name, file in @unreported { @at_start.get(name) == file }
  claim every method { identical(@at_start, old @at_start) }
  claim every method except [note_reports] { identical(@unreported, old @unreported) }

// The summary will change `summary_file` after the last look at it, so that always counts as new.
pub fn OldFiles.new(files: Map<Text, Snapshot>, summary_file: FileId?) -> OldFiles {
  var unreported = copy files
  unreported.retain((_, file) => file.id != summary_file)
  OldFiles { at_start: proof_only(files), unreported }
}

// Whether `file`, which a look has just found at `name`, is an old one that counts as unchanged.
pub fn OldFiles.is_unchanged(self, name: Str, file: Snapshot) -> Bool {
  @unreported.get(name) is some(first) and file.is_unchanged_since(first)
}

// Rules out each file that the changes count against. `is_in_place` says whether the last look at a
// name found the old file there.
pub fn OldFiles.note_reports(edit self, changes: [Change], is_in_place: fn(Str) -> Bool) {
  // These come first, since a swap reports the files of the new folder before the old one's move.
  for change in changes {
    if change.is_folder and change.kind is :moved_away | :unreadable {
      @lost_folders.add(system.decode_file_name(change.name))
    }
  }

  for change in changes {
    if change.kind is :events_lost { @note_missed_changes() }
    name = system.decode_file_name(change.name)
    if change.is_folder or not @unreported.has(name) { continue }
    if not is_under(@lost_folders, name) {
      _ = @unreported.swap_remove(name)
    } else if change.kind is :created | :moved_here {
      @names_in_doubt.add(name)
    } else if change.kind is :written | :closed_after_write
        and is_in_place(name)
        and not is_under(@names_in_doubt, name) {
      _ = @unreported.swap_remove(name)
    }
  }
}

// Any folder may have been replaced unseen, so the whole tree counts as lost.
pub fn OldFiles.note_missed_changes(edit self) {
  @lost_folders.add(tree.top_name)
  @names_in_doubt.add(tree.top_name)
}

// The watch has had nothing to report for a while. So no look is ahead of it, and its next report
// of a name is about the file that was last seen there.
pub fn OldFiles.note_silence(edit self) { @names_in_doubt.clear() }

// Whether `paths` has the name, or a folder above it.
fn is_under(paths: Set<Text>, name: Str) -> Bool {
  var path = name
  while not paths.has(path) {
    (parent, some(_)) = path.cut_last('/') else return paths.has(tree.top_name)
    path = parent
  }

  true
}
