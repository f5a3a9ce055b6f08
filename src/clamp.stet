// Clamps one file or folder, if it has settled. Apart from the report, this is the only change that
// the tool makes to the disk.
import file_details
import io
import system { FsError }
import ./descriptors { OwnFiles }
import ./times { Epoch }
import ./tree { Snapshot }
import ./waits { Wait, Writer }

// What the user asked for.
pub data Rules {
  epoch: Epoch,
  quiet: Duration,
  // The whole tree is to be clamped, folders included, and only once the build has succeeded.
  is_release: Bool = false,
}

// Why a settled file that needs a clamp didn't get one.
pub type Problem = writers_unknown | own_file | late_special | not_kept | refused(FsError)

pub type Verdict =
  | clamped
  | already_early
  | unchanged  // It was there before the run, and nothing has changed it.
  | special    // It's a pipe, a socket or a device.
  | failed(Problem)

pub type Outcome = gone | waiting(Wait) | settled(Snapshot, Verdict)

// An attempt never skips a file as unchanged, and only as special if it may. Nor does it give one a
// wait that's for the other mode.
pub spec fn Outcome.is_justified(self, rules: Rules) -> Bool {
  match self {
    :settled(file, verdict) =>
      verdict is not :unchanged and (verdict is not :special or rules.may_skip_as_special(file))
    :waiting(wait) => wait.suits(rules.is_release)
    :gone => true
  }
}

pub spec fn Rules.may_skip_as_special(self, file: Snapshot) -> Bool {
  file.kind is not (:file | :link | :folder) and (not @is_release or file.is_early(@epoch))
}

// A pipe, a socket or a device is never touched, so it spoils a release if it's late, or if the
// summary is going to make it late.
pub fn Rules.judge_special(self, file: Snapshot, own_files: OwnFiles) -> Verdict {
  if not @is_release { return :special }
  if file.is_late(@epoch) { return :failed(:late_special) }
  if file.id == own_files.stderr { :failed(:own_file) } else { :special }
}

// Clamps the file at the relative path `name` if it may, and says what became of it.
pub fn attempt(
  top: io.Folder,
  name: Str,
  wait: Wait,
  rules: Rules,
  own_files: OwnFiles,
) -> Outcome {
  proved require wait.suits(rules.is_release)

  claim result.is_justified(rules)

  // It only gets to a file from `top`, by a call that follows no link.
  claim never uses files except [
    io.Folder.with_parent,
    file_details.metadata_in,
    io.Folder.is_open_for_writing,
    file_details.set_metadata,
  ]
  claim before io.Folder.with_parent(start, path, _) { identical(start, top) and path == name }

  // The tree's own folder has no parent in the tree, so it's clamped by its own handle.
  claim name == tree.top_name or io.Folder.with_parent called
  claim before attempt_in(folder, base, _, _, _) {
    name != tree.top_name or (identical(folder, top) and base == name)
  }

  // The rest is passed on as it came, and a new wait comes back as it was made.
  claim before attempt_in(_, _, its_wait, its_rules, its_own_files) {
    its_wait == wait and its_rules == rules and its_own_files == own_files
  }

  claim if result is :waiting(_) { last attempt_in returned outcome and outcome == result }

  {
    if name == tree.top_name { return attempt_in(top, name, wait, rules, own_files) }

    // One handle on the parent serves every step, so all of them are about the same folder.
    top.with_parent(name, (folder, base) => attempt_in(folder, base, wait, rules, own_files))
  } catch e {
    if tree.is_gone(e) { :gone } else { :settled(wait.file, :failed(:refused(e.reason))) }
  }
}

fn attempt_in(
  folder: io.Folder,
  name: Str,
  wait: Wait,
  rules: Rules,
  own_files: OwnFiles,
) -> Outcome {
  proved require wait.suits(rules.is_release)

  // The looks, the check for writers and the clamp are all of one name in one folder.
  claim before tree.look(parent, target, _) { identical(parent, folder) and target == name }
  claim before io.Folder.is_open_for_writing(parent, target) {
    identical(parent, folder) and target == name
  }

  claim before file_details.set_metadata<io.Folder>(parent, target, _, _, _, _, _) {
    identical(parent, folder) and target == name
  }

  // Each time is lowered to the epoch or kept, and a file that's early isn't touched.
  claim before file_details.set_metadata(_, target, _, modified, accessed, _, _) {
    target == name
      and last tree.look(_, name) returned some(file)
      and not file.is_early(rules.epoch)
      and modified is some(new_modified)
      and accessed is some(new_accessed)
      and times.is_clamp_of(new_modified, file.times.modified, rules.epoch)
      and times.is_clamp_of(new_accessed, file.times.accessed, rules.epoch)
  }

  // Only a release touches a folder, and nothing touches a pipe, a socket or a device.
  claim before file_details.set_metadata(_, _, _, _, _, _, _) {
    last tree.look(_, name) returned some(file)
      and (file.kind is :file | :link or (file.kind is :folder and rules.is_release))
  }

  // Nothing but the times is ever set.
  claim never uses files except [files.read, file_details.set_metadata]
  claim before file_details.set_metadata(_, _, mode, _, _, user, group) {
    mode is none and user is none and group is none
  }

  // The system has just said that the file has no writer. A link or a folder can't have one.
  claim before file_details.set_metadata(_, _, _, _, _, _, _) {
    (last io.Folder.is_open_for_writing(_, name) returned some(false))
      or (last tree.look(_, name) returned some(file) and file.kind is :link | :folder)
  }

  // The whole quiet interval has passed since it was found closed, and it's still the same file,
  // with the same ctime.
  claim before file_details.set_metadata(_, _, _, _, _, _, _) {
    wait.stage is :checked(:closed)
      and (last Clock.monotonic returned now and now - wait.since >= rules.quiet)
      and (last tree.look(_, name) returned some(file)
        and file.id == wait.file.id
        and file.changed == wait.file.changed)
  }

  // The check for writers can fail a build's open, so it too waits for the whole quiet interval.
  // A release, whose build is over, makes one check sooner.
  claim before io.Folder.is_open_for_writing(_, _) {
    (rules.is_release and wait.stage is :left_by_build)
      or ((last Clock.monotonic returned now and now - wait.since >= rules.quiet)
        and (last tree.look(_, name) returned some(file)
          and file.id == wait.file.id
          and file.changed == wait.file.changed))
  }

  // The clock is read first, then comes the look, and the check for writers is last.
  claim before file_details.set_metadata(_, _, _, _, _, _, _) {
    (after Clock.monotonic returned _ { tree.look called })
      and (after tree.look(_, _, _) returned some(file) {
        file.kind is :link | :folder or io.Folder.is_open_for_writing called
      })
  }

  // A file is only found closed on the system's word. Its new wait has what the look saw, and a
  // time from after both.
  claim if succeeds
      and result is :waiting(next)
      and next != wait
      and next.stage is :checked(:closed) {
    (next.file.kind is :link | :folder
        or last io.Folder.is_open_for_writing(_, name) returned some(false))
      and (last tree.look(_, name) returned some(file) and file == next.file)
      and (last Clock.monotonic returned now and now == next.since)
      and (after tree.look returned _ { Clock.monotonic called })
      and (after io.Folder.is_open_for_writing returned _ { Clock.monotonic called })
  }

  // A file only counts as done if the last look at it found early times.
  claim if succeeds and result is :settled(file, :clamped | :already_early) {
    file.is_early(rules.epoch) and last tree.look(_, name) returned some(file)
  }

  claim if succeeds { result.is_justified(rules) }

  // The clock is read before the look, so that the two looks span the whole interval.
  if not wait.is_over(Clock.monotonic(), rules.quiet) { return :waiting(wait) }
  file = tree.look(folder, name, with_folders: rules.is_release) else return :gone
  if not file.is_unchanged_since(wait.file) { return start_over(file) }
  if file.is_special() { return :settled(file, rules.judge_special(file, own_files)) }
  if own_files.writable.has(file.id) { return :settled(file, :failed(:own_file)) }

  writer = if file.kind is :link | :folder { Writer.closed } else { find_writer(folder, name) }
  if not waits.has_settled(wait.stage, writer) {
    return :waiting(Wait.checked(file, Clock.monotonic(), writer))
  }

  if not file.is_late(rules.epoch) { return :settled(file, :already_early) }
  if writer is :unknown { return :settled(file, :failed(:writers_unknown)) }

  lowered = file.times.clamped(rules.epoch)
  file_details.set_metadata(folder, name, modified: lowered.modified, accessed: lowered.accessed)

  clamped = tree.look(folder, name, with_folders: rules.is_release) else return :gone
  if not clamped.is_late(rules.epoch) { return :settled(clamped, :clamped) }

  // A disk that can't store the epoch, such as FAT before 1980, reports no error. If the times did
  // move, another program may have got in after the clamp. A folder's access time tells nothing,
  // since the next listing raises it again.
  if clamped.times.modified == file.times.modified
      and (file.kind is :folder or clamped.times.accessed == file.times.accessed) {
    :settled(clamped, :failed(:not_kept))
  } else {
    start_over(clamped)
  }
}

fn find_writer(folder: io.Folder, name: Str) -> Writer {
  is_open = folder.is_open_for_writing(name) else return :unknown
  if is_open { :open } else { :closed }
}

fn start_over(file: Snapshot) -> Outcome { :waiting(Wait.changed(file, Clock.monotonic())) }
