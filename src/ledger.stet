// Keeps track of which files are waiting to settle, and what became of the others. It uses no
// ports. In a release, a folder is kept as a file is.
import system { FileTime }
import unix { Change }
import ./clamp { Outcome, Rules, Verdict }
import ./descriptors { OwnFiles }
import ./old_files { OldFiles }
import ./times { Epoch }
import ./tree { FileId, Snapshot }
import ./waits { Wait }

// A file that needs nothing more for as long as it looks like `file`.
pub data Done { file: Snapshot, verdict: Verdict }

// Whether the verdict is still true of a file that now looks like `current`. It isn't if a read has
// raised the access time of a file that was early. Only `OldFiles` can vouch for an old file.
fn Done.covers(self, current: Snapshot, epoch: Epoch) -> Bool {
  claim if result { current.id == @file.id and current.changed == @file.changed }
  claim if result and @verdict is :clamped | :already_early { current.is_early(epoch) }

  if @verdict is :unchanged { return false }
  has_to_be_early = @verdict is :clamped | :already_early
  current.is_unchanged_since(@file) and not (has_to_be_early and current.is_late(epoch))
}

// The keys are paths relative to the top of the tree.
pub type Ledger {
  pub readonly rules: Rules,
  pub readonly own_files: OwnFiles,
  pub readonly waiting: Map<Text, Wait> = Map(),
  pub readonly done: Map<Text, Done> = Map(),
  // The modification time that each clamp left. With it, a clamped file still counts as clamped
  // after a rename, or under a second name.
  clamps: Map<FileId, FileTime> = Map(),
  pub readonly old_files: OldFiles,
}
  // An old file that counts as unchanged never waits for a clamp.
  claim every name, file in @old_files.unreported {
    not (@waiting.get(name) is some(wait) and wait.file.is_unchanged_since(file))
      and (@done.get(name) is not some(done)
        or not done.file.is_unchanged_since(file)
        or done == Done { file, verdict: :unchanged })
  }
  // Only a report counts against it, whatever else is seen under its name.
  claim every method except [note_reports] {
    identical(@old_files.unreported, old @old_files.unreported)
  }
  // Nothing counts as old in a release.
  claim not @rules.is_release or @old_files.at_start.is_empty()
  // A file is only skipped as unchanged, or as special, if it is. In a release, a special one is
  // early.
  claim every name, done in @done {
    (done.verdict is not :unchanged or @old_files.at_start.get(name) == done.file)
      and (done.verdict is not :special or @rules.may_skip_as_special(done.file))
  }
  claim every method { @has_same_start(old self) }
  // The run never waits for a pipe, a socket or a device.
  claim every _, wait in @waiting { wait.file.kind is :file | :link | :folder }
  // Only a release has a file that's due for an early check for writers.
  claim every _, wait in @waiting { wait.suits(@rules.is_release) }
  // No file is counted twice.
  claim every name, _ in @waiting { not @done.has(name) }
  // Only the outcome of an attempt can give a file a wait that allows a clamp.
  claim every method except [record] {
    every name, wait in @waiting { wait.is_unchecked() or (old @waiting).get(name) == wait }
  }

// `existing` has the files that were there before the run.
pub fn Ledger.new(rules: Rules, own_files: OwnFiles, existing: Map<Text, Snapshot>) -> Ledger {
  proved require not rules.is_release or existing.is_empty()

  old_files = OldFiles.new(existing, summary_file: own_files.stderr)
  var done = Map<Text, Done>()
  for name, file in old_files.unreported { done[name] = Done { file, verdict: :unchanged } }

  Ledger { rules, own_files, done, old_files }
}

pub fn Ledger.is_settled(self) -> Bool { @waiting.is_empty() }

// Whether the name was last seen as a file, a link or a folder.
pub fn Ledger.has_file(self, name: Str) -> Bool {
  @waiting.has(name) or (@done.get(name) is some(done) and not done.file.is_special())
}

// Whether the last look at the name found an old file that counted as unchanged.
pub fn Ledger.is_skipped_as_unchanged(self, name: Str) -> Bool { is_unchanged_in(@done, name) }

fn is_unchanged_in(done: Map<Text, Done>, name: Str) -> Bool {
  done.get(name)?.verdict == :unchanged
}

// Whether the file was last seen in the tree, under any name.
pub fn Ledger.has_id(self, id: FileId) -> Bool {
  @waiting.any((_, wait) => wait.file.id == id) or @done.any((_, done) => done.file.id == id)
}

// Whether the name was skipped as special, but would fail now that it looks like `file`.
pub fn Ledger.has_turned_late(self, name: Str, file: Snapshot) -> Bool {
  @done.get(name)?.verdict == :special and @rules.judge_special(file, @own_files) is :failed(_)
}

// The files that are ready for an attempt.
pub fn Ledger.due(self, now: MonotonicTime) -> List<Text> {
  @waiting.filter_map((name, wait) => if wait.is_over(now, @rules.quiet) { name } else { none })
}

// These three pass the watch's news on to `old_files`, which explains them.
pub fn Ledger.note_reports(edit self, changes: [Change]) {
  @old_files.note_reports(changes, name => is_unchanged_in(@done, name))
}

pub fn Ledger.note_missed_changes(edit self) { @old_files.note_missed_changes() }
pub fn Ledger.note_silence(edit self) { @old_files.note_silence() }

// Starts a file's wait, whatever was known of it, unless it's old and unchanged. `now` has to be
// read after the look.
pub fn Ledger.restart(edit self, name: Str, file: Snapshot, now: MonotonicTime) {
  claim file.is_special()
    or @old_files.is_unchanged(name, file)
    or @waiting.get(name) == Wait.changed(file, now)

  @record(name, :waiting(Wait.changed(file, now)))
}

// Starts the waits of these files again, under all of their names.
pub fn Ledger.restart_links(edit self, ids: Set<FileId>, now: MonotonicTime) {
  if ids.is_empty() { return }
  for _, edit wait in @waiting {
    if ids.has(wait.file.id) { wait = Wait.changed(wait.file, now) }
  }
}

// Starts a file's wait if this look shows anything new.
pub fn Ledger.observe(edit self, name: Str, file: Snapshot, now: MonotonicTime) {
  claim @accounts_for(name, file)

  if @compare(name, file) is not :same { @restart(name, file, now) }
}

// How a look compares with what the ledger has for its name.
type Sighting = first | same | different

fn Ledger.compare(self, name: Str, file: Snapshot) -> Sighting {
  is_same = if @waiting.get(name) is some(wait) {
    file.is_unchanged_since(wait.file)
  } else {
    done = @done.get(name) else return :first
    if done.verdict is :unchanged {
      @old_files.is_unchanged(name, file)
    } else {
      done.covers(file, @rules.epoch)
    }
  }

  if is_same { :same } else { :different }
}

// Observes a listing of the whole tree, and forgets the files that aren't in it.
pub fn Ledger.observe_all(edit self, files: Map<Text, Snapshot>, now: MonotonicTime) {
  claim every name, file in files { @accounts_for(name, file) }
  claim every name, _ in @waiting { files.has(name) }

  @waiting.retain((name, _) => files.has(name))
  @done.retain((name, _) => files.has(name))
  for name, file in files {
    invariant every other, its_file in files { _rest.has(other) or @accounts_for(other, its_file) }

    match @compare(name, file) {
      :first => @record(name, :waiting(Wait.newly_listed(file, now, @rules.is_release)))
      :different => @restart(name, file, now)
      :same => {}
    }
  }
}

pub fn Ledger.forget_failures(edit self) {
  @done.retain((_, done) => done.verdict is not :failed(_))
}

pub fn Ledger.record(edit self, name: Str, outcome: Outcome) {
  proved require outcome.is_justified(@rules)

  _ = @waiting.swap_remove(name)
  _ = @done.swap_remove(name)
  match outcome {
    :gone => {}
    // An old file is back, after it was out of sight or another had its name.
    :waiting(Wait { file, .. }) | :settled(file, _) if @old_files.is_unchanged(name, file) => {
      @done[name] = Done { file: @old_files.unreported[name], verdict: :unchanged }
    }
    :waiting(wait) if wait.file.is_special() => @done[name] = Done {
      file: wait.file,
      verdict: @rules.judge_special(wait.file, @own_files),
    }
    :waiting(wait) => @waiting[name] = wait
    :settled(file, verdict) => {
      if verdict is :clamped { @clamps[file.id] = file.times.modified }
      was_clamped = verdict is :already_early and @clamps.get(file.id) == file.times.modified
      @done[name] = Done { file, verdict: if was_clamped { :clamped } else { verdict } }
    }
  }
}

// The file is waiting, or else it hasn't changed since its verdict, and is early if that says so.
pub spec fn Ledger.accounts_for(self, name: Str, file: Snapshot) -> Bool {
  if @done.get(name) is some(done) {
    file.id == done.file.id
      and file.kind == done.file.kind
      and file.changed == done.file.changed
      and file.times.modified == done.file.times.modified
      and (done.verdict is not (:clamped | :already_early) or file.is_early(@rules.epoch))
  } else {
    @waiting.has(name)
  }
}

// The file was there before the run, with the same inode and ctime.
pub spec fn Ledger.had(self, name: Str, file: Snapshot) -> Bool {
  @old_files.at_start.get(name) is some(first)
    and first.id == file.id
    and first.changed == file.changed
}

pub spec fn Ledger.has_same_start(self, earlier: Ledger) -> Bool {
  @rules == earlier.rules
    and @own_files == earlier.own_files
    and identical(@old_files.at_start, earlier.old_files.at_start)
}

// It accounts for every file that `earlier` did.
pub spec fn Ledger.keeps_track_of(self, earlier: Ledger) -> Bool {
  every name: Text {
    every file: Snapshot {
      if earlier.accounts_for(name, file) { @accounts_for(name, file) }
    }
  }
}
