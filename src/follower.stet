// Follows the output tree, and clamps its files as they settle.
//
// The watch only makes the clamps prompt. It misses reads, writes through a memory map and writes
// by another hard link, so a run ends with a `sweep`, which looks at every file.
import file_watch { TreeWatch }
import io
import system
import tasks
import unix { Change }
import ./clamp { Rules }
import ./ledger { Ledger }
import ./tree

// How often the waiting files are checked for one that's due.
const tick = 50ms

// The most files to try between two waits, so that changes and signals are noticed meanwhile.
const batch_size = 1000

pub type Follower {
  path: Path,
  watch: TreeWatch,
  pub readonly files: Ledger,
  // What the last sweep couldn't look at.
  pub readonly unreadable: List<io.Error> = [],
  // The files that were found to be due, and haven't been tried yet.
  due: List<Text> = [],
}

pub fn Follower.start(path: Path, rules: Rules) -> Follower {
  // The watch begins before the listing, so that no file can change unseen between the two.
  watch = file_watch.watch_tree(path, [])
  existing = tree.list(io.Folder.open_to_edit(path))
  Follower { path, watch, files: Ledger.new(rules, existing.files) }
}

// Waits briefly for changes, which the caller has to pass to `advance`. A cancel loses none.
pub fn Follower.wait(edit self) -> List<Change> {
  tasks.limit_waits(if @due.is_empty() { tick } else { 1ms }, () => @watch.next() else []) catch _ {
    _ = tasks.sleep(tick)
    [Change { id: -1, kind: :events_lost }]
  }
}

// Takes note of the changes, and clamps some of the files that are due.
pub fn Follower.advance(edit self, changes: [Change]) {
  top = io.Folder.open_to_edit(@path)
  @note(top, changes)
  if changes.any(change => change.kind is :events_lost) { @sweep() }
  @clamp_due(top)
}

// Looks at every file in the tree.
pub fn Follower.sweep(edit self) {
  listing = tree.list(io.Folder.open_to_edit(@path))
  @files.observe_all(listing.files, Clock.monotonic())
  @unreadable = listing.unreadable
}

fn Follower.note(edit self, top: io.Folder, changes: [Change]) {
  for name, was_written in changed_files(changes) {
    // A file that can't be looked at is forgotten, and the next sweep finds it or reports it.
    match tree.look(top, name) catch _ { none } {
      none => @files.record(name, :gone)
      some(file) if was_written => @files.restart(name, file, Clock.monotonic())
      some(file) => @files.observe(name, file, Clock.monotonic())
    }
  }
}

// The files that the changes name, and whether each was written. Any other change has to show in
// the file's metadata, because this tool's own clamps are reported too.
fn changed_files(changes: [Change]) -> Map<Text, Bool> {
  var names = Map<Text, Bool>()
  for change in changes {
    if change.is_folder or change.name.is_empty() { continue }
    edit was_written = names.get_or_insert(system.decode_file_name(change.name), false)
    if change.kind is :written | :closed_after_write { was_written = true }
  }

  names
}

fn Follower.clamp_due(edit self, top: io.Folder) {
  if @due.is_empty() { @due = @files.due(Clock.monotonic()) }
  for name in @due.split_off(max(@due.size - batch_size, 0)) {
    wait = @files.waiting.get(name) else continue  // It has been removed since it fell due.
    @files.record(name, clamp.attempt(top, name, wait, @files.rules))
  }
}
