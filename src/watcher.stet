// Keeps a watch on the tree alive, and reads the changes that it reports. If the tree can't be
// watched, this says when to poll it instead.
import file_watch { TreeWatch }
import io
import system { Stat }
import tasks
import unix { Change }
import ./tree

// How long to pause between polls, if the tree can't be watched.
const polling_gap = 1s

// A read takes all the changes that are queued, or at least 240 of them. So this many get past any
// that were there before the first, even if Linux queues 200 times its usual 16,384. Without a
// limit, a daemon that never pauses would keep the tool reading.
const max_backlog_reads = 16_384

// A read that's busy runs for a millisecond at each turn, and needs about ten for a full queue.
const turns_for_a_read = 200

// What a failure of the watch counts as.
const watch_ended = Change { id: -1, kind: :watch_ended }

// How changes are noticed.
type Source =
  | detached  // The folder is missing, or its watch has ended.
  | watching(TreeWatch, folder: Stat)
  | polling(next_poll: MonotonicTime)

pub type Watcher { source: Source }

// It reports nothing, until `mend` is given a folder.
pub fn Watcher.detached() -> Watcher { Watcher { source: :detached } }

// `top` is the folder that was just found at `path`.
pub fn Watcher.start(path: Path, top: io.Folder) -> Watcher {
  Watcher { source: attach(path, top) }
}

fn attach(path: Path, top: io.Folder) -> Source {
  {
    folder = top.stat() else return :detached
    :watching(file_watch.watch_tree(path, []), folder)
  } catch e {
    if tree.is_gone(e) { return :detached }
    Log.line("timeclamp: can't watch {e}, so it will be scanned instead")
    :polling(Clock.monotonic() + polling_gap)
  }
}

pub fn Watcher.is_watching(self) -> Bool { @source is :watching(_, _) }

// Waits up to `time` for changes. Returns none only if there's a watch, and it had nothing to
// report in all that time. A cancel loses no change.
pub fn Watcher.wait(edit self, time: Duration) -> List<Change>? {
  :watching(watch, _) = edit @source else {
    _ = tasks.sleep(time)
    return []
  }

  batch = tasks.limit_waits(time, () => watch.next()) catch _ { return [watch_ended] }
  if batch is none and tasks.is_canceled() { return [] }
  batch
}

// Reads until the watch has to wait. A time limit couldn't tell that from a busy machine, or from a
// long run of changes that the watch leaves out, as it does those in a folder that has moved away.
pub fn Watcher.read_backlog(edit self) -> List<Change> {
  claim every TreeWatch.next(_) returned read {
    if read is some(batch) {
      every change in batch { result.has(change) }
    }
  }

  :watching(watch, _) = edit @source else return []
  var changes = List<Change>()
  for _ in 0..max_backlog_reads {
    batch = tasks.cancel_when(
      () => watch.next(),
      () => {
        for _ in 0..turns_for_a_read { _ = tasks.sleep(0s) }
      },
    ) catch _ {
      return changes + [watch_ended]
    }

    changes.append(batch else break)
  }

  changes
}

// Starts a new watch if one is needed, given the latest changes and the folder that's now at
// `path`. Returns whether any changes may have been missed.
pub fn Watcher.mend(edit self, path: Path, top: io.Folder, changes: [Change]) -> Bool {
  if changes.any(change => change.kind is :watch_ended) or @needs_new_watch(top) {
    @source = attach(path, top)
    return true
  }

  changes.any(change => change.kind is :events_lost)
}

fn Watcher.needs_new_watch(self, top: io.Folder) -> Bool {
  match @source {
    :detached => true
    // A watch isn't told when a folder above the tree is moved, and another takes its place.
    :watching(_, watched) =>
      (top.stat() catch _ { none }) is some(now) and not now.is_same_file(watched)
    :polling(_) => false
  }
}

pub fn Watcher.is_poll_due(self) -> Bool {
  @source is :polling(next_poll) and Clock.monotonic() >= next_poll
}

// This comes after a poll, so that a slow one is still followed by a pause.
pub fn Watcher.schedule_poll(edit self) { @source = :polling(Clock.monotonic() + polling_gap) }
