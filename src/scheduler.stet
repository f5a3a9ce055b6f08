// Tries the files whose waits are over, a batch at a time.
import io
import ./clamp
import ./ledger { Ledger }
import ./waits { Wait }

// The most files to try at once, so that changes and signals are noticed meanwhile.
pub const batch_size = 1000

pub type Scheduler {
  // The files that were found to be due, and haven't been tried yet.
  pub readonly due: List<Text> = [],
}

pub fn Scheduler.new() -> Scheduler { Scheduler {} }

pub fn Scheduler.has_next_batch(self) -> Bool { not @due.is_empty() }

// Records the outcome of each attempt in `files`, and returns whether there was any.
pub fn Scheduler.try_batch(edit self, top: io.Folder, edit files: Ledger) -> Bool {
  claim before clamp.attempt(_, name, wait, _, _) {
    is_new(name, wait) or (old files).waiting.get(name) == wait
  }

  claim every name, wait in files.waiting {
    is_new(name, wait) or (old files).waiting.get(name) == wait
  }

  claim result or (identical(files, old files) and clamp.attempt never called)
  claim files.has_same_start(old files)

  if @due.is_empty() { @due = files.due(Clock.monotonic()) }
  var has_tried = false
  for name in @due.split_off(max(@due.size - batch_size, 0)) {
    invariant every other, its_wait in files.waiting {
      is_new(other, its_wait) or (old files).waiting.get(other) == its_wait
    }

    wait = files.waiting.get(name) else continue  // It has been removed since it fell due.
    files.record(name, clamp.attempt(top, name, wait, files.rules, files.own_files))
    has_tried = true
  }

  has_tried
}

// The wait allows no clamp, or else an attempt during this call has returned it.
pub spec fn is_new(name: Str, wait: Wait) -> Bool {
  wait.is_unchecked() or any clamp.attempt(_, tried, _, _, _) returned :waiting(next) {
    tried == name and next == wait
  }
}
