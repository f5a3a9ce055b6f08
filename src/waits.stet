// How long a file has been seen to be quiet. Only this module can make a Wait, so that no other
// code can backdate one or mark it closed.
import ./tree { Snapshot }

// What the last attempt found, if there has been one since the file changed.
pub type Writer = unchecked | open | closed | unknown

// A file that's settling. It already looked like `file` at the time `since`.
//
// A write through a memory map may leave no trace, and the watch may report its close late. So the
// quiet interval only counts from an attempt that found the file closed.
pub type Wait {
  pub readonly file: Snapshot,
  pub readonly since: MonotonicTime,
  pub readonly writer: Writer,
  // A listing has just found the file, and it hasn't been seen to change.
  pub readonly is_first_sight: Bool = false,
}

// No clamp can follow from this wait, whatever `now` is.
pub fn Wait.unchecked(file: Snapshot, now: MonotonicTime, is_first_sight: Bool = false) -> Wait {
  claim result.writer is :unchecked

  Wait { file, since: now, writer: :unchecked, is_first_sight }
}

// This is for `clamp.attempt` alone, as a claim in main.stet says.
pub fn Wait.checked(file: Snapshot, now: MonotonicTime, writer: Writer) -> Wait {
  Wait { file, since: now, writer }
}

// No attempt comes right after a change, when the build is likeliest to open the file again.
const first_attempt_delay = 50ms

// A check for writers takes a brief lease, under which an open that won't wait fails. So even the
// first check waits for the file to be quiet, except for one that a release's build has left.
pub fn Wait.is_over(self, now: MonotonicTime, quiet: Duration, is_release: Bool) -> Bool {
  waited = now - @since
  if @writer is not :unchecked { return waited >= quiet }
  is_harmless = @file.kind is not :file or (is_release and @is_first_sight)
  waited >= first_attempt_delay and (is_harmless or waited >= quiet)
}
