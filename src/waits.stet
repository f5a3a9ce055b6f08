// How long a file has been seen to be quiet. Only this module can make a Wait, so that no other
// code can backdate one or mark it closed.
import ./tree { Snapshot }

// What the last attempt found, if there has been one since the file changed.
pub type Writer = unchecked | open | closed | unknown

// A file that's settling. It already looked like `file` at the time `since`.
//
// A write through a memory map may leave no trace, and the watch may report its close late. So the
// quiet interval only counts from an attempt that found the file closed.
pub type Wait {
  pub readonly file: Snapshot,
  pub readonly since: MonotonicTime,
  pub readonly writer: Writer,
}

// No clamp can follow from this wait, whatever `now` is.
pub fn Wait.unchecked(file: Snapshot, now: MonotonicTime) -> Wait {
  claim result.writer is :unchecked

  Wait { file, since: now, writer: :unchecked }
}

// This is for `clamp.attempt` alone, as a claim in main.stet says.
pub fn Wait.checked(file: Snapshot, now: MonotonicTime, writer: Writer) -> Wait {
  Wait { file, since: now, writer }
}

// A check for writers takes a brief lease, which can get in the way of an open. So it isn't made
// right after a change, when the build is likeliest to open the file again.
const first_check_delay = 50ms

pub fn Wait.is_over(self, now: MonotonicTime, quiet: Duration) -> Bool {
  now - @since >= if @writer is :unchecked { first_check_delay } else { quiet }
}
