// The stages that a file waits through on its way to a clamp. Only this module can make a Wait, so
// that no other code can backdate one or mark it closed.
//
// A file that has changed is left alone for one quiet interval, and is then checked for writers.
// Once that finds it closed, it waits another, and is checked again and clamped. Any change on the
// way sends it back to the start.
import ./tree { Snapshot }

// What a check for writers found. A link or a folder can't have a writer, and so counts as closed.
pub type Writer = open | closed | unknown

pub type Stage =
  | changed        // It hasn't been checked for writers since its last change.
  | left_by_build  // A release has just found it, and has neither checked it nor seen it change.
  | checked(Writer)

// A file that's settling. It already looked like `file` at the time `since`.
pub type Wait {
  pub readonly file: Snapshot,
  pub readonly since: MonotonicTime,
  pub readonly stage: Stage,
}

// No clamp can follow from this wait, whatever `now` is.
pub fn Wait.changed(file: Snapshot, now: MonotonicTime) -> Wait {
  claim result.is_unchecked()

  Wait { file, since: now, stage: :changed }
}

// For a name that a listing is the first to find. A release's build is over by then, so the file
// needn't sit out an interval before its first check. That's why a release takes one and not two.
pub fn Wait.newly_listed(file: Snapshot, now: MonotonicTime, is_release: Bool) -> Wait {
  claim result.is_unchecked()

  Wait { file, since: now, stage: if is_release { :left_by_build } else { :changed } }
}

// This is for `clamp.attempt` alone, as a claim in main.stet says.
pub fn Wait.checked(file: Snapshot, now: MonotonicTime, writer: Writer) -> Wait {
  Wait { file, since: now, stage: :checked(writer) }
}

// No attempt comes right after a change, when the build is likeliest to open the file again.
const first_attempt_delay = 50ms

pub fn Wait.is_over(self, now: MonotonicTime, quiet: Duration) -> Bool {
  length = match @stage {
    // A check for writers takes a brief lease on a file, under which an open that won't wait fails.
    :changed if @file.kind is :file => max(quiet, first_attempt_delay)
    :changed | :left_by_build => first_attempt_delay
    :checked(_) => quiet
  }

  now - @since >= length
}

// Whether a file that's unchanged at the end of a wait needs no other, given what a check finds
// then.
pub table has_settled(stage: Stage, writer: Writer) -> Bool {
  _                  | :open    => false
  // A write through a memory map may leave no trace, and the watch may report its close late. So
  // the interval before a clamp only counts from a check that found the file closed.
  :checked(:closed)  | _        => true
  // If the system can't tell twice in a row, more waiting won't help. No clamp follows.
  :checked(:unknown) | :unknown => true
  _                  | _        => false
}

pub spec fn Wait.is_unchecked(self) -> Bool { @stage is not :checked(_) }

// Only a release makes an early check.
pub spec fn Wait.suits(self, is_release: Bool) -> Bool {
  is_release or @stage is not :left_by_build
}
