import ./helpers { at, epoch }

const rules = Rules { epoch, quiet: 2s }

fn time(seconds: Int) -> MonotonicTime {
  MonotonicTime.distant_past() + Duration.from_seconds(seconds)
}

// A file that was written this many seconds after the epoch.
fn written(seconds: Int) -> Snapshot {
  Snapshot {
    id: FileId { device: 1, inode: 1 },
    kind: :file,
    size: 4,
    changed: FileTime.from_seconds(epoch + seconds),
    times: at(epoch + seconds, epoch + seconds),
  }
}

fn clamped() -> Snapshot { Snapshot { ..written(9), times: at(epoch, epoch) } }

fn with_a_clamped() -> Ledger {
  var ledger = Ledger.new(rules, OwnFiles {}, Map())
  ledger.record("a", :settled(clamped(), :clamped))
  ledger
}

// The file was found closed at one second.
fn with_a_waiting() -> Ledger {
  var ledger = Ledger.new(rules, OwnFiles {}, Map())
  ledger.record("a", :waiting(Wait.checked(written(1), time(1), :closed)))
  ledger
}

test "a closed file is due after the quiet interval, however often it's seen meanwhile" {
  var ledger = with_a_waiting()
  ledger.observe("a", written(1), time(2))
  expect ledger.due(time(2)).is_empty() and ledger.due(time(3)) == ["a"]
}

test "a change starts the wait again, and so does a write that left no trace" {
  var ledger = with_a_waiting()
  ledger.observe("a", written(2), time(2))
  expect ledger.waiting["a"] == Wait.changed(written(2), time(2))
  ledger.restart("a", written(2), time(3))
  expect ledger.due(time(4)).is_empty() and ledger.due(time(5)) == ["a"]
}

test "a file from before the run only waits once it changes" {
  var ledger = Ledger.new(rules, OwnFiles {}, Map.of_pairs([("a", written(1))]))
  ledger.observe("a", Snapshot { ..written(1), times: at(epoch + 1, epoch + 7) }, time(7))
  expect ledger.is_settled() and ledger.done["a"].verdict == :unchanged
  ledger.observe("a", written(8), time(8))
  expect not ledger.is_settled() and ledger.done.is_empty()
}

test "the clamp itself isn't a change" {
  var ledger = with_a_clamped()
  ledger.observe("a", clamped(), time(10))
  expect ledger.is_settled()
}

test "a clamped file waits again if it's rewritten, replaced or read" {
  var ledger = with_a_clamped()
  replaced = Snapshot { ..clamped(), id: FileId { device: 1, inode: 2 } }
  was_read = Snapshot { ..clamped(), times: at(epoch, epoch + 10) }
  ledger.observe("a", each(written(10), replaced, was_read), time(10))
  expect ledger.due(time(12)) == ["a"]
}

test "a clamped file still counts as clamped under a new name, but an heir to its inode doesn't" {
  var ledger = with_a_clamped()
  ledger.record("b", :settled(clamped(), :already_early))
  ledger.record("c", :settled(Snapshot { ..clamped(), times: at(5, 5) }, :already_early))
  expect ledger.done["b"].verdict == :clamped and ledger.done["c"].verdict == :already_early
}

test "a listing adds the files that are new, and drops those that are gone" {
  var ledger = with_a_clamped()
  ledger.observe("b", written(1), time(1))
  ledger.observe_all(Map.of_pairs([("c", written(2))]), time(2))
  expect ledger.waiting.keys() == ["c"] and ledger.done.is_empty()
}

test "an early pipe that the summary will go to spoils a release" {
  pipe = Snapshot { ..clamped(), kind: :pipe }
  is_release = each(true, false)
  var ledger = Ledger.new(Rules { ..rules, is_release }, OwnFiles { stderr: pipe.id }, Map())
  ledger.observe("log", pipe, time(1))
  expect ledger.done["log"].verdict == if is_release { :failed(:own_file) } else { :special }
}
