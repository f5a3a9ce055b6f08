import system { FileTime }
import ./clamp { Outcome, Rules }
import ./descriptors { OwnFiles }
import ./helpers { at, epoch }
import ./tree { FileId, Snapshot }
import ./waits { Writer }

fn file(inode: Int) -> Snapshot {
  id = FileId { device: 1, inode }
  Snapshot { id, kind: :file, size: 0, changed: FileTime.from_seconds(0), times: at(0, 0) }
}

fn waiting(writer: Writer) -> Outcome {
  :waiting(Wait.checked(file(0), MonotonicTime.distant_past(), writer))
}

fn ledger_of(verdicts: [Verdict]) -> Ledger {
  var files = Ledger.new(Rules { epoch, quiet: 1s }, OwnFiles {}, Map())
  for index, verdict in verdicts { files.record("f{index}", :settled(file(index), verdict)) }

  files
}

fn text(files: Ledger, gaps: [Gap]) -> Text { lines(files, gaps).map(line => "{line}").join("\n") }

fn locked() -> Gap {
  :unreadable(io.Error { path: "out/locked", reason: :denied })
}

test "files that were clamped or skipped are only counted" {
  files =
    ledger_of([:clamped, :already_early, :already_early, :already_early, :unchanged, :unchanged])
  expect text(files, [])
    == "1 clamped, 5 skipped (3 already early, 2 unchanged, 0 special), 0 still busy, 0 failed"
  expect exit_code(0, files, []) == 0 and exit_code(3, files, []) == 3
}

test "each file that's busy or failed is named, with the reason" {
  var files = ledger_of([:failed(:refused(:denied)), :failed(:writers_unknown), :special])
  files.record("z", waiting(:open))
  files.record("new\nline", waiting(:closed))
  expect text(files, [locked()]) == """
    still busy: "new\\x0aline": it hasn't been quiet for long enough
    still busy: z: it's open for writing
    failed: f0: access is denied
    failed: f1: the system can't tell whether it's open for writing
    failed: "out/locked": access is denied
    0 clamped, 1 skipped (0 already early, 0 unchanged, 1 special), 2 still busy, 3 failed
    """
}

test "anything that may still be late spoils a success, but doesn't hide the build's failure" {
  var busy = ledger_of([])
  busy.record("a", :waiting(Wait.changed(file(0), MonotonicTime.distant_past())))
  (build_code, expected) = each((u8(0), u8(125)), (u8(2), u8(2)))
  expect exit_code(build_code, busy, []) == expected
  expect exit_code(build_code, ledger_of([:clamped, :failed(:not_kept)]), []) == expected
  expect exit_code(build_code, ledger_of([]), [each(locked(), :outdated("out"))]) == expected
}
