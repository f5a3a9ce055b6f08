// What the tool says at the end of a run, and the code that it exits with.
import io
import ./clamp { Problem, Verdict }
import ./follower { Gap }
import ./ledger { Ledger }
import ./tree
import ./waits { Wait }

// The exit code for a failure of this tool's own, as in env and timeout.
pub const own_failure: u8 = 125

pub fn exit_code(build_code: u8, files: Ledger, gaps: [Gap]) -> u8 {
  claim if build_code != 0 { result == build_code }
  claim if build_code == 0 {
    (result == 0)
      == (files.waiting.is_empty()
        and gaps.is_empty()
        and every _, done in files.done { done.verdict is not :failed(_) })
  }

  if build_code != 0 { return build_code }
  has_failed = files.done.any((_, done) => done.verdict is :failed(_))
  if files.is_settled() and gaps.is_empty() and not has_failed { 0 } else { own_failure }
}

// A line for each file that may still have late times, and then the totals.
pub fn lines(files: Ledger, gaps: [Gap]) -> List<LogLine> {
  var report = List<LogLine>()
  for name in files.waiting.keys().sorted() {
    report.push("still busy: {tree.label(name)}: {describe_wait(files.waiting[name])}")
  }

  failures = files.done.filter_map((name, done) => {
    if done.verdict is :failed(problem) { (name, problem) } else { none }
  })

  for (name, problem) in failures.sorted_by(failure => failure.0[..]) {
    report.push("failed: {tree.label(name)}: {describe_problem(problem)}")
  }

  for gap in gaps { report.push("failed: {describe_gap(gap)}") }

  report.push(totals(files, failed: failures.size + gaps.size))
  report
}

// Says what the tool is waiting for, by the example of an open file if there is one.
pub fn holdup(files: Ledger) -> LogLine? {
  names = files.waiting.keys()
  name =
    try (names.first_where(name => files.waiting[name].stage is :checked(:open)) else names.first())
  reason = describe_wait(files.waiting[name])
  "waiting for {names.size} to settle, such as {tree.label(name)}: {reason}"
}

fn totals(files: Ledger, failed: Int) -> LogLine {
  early = count(files, :already_early)
  unchanged = count(files, :unchanged)
  special = count(files, :special)
  skipped: LogLine = "{early + unchanged + special} skipped"
  reasons: LogLine = "{early} already early, {unchanged} unchanged, {special} special"
  busy = files.waiting.size
  "{count(files, :clamped)} clamped, {skipped} ({reasons}), {busy} still busy, {failed} failed"
}

fn count(files: Ledger, verdict: Verdict) -> Int {
  files.done.count((_, done) => done.verdict == verdict)
}

fn describe_wait(wait: Wait) -> LogLine {
  if wait.stage is :checked(:open) {
    "it's open for writing"
  } else {
    "it hasn't been quiet for long enough"
  }
}

fn describe_problem(problem: Problem) -> LogLine {
  match problem {
    :writers_unknown => "the system can't tell whether it's open for writing"
    :own_file => "this tool's own output goes there, so it stays open"
    :late_special => "it's late, and a pipe, a socket or a device is never clamped"
    :not_kept => "the disk didn't keep the new times"
    :refused(reason) => "{reason}"
  }
}

fn describe_gap(gap: Gap) -> LogLine {
  match gap {
    :unreadable(failure) => "{failure}"
    // This is worded and quoted as a failure of a file call is.
    :outdated(tree_label) => "{io.Error { path: tree_label, reason: :changed }}"
  }
}
