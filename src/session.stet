// The event loop. It follows the tree until the build ends, or with no build until a signal
// arrives, and then until every file has settled. A release leaves the tree alone until that last
// wait, and only has one if the build succeeds.
import sockets { SignalQueue }
import system { Setting }
import tasks
import unix { SignalKind }
import ./build { Build }
import ./descriptors { OwnFiles }
import ./follower { Follower }
import ./ledger { Ledger }
import ./report
import ./summary
import ./times
import ./tree

// How long the tool waits in silence, beyond the quiet interval, before it says what for.
const patience = 5s

// Signals this close together are one request. `timeout` sends each of its signals twice.
const signal_echo = 100ms

type Session {
  follower: Follower,
  build: Build = Build.absent(),
  // A signal has arrived during the present stage, and there was no build to pass it to.
  is_interrupted: Bool = false,
  // While this is set, any signal is an echo of the last one.
  echoes_end: MonotonicTime? = none,
  has_explained_wait: Bool = false,
}
  claim every method { @follower.files.has_same_start(old @follower.files) }

// What the tool prints last, and the code that it exits with.
data Ending { lines: List<LogLine>, code: u8 }

// Runs the command, unless it's empty. Prints the summary, and returns the exit code.
pub fn run(
  take follower: Follower,
  command: [Text],
  max_wait: Duration?,
  report_file: Setting?,
  own_files: OwnFiles,
) -> u8 {
  claim if result == 0 { is_last_listing_clean(follower.files) }
  claim if result == 0 and follower.files.rules.is_release {
    is_last_listing_early(follower.files.rules.epoch)
  }

  claim if result == 0 and report_file is some(file) { has_reported(file) }

  var session = Session { follower }

  // Signals are caught no sooner than this. A Ctrl-C from before the build began would be lost,
  // since it isn't passed on at a terminal.
  ending = sockets.receive_signals([:int, :term, :hup], signals => {
    code = session.follow(command, signals)

    // The echoes end before the first listing, so that a signal during a long one counts.
    while session.echoes_end is not none { session.step_before_last_wait(signals) }

    session.is_interrupted = false
    if session.has_last_wait(code) { session.settle(max_wait, signals) }

    // The report is written while signals are still caught, so that an echo can't cut it short.
    session.end(code, report_file, own_files)
  })

  for line in ending.lines { Log.line(line) }

  ending.code
}

fn Session.end(self, build_code: u8, report_file: Setting?, own_files: OwnFiles) -> Ending {
  var ending = @sum_up(build_code)
  if report_file is some(file) {
    report.save(file, ending.lines, @follower, own_files) catch e {
      ending.lines.push("timeclamp: can't write the report: {e}")
      if ending.code == 0 { ending.code = summary.own_failure }
    }
  }

  ending
}

fn Session.sum_up(self, build_code: u8) -> Ending {
  if not @has_last_wait(build_code) {
    return Ending {
      lines: ["timeclamp: the build failed, so nothing was clamped"],
      code: build_code,
    }
  }

  gaps = @follower.gaps()
  Ending {
    lines: summary.lines(@follower.files, gaps).map(line => "timeclamp: {line}"),
    code: summary.exit_code(build_code, @follower.files, gaps),
  }
}

fn Session.is_release(self) -> Bool { @follower.files.rules.is_release }

// A release that failed is left as it is, so that make can resume it.
fn Session.has_last_wait(self, build_code: u8) -> Bool { build_code == 0 or not @is_release() }

// Goes on until the build ends, and returns its exit code.
fn Session.follow(edit self, command: [Text], signals: SignalQueue) -> u8 {
  [program, ..] = command else {
    while not @is_release() and not @is_interrupted { @step(signals) }

    return 0  // With no build, only the files decide.
  }

  @build = Build.start(program, command[1..])
  loop {
    @step_before_last_wait(signals)
    if @build.take_exit_code() is some(code) { return code }
  }
}

// Goes on until a listing of the whole tree finds nothing to do, a signal arrives or time is up.
fn Session.settle(edit self, max_wait: Duration?, signals: SignalQueue) {
  claim if @follower.files.is_settled() and @follower.gaps().is_empty() {
    follower.agrees_with_last_listing(@follower.files) and follower.has_listed_since_last_attempt()
  }

  start = Clock.monotonic()
  @follower.retry_failures()
  while not @follower.try_to_finish() and not @should_give_up(start, max_wait) {
    loop {
      @explain_long_wait(start)
      @step(signals)
      if @follower.files.is_settled() or @should_give_up(start, max_wait) { break }
    }
  }
}

fn Session.should_give_up(self, start: MonotonicTime, max_wait: Duration?) -> Bool {
  @is_interrupted or (max_wait is some(limit) and Clock.monotonic() - start >= limit)
}

fn Session.explain_long_wait(edit self, start: MonotonicTime) {
  is_long = Clock.monotonic() - start >= @follower.files.rules.quiet + patience
  if is_long and not @has_explained_wait and summary.holdup(@follower.files) is some(line) {
    Log.line("timeclamp: {line}")
    @has_explained_wait = true
  }
}

fn Session.step_before_last_wait(edit self, signals: SignalQueue) {
  if @is_release() { @idle(signals) } else { @step(signals) }
}

// Waits for a signal, or for the end of the build or of the echoes, without a look at the tree.
fn Session.idle(edit self, signals: SignalQueue) {
  wait = if @echoes_end is some(end) { max(end - Clock.monotonic(), 0s) } else { forever }
  received =
    tasks.cancel_when_with(edit @build, () => signals.next(wait), (edit build) => build.wait())
  if received is some(signal) { @handle_signal(signal) }
  @end_echoes(signals)
}

fn Session.step(edit self, signals: SignalQueue) {
  // The follower is given all the changes that it has waited for.
  claim Follower.advance called
  claim before Follower.advance(_, changes) {
    any Follower.wait(_) returned batch { batch == changes }
  }

  (changes, received) = tasks.cancel_when_with(
    edit @build,
    () => tasks.race(() => @follower.wait(), () => signals.next()),
    (edit build) => build.wait(),
  )
  if received is some(signal) { @handle_signal(signal) }
  @follower.advance(changes)
  @end_echoes(signals)
}

fn Session.handle_signal(edit self, signal: SignalKind) {
  if @echoes_end is not none { return }
  @echoes_end = Clock.monotonic() + signal_echo
  if not @build.pass_on(signal) { @is_interrupted = true }
}

// A signal doesn't say when it came, so any that's still unread may be an echo that came in time.
fn Session.end_echoes(edit self, signals: SignalQueue) {
  if @echoes_end is some(end) and Clock.monotonic() >= end {
    while signals.next(wait: 0s) is not none {}

    @echoes_end = none
  }
}

// The file was given the lines that the run was summed up in.
pub spec fn has_reported(file: Setting) -> Bool {
  last Session.sum_up returned ending and report.has_saved(file, ending.lines)
}

// The last listing was complete, and each file in it was early, or special, or as it was at
// `start`.
pub spec fn is_last_listing_clean(start: Ledger) -> Bool {
  last tree.list returned listing
    and listing.unreadable.is_empty()
    and every name, file in listing.files {
      file.is_early(start.rules.epoch)
        or file.kind is not (:file | :link | :folder)
        or start.had(name, file)
    }
}

// The last listing was complete, with its folders and the tree's own. Nothing in it was modified
// after the epoch, and no file or link was accessed after it.
pub spec fn is_last_listing_early(epoch: Int) -> Bool {
  last tree.list(_, with_folders) returned listing
    and with_folders
    and listing.unreadable.is_empty()
    and listing.files.has(tree.top_name)
    and every _, file in listing.files {
      times.is_at_or_before(file.times.modified, epoch)
        and (file.kind is not (:file | :link) or times.is_at_or_before(file.times.accessed, epoch))
    }
}
