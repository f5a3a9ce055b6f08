// These tests run the real main with a fake disk and simulated time, while a task plays the build.
import exec { FakeExec, FakeStreams, Script, Scripts }
import sim
import sockets { FakeSignals }
import system { Disks, FakeEnv, FakeLog, FileTime }
import tasks
import unix { FakeTerminal, FakeWatch, Terminal }
import ./helpers {
  at, disk_with, epoch, is_clamped, is_dated, set_times, start_writing, times_of, top, write,
}
import ./times { Times }

fn commands() -> FakeExec {
  var fake = FakeExec.new()
  fake.register("make", Script { steps: [:sleep(10s)] })
  fake.register("make", Script { steps: [:sleep(10s)], code: 3 }, ["broken"])
  fake.register("slow", Script { steps: [:sleep(15s)] })
  fake.register("slow", Script { steps: [:sleep(15s)], code: 3 }, ["broken"])
  fake.register("brief", Script { steps: [:sleep(1.1s)] })
  fake.register("notes.txt", Script { runnable: false })
  fake
}

with Env = FakeEnv {
  vars: Map.of_pairs([("SOURCE_DATE_EPOCH", "{epoch}")]),
  trusts_arguments: true,
},
  Fs, Disk, Disks, FileInfo, FileControl = disk_with(["out/old", "secrets/key"]),
  Watch = FakeWatch.new(),
  Exec, Scripts = commands(),
  Net = FakeStreams.new(),
  Terminal = FakeTerminal.new(),
  Signals = FakeSignals.new(),
  Log = FakeLog.new()

fn run(command_line: Str) -> u8 {
  Env.arguments = command_line.words().list().map(word => "{word}")
  main()
}

fn pause(time: Duration) { _ = tasks.sleep(time) }

// Runs the tool, and `work` beside it from one second later. Returns the exit code.
fn run_beside(command_line: Str, work: concurrent fn() fails io.Error) -> u8 {
  tasks.all(
    () => run(command_line),
    () => {
      pause(1s)
      work()
    },
  ).0
}

fn has_logged(text: Str) -> Bool { Log.lines.any(line => line.contains(text)) }

test "it watches until a signal, and then waits for the last file to settle" {
  Signals.after(2s, each(:int, :term, :hup))
  code = run_beside("--quiet 5s out", () => {
    for name in ["new", "early"] { write(name) }
    set_times("early", at(5, 5))
  })

  expect code == 0 and is_clamped("out/new") and not is_clamped("out/old")
  expect Log.lines == [
    "timeclamp: 1 clamped, 2 skipped (1 already early, 1 unchanged, 0 special), 0 still busy, 0 failed",
  ]
}

test "a second signal ends the wait, and what's still busy is a failure" {
  for time in [2s, 1m] { Signals.after(time, :int) }
  code = run_beside("out", () => {
    _writer = start_writing("log")
    pause(2m)
  })

  expect code == 125 and has_logged("still busy: log: it's open for writing")
  expect FileControl.set_times_in never called
}

test "a signal that's sent twice at once doesn't end the wait" {
  for time in [1.5s, 1.501s] { Signals.after(time, :term) }
  (command_line, expected) = each(("out", u8(0)), ("out make", u8(128 + 15)))
  expect run_beside(command_line, () => write("a")) == expected and is_clamped("out/a")
}

test "a signal's echo doesn't end the wait, though it's only read after a long listing" {
  for time in [1.5s, 1.52s] { Signals.after(time, :term) }
  code = run_beside("out", () => {
    write("a")
    pause(0.51s)
    sim.block_core(0.5s)  // A listing of a large tree holds the core like this.
  })

  expect code == 0 and is_clamped("out/a")
}

type EchoMs = Int where 1 <= it < 100
type BusyMs = Int where 1 <= it <= 400

test "whenever the tool is busy, it takes a later request to end the wait" (
  echo_after: EchoMs,
  busy_after: BusyMs,
  busy_for: BusyMs,
  has_build: Bool,
) {
  for time in [2s, 2s + 1ms * echo_after, 5s] { Signals.after(time, :term) }
  code = run_beside(if has_build { "out make" } else { "out" }, () => {
    _writer = start_writing("log")
    pause(1s + 1ms * busy_after)
    sim.block_core(1ms * busy_for)
    pause(2s)
    expect Log.lines.is_empty()
    pause(1.2s)
    expect has_logged("1 still busy")
  })

  expect code == if has_build { 128 + 15 } else { 125 }
}

test "a change that the watch missed is clamped before the tool reports success" {
  Signals.after(10s, :int)
  expect run_beside("out", () => { Fs.files["out/unreported"] = [] }) == 0
  expect is_clamped("out/unreported")
}

test "--epoch takes the place of the variable" {
  Env.vars["SOURCE_DATE_EPOCH"] = "nonsense"
  Signals.after(2s, :int)
  expect run_beside("--epoch 77 out", () => write("a")) == 0
  expect times_of("out/a") == at(77, 77)
}

test "a wrong command line exits with 2" {
  expect run(each("", "--epoch=-1 out", "--epoch 1.5 out", "--quiet 0s out", "--quiet 5 out")) == 2
}

test "there has to be an epoch" {
  Env.vars["SOURCE_DATE_EPOCH"] = each("", "-1", "today")
  expect run("out") == 2 and has_logged("SOURCE_DATE_EPOCH")
}

test "a tree that's a file is refused" { expect run("out/old") == 125 and has_logged("out/old") }

test "it clamps while the build runs, and exits with the build's status" {
  (target, expected) = each(("all", u8(0)), ("broken", u8(3)))
  code = run_beside("out -- make -j4 {target}", () => {
    write("first")
    pause(8.9s)
    expect is_clamped("out/first")
    write("last")
  })

  expect code == expected and is_clamped("out/last") and has_logged("2 clamped")
  expect Exec.calls == [["make", "-j4", "{target}"]]
}

test "the build's options are its own, even without --" {
  expect run("out make build --release --report x -- --help") == 0
  expect Exec.calls == [["make", "build", "--release", "--report", "x", "--", "--help"]]
  expect has_logged("0 clamped, 1 skipped (0 already early, 1 unchanged") and not io.exists("x")
}

// The tool's own words, in each form that it might take them in, and others that a parser might
// drop.
table Word | text: Str {
  release  | "--release"
  report   | "--report"
  joined   | "--report=saved"
  epoch    | "--epoch=7"
  quiet    | "--quiet=1h"
  max_wait | "--max-wait=0s"
  help     | "--help"
  letter   | "-h"
  unknown  | "--jobs"
  dashes   | "--"
  dash     | "-"
  empty    | ""
  spaced   | "a b"
  plain    | "saved"
}

test "the build gets just the words that it was given, and none changes what the tool does" (
  words: List<Word>,
  has_dashes: Bool,
) {
  command = ["make"] + words.map(word => "{word.text}")
  Env.arguments = if has_dashes { ["out", "--"] + command } else { ["out"] + command }
  start = Clock.monotonic()
  (code, _) = tasks.all(
    () => main(),
    () => {
      pause(9.5s)
      write("new")
    },
  )

  expect code == 0 and Exec.calls == [command] and Clock.monotonic() - start < 15s
  expect is_clamped("out/new") and not is_clamped("out/old") and not io.exists("saved")
}

test "only one -- is dropped after the tree, and by itself it's no command" {
  expect run("--release {each("out --", "-- out", "-- out --")}") == 0 and Exec.calls.is_empty()
  expect run("out -- -- make") == 127 and has_logged("can't run --")
}

test "an option straight after the tree is a wrong command line" {
  expect run("out {each("--release -- make", "--help", "--quiet 5s", "-j4 make", "-", "---")}") == 2
  expect has_logged("options go before TREE") and Exec.calls.is_empty()
}

test "it waits for a writer that outlives the build" {
  code = run_beside("out make", () => {
    _writer = start_writing("late")
    pause(1h)
    expect FileControl.set_times_in never called
  })

  expect code == 0 and is_clamped("out/late")
}

test "a file that's rewritten while another is awaited is clamped again" {
  code = run_beside("out make", () => {
    write("a")
    _writer = start_writing("late")
    pause(1m)
    expect is_clamped("out/a")
    write("a")
  })

  expect code == 0 and is_clamped("out/a") and has_logged("2 clamped")
}

test "a file that's rewritten around the last listing, and can't be looked at, is a failure" {
  code = run_beside("out make", () => {
    write("a")
    pause(9s + 1ms * each(0..20))
    write("a")
    Fs.denied = ["out/a"]
  })

  expect code == 125 and has_logged("failed: \"a\": access is denied")
}

test "a change that calls for another listing is a failure, if there's no time for one" {
  code = run_beside("--max-wait 0s out brief", () => {
    pause(0.12s)
    top().remove("old", durable: false)
  })

  expect code == 125
  expect Log.lines == [
    "timeclamp: failed: \"out\": it has changed since it was read",
    "timeclamp: 0 clamped, 0 skipped (0 already early, 0 unchanged, 0 special), 0 still busy, 1 failed",
  ]
}

test "a clamp that failed during the build is tried again at its end" {
  code = run_beside("out make", () => {
    write("a")
    pause(0.5s)
    Fs.denied = ["out/a"]
    pause(1s)
    Fs.denied = []
  })

  expect code == 0 and is_clamped("out/a")
}

test "a daemon whose files come and go unseen doesn't hold up the end" {
  code = run_beside("out brief", () => {
    for _ in 0..100 {
      write("lock")
      top().remove("lock", durable: false)
      pause(10ms)
    }

    expect has_logged("0 clamped")
  })

  expect code == 0
}

test "a named pipe that's always in use doesn't hold up the end" {
  code = run_beside("out brief", () => {
    file_details.make_pipe("out/pipe", 0o600)
    for tick in 0..100 {
      set_times("pipe", at(epoch + tick, epoch + tick))  // Each write to a pipe moves its times.
      pause(10ms)
    }

    expect has_logged("1 special")
  })

  expect code == 0
}

test "a signal goes to the build, and what it wrote is still clamped" {
  Signals.after(1.5s, :term)
  expect run_beside("out make", () => write("a")) == 128 + 15
  expect Exec.signals == [:term] and is_clamped("out/a")
}

test "a signal that comes as the build fails doesn't hide the failure" {
  // At a terminal, Ctrl-C isn't passed on, so the build always gets to its own end.
  Terminal.attached = true
  Signals.after(9.99s + 1ms * each(0..30), :int)
  expect run("out make broken") == 3
}

test "Ctrl-C is only passed on if no terminal has sent it to the build" {
  is_at_terminal = each(true, false)
  Terminal.is_terminal.answer_next(is_at_terminal)
  Terminal.is_terminal.answer_next(is_at_terminal)
  Signals.after(1s, :int)
  expect run("out make") == if is_at_terminal { 0 } else { 128 + 2 }
}

test "a command that can't be run has a shell's exit code" {
  expect run("out nonesuch") == 127 and has_logged("can't run nonesuch")
  expect run("out notes.txt") == 126 and has_logged("can't run notes.txt")
}

test "a long wait is explained once" {
  code = run_beside("out make", () => {
    _writer = start_writing("log")
    pause(1m)
  })

  expect code == 0 and Log.lines.size == 2
  expect Log.lines[0] == "timeclamp: waiting for 1 to settle, such as log: it's open for writing"
}

test "--max-wait counts from the build's end, and what's busy by then isn't touched" {
  code = run_beside("--max-wait 30s out make", () => {
    _writer = start_writing("open")
    for half_seconds in 2..100 {
      write("restless")
      if half_seconds == 76 { write("done") }
      if half_seconds == 81 { expect has_logged("1 clamped") }
      pause(0.5s)
    }
  })

  expect code == 125 and is_clamped("out/done") and FileControl.set_times_in.calls.size == 1
  expect has_logged("still busy: restless: it hasn't been quiet") and has_logged("2 still busy")
}

test "the build may create the tree, and it's a failure if it never does" {
  expect run("typo make") == 125 and has_logged("failed: \"typo\": no such file or folder")
  io.remove_tree("out")
  code = run_beside("out make", () => {
    io.make_folders("out")
    write("a")
  })

  expect code == 0 and is_clamped("out/a")
}

test "whichever file call fails, a success means that every new file was clamped" {
  Fs.failing_calls = [each(0..120)]
  code = run_beside("out brief", () => {
    for path in ["out/a", "out/lib/b"] { Fs.files[path] = [] }
  })

  Fs.failing_calls = []
  expect code == 125 or (code == 0 and is_clamped("out/a") and is_clamped("out/lib/b"))
}

// With --release.
const build_failed = "timeclamp: the build failed, so nothing was clamped"

test "a release clamps nothing until the build has succeeded, and then old files too" {
  file_details.make_symlink("../secrets", "out/link")
  code = run_beside("--release out make", () => {
    write("new")
    pause(9.9s)
    expect FileControl.set_times_in never called
  })

  expect code == 0 and is_clamped("out/new") and is_clamped("out/old") and is_clamped("out/link")
  expect not is_clamped("secrets/key") and has_logged("0 unchanged")
}

test "a release that fails, is killed or can't start is left as it is, without a wait" {
  (command, expected) = each(
    ("make broken", u8(3)),
    ("make", u8(128 + 15)),
    ("nonesuch", u8(127)),
    ("notes.txt", u8(126)),
  )
  if command == "make" {
    for time in [5s, 5.05s] { Signals.after(time, :term) }
  }

  _writer = start_writing("log")
  start = Clock.monotonic()
  expect run("--release out {command}") == expected and Clock.monotonic() - start < 10.1s
  expect FileControl.set_times_in never called and Watch.open never called
  expect Log.lines.last() == build_failed and not has_logged("skipped")
}

test "a release passes on each signal but an echo" {
  for time in [1s, 1.05s, 1.14s, 5s] { Signals.after(time, :term) }
  for _ in 0..3 { Exec.signal.answer_next(:done) }  // The build carries on.
  expect run("--release out make") == 0 and is_clamped("out/old")
  expect Exec.signal.calls.size == 3
}

test "a release with no command finishes the tree at once, and fails if there's none" {
  start = Clock.monotonic()
  expect run("--release out") == 0 and is_clamped("out/old")
  expect 1s <= Clock.monotonic() - start < 1.5s
  expect run("--release typo") == 125 and has_logged("failed: \"typo\": no such file or folder")
}

test "a signal or --max-wait ends a release's last wait" {
  (words, end) = each(("out", 20s), ("out make", 20s), ("--max-wait 3s out make", 13s))
  Signals.after(20s, :int)
  _writer = start_writing("log")
  start = Clock.monotonic()
  expect run("--release {words}") == 125 and end <= Clock.monotonic() - start < end + 0.2s
  expect is_clamped("out/old") and has_logged("still busy: log: it's open for writing")
}

test "a release clamps every folder in the tree, and none above it or behind a link" {
  for name in ["empty", "lib/deep", "early"] { top().make_folders(name) }
  set_times("early", at(5, 5))
  file_details.make_symlink("../secrets", "out/link")
  file_details.make_symlink("out", "result")
  expect run(each("--release out", "--release result")) == 0
  expect is_dated("out")
    and is_dated("out/empty")
    and is_dated("out/lib")
    and is_dated("out/lib/deep")
  expect times_of("out/early").modified.seconds == 5
  expect not is_dated(".") and not is_dated("secrets") and not is_dated("result")
  expect Log.lines == [
    "timeclamp: 6 clamped, 1 skipped (1 already early, 0 unchanged, 0 special), 0 still busy, 0 failed",
  ]
}

test "without --release, no folder is clamped or counted" {
  code = run_beside("out make", () => {
    top().make_folders("lib")
    write("lib/a")
  })

  expect code == 0 and not is_dated("out") and not is_dated("out/lib") and has_logged("1 clamped")
}

test "a folder that changes as the release ends is clamped again" {
  (code, was_running) = tasks.all(
    () => run("--release out"),
    () => {
      pause(1s + 5ms * each(0..50))
      write("lock")
      top().remove("lock", durable: false)
      Log.lines.is_empty()
    },
  )

  expect code == 0 and is_dated("out") == was_running
}

test "a deep tree takes one quiet interval" {
  top().make_folders("d/".repeat(20) + "d")
  start = Clock.monotonic()
  expect run("--release out") == 0 and Clock.monotonic() - start < 1.5s and has_logged("23 clamped")
}

test "a folder that can't be read counts once, as failed" {
  top().make_folders("locked/below")
  file_details.chmod("out/locked", 0)
  expect run("--release out") == 125
  expect Log.lines == [
    "timeclamp: failed: \"locked\": access is denied",
    "timeclamp: 2 clamped, 0 skipped (0 already early, 0 unchanged, 0 special), 0 still busy, 1 failed",
  ]
}

test "a release fails for a pipe with a late modification time, and never touches one" {
  for name in ["late", "early"] { file_details.make_pipe("out/{name}", 0o600) }
  set_times("late", at(epoch + 1, 5))
  set_times("early", at(epoch, epoch + 1))
  expect run("--release out") == 125
  expect times_of("out/late") == at(epoch + 1, 5) and times_of("out/early") == at(epoch, epoch + 1)
  expect Log.lines == [
    "timeclamp: failed: late: it's late, and a pipe, a socket or a device is never clamped",
    "timeclamp: 2 clamped, 1 skipped (0 already early, 0 unchanged, 1 special), 0 still busy, 1 failed",
  ]
}

test "a named pipe that's always in use doesn't hold up a release" {
  file_details.make_pipe("out/pipe", 0o600)
  code = run_beside("--release out", () => {
    for tick in 1..100 {
      set_times("pipe", at(epoch + tick, epoch + tick))
      pause(10ms)
    }

    expect has_logged("1 failed")
  })

  expect code == 125
}

test "messages call the tree's own folder ." {
  expect run("--release --max-wait 0s out") == 125 and has_logged("still busy: .: it hasn't")

  io.remove("out/old")
  FileControl.set_times_in.answer_next(:failed(:denied))
  expect run("--release out") == 125 and has_logged("failed: .: access is denied")

  expect run_beside("--release out make", () => file_details.chmod("out", 0)) == 125
  expect has_logged("failed: \".\": access is denied")
}

test "whichever file call fails, a release only succeeds if the whole tree is early" {
  Fs.files["out/lib/b"] = []
  Fs.failing_calls = [each(0..250)]
  code = run("--release out")
  Fs.failing_calls = []
  is_early =
    is_clamped("out/old") and is_clamped("out/lib/b") and is_dated("out/lib") and is_dated("out")
  expect code == 125 or (code == 0 and is_early)
}

test "--release takes no value" { expect run("--release=yes out") == 2 }

// With --report.
const cant_write = "timeclamp: can't write the report: "
const last_report = "the last report\n".repeat(20)

fn contents_of(path: Str) -> Text? { Fs.files.get(path)?.utf8_lossy() }

fn as_printed(lines: [Text]) -> Text { lines.join("\n") + "\n" }

test "the report is replaced at the end, by the closing lines and no earlier message" {
  Fs.files["report"] = last_report.bytes
  code = run_beside("{each("", "--release")} --max-wait 8s --report report out make", () => {
    _writer = start_writing("log")
    write("odd\nname")
    Fs.denied = ["out/odd\nname"]
    pause(16s)
    expect contents_of("report") == last_report
    pause(2s)
  })

  expect code == 125 and Log.lines.size == 4 and Log.lines[0].contains("waiting for 1")
  expect has_logged("1 still busy, 1 failed")
    and contents_of("report") == as_printed(Log.lines[1..])
}

test "a release that fails reports just that" {
  (command, expected) = each(("make broken", u8(3)), ("nonesuch", u8(127)))
  expect run("--release --report report out {command}") == expected
  expect contents_of("report") == "{build_failed}\n" and Log.lines.last() == build_failed
}

test "the build may make the report's folder" {
  expect run_beside("--report logs/report out make", () => io.make_folders("logs")) == 0
  expect contents_of("logs/report") == as_printed(Log.lines)
}

test "a run with no closing lines writes no report" {
  Fs.files["report"] = last_report.bytes
  (words, expected) = each(("--epoch soon out", u8(2)), ("out/old", u8(125)))
  expect run("--report report {words}") == expected and contents_of("report") == last_report
}

test "a report that can't be written spoils a success, and changes nothing else" {
  file_details.make_pipe("pipe", 0o600)
  (file, reason) = each(
    ("missing/report", "no such file or folder"),
    ("secrets", "it's a folder"),
    ("pipe", "it's a pipe, a socket or a device that can't be used here"),
  )
  (target, expected) = each(("all", u8(125)), ("broken", u8(3)))
  expect run_beside("--report {file} out make {target}", () => write("a")) == expected
  expect is_clamped("out/a") and not io.exists("missing")
  expect Log.lines == [
    "timeclamp: 1 clamped, 1 skipped (0 already early, 1 unchanged, 0 special), 0 still busy, 0 failed",
    "{cant_write}\"{file}\": {reason}",
  ]
}

test "a full disk leaves the last report, and no other file" {
  Fs.files["report"] = last_report.bytes
  names = io.list_names(".")
  Fs.free_bytes = 10
  expect run("--release --report report out") == 125 and has_logged("the disk is full")
  expect contents_of("report") == last_report and io.list_names(".") == names
}

test "whichever file call fails, the report is whole, and a success means that it's this run's" {
  Fs.files["report"] = last_report.bytes
  Fs.failing_calls = [each(0..250)]
  code = run("--release --report report out")
  Fs.failing_calls = []
  closing = Log.lines.filter(line => line.contains("failed") and not line.starts_with(cant_write))
  if has_logged(cant_write) or closing.is_empty() {
    expect code == 125
    expect contents_of("report") == last_report or contents_of("report") == as_printed(closing)
  } else {
    expect contents_of("report") == as_printed(closing)
  }
}

fn listing() -> Map<Text, tree.Snapshot> { tree.list(top(), with_folders: true).files }

fn make_links(links: [(Str, Str)]) {
  for (name, target) in links {
    file_details.make_symlink(system.any_path(target), system.any_path(name))
  }
}

test "a release writes no report in its tree, however that's spelled" {
  top().make_folders("lib")
  make_links([("alias", "out/lib"), ("dangling", "alias/../new"), ("secrets/up", "/here/out/old")])
  file = each(
    "out/new",
    "out/old",
    "/here/out/lib/new",
    "secrets/../out/./new",
    "alias/new",
    "alias/../new",
    "dangling",
    "secrets/up",
  )
  (target, expected) = each(("all", u8(125)), ("broken", u8(3)))
  before = listing()
  expect run("--release --report {file} out make {target}") == expected
  expect Log.lines.last() == "{cant_write}it's in the tree, which it would leave late"
  expect contents_of("out/old") == "out/old" and listing().size == before.size
  for name, now in listing() {
    expect if expected == 3 { now.is_unchanged_since(before[name]) } else { not now.is_late(epoch) }
  }
}

test "a path that only passes through the tree, or looks like it, is outside it" {
  make_links([("result", "out"), ("latest", "secrets/../report")])
  file_details.make_hard_link("out/old", "twin")
  (file, saved) = each(
    ("out.txt", "out.txt"),
    ("out/../report", "report"),
    ("result/../report", "report"),
    ("latest", "report"),
    ("twin", "twin"),
  )
  expect run("--release --report {file} {each("out", "result")}") == 0
  expect is_clamped("out/old") and is_dated("out") and io.read_text("out/old") == "out/old"
  expect contents_of(saved) == as_printed(Log.lines)
}

test "the report follows no link in the tree" {
  make_links([("out/key", "../secrets/key"), ("out/away", "../secrets"), ("latest", "out/key")])
  file_details.make_hard_link("out/key", "secrets/twin")
  file = each("out/key", "out/away/key", "out/away/../report", "latest", "secrets/twin")
  expect run("{each("", "--release")} --report {file} out make") == 125
  expect Log.lines.last() == "{cant_write}its path has a link that's in the tree"
  expect contents_of("secrets/key") == "secrets/key" and not io.exists("report")
}

test "nor does it follow one that has taken the tree's place" {
  code = run_beside("{each("", "--release")} --report out/report out make", () => {
    io.remove_tree("out")
    make_links([("out", "secrets")])
  })

  expect code == 125 and has_logged(cant_write) and not io.exists("secrets/report")
}

test "a loop of links is no place for a report" {
  make_links([("a", "b"), ("b", "a")])
  expect run("--release --report a out") == 125 and has_logged(cant_write)
}

test "a report says that the tree is gone, whatever is in its place" {
  code = run_beside("{each("", "--release")} --report report out/lib make", () => {
    io.remove_tree("out")
    match each(0..3) {
      0 => {}
      1 => io.save("out", "")
      else => make_links([("out", "out")])
    }
  })

  expect code == 125 and has_logged("1 failed") and contents_of("report") == as_printed(Log.lines)
}

test "without --release, no report is written in the tree either" {
  write("early")
  set_times("early", at(5, 5))
  name = each("new", "old", "early", "clamped", "busy")
  code = run_beside("--max-wait 2s --report out/{name} out make", () => {
    write("clamped")
    _writer = if name == "busy" { start_writing("busy") } else { none }
    pause(1m)
  })

  expect code == 125 and has_logged("{cant_write}it's in the tree")
  expect contents_of("out/{name}") == match name {
    "new" => none
    "old" => some("out/old")
    else => some("more")
  }

  expect times_of("out/early") == at(5, 5) and is_clamped("out/clamped")
}

test "a pipe that's hard-linked into the tree counts as in it" {
  file_details.make_pipe("out/pipe", 0o600)
  set_times("pipe", at(5, 5))
  file_details.make_hard_link("out/pipe", "twin")
  expect run("--release --report twin out") == 125 and has_logged("{cant_write}it's in the tree")
}

// The model. Several writers work on three names, and the files are checked between their steps.
type Name = a | b | c

type Step =
  | write(Name)
  | open(Name)
  | close(Name)
  | peek(Name)  // It opens the file for writing, and closes it without a write.
  | stamp(Name, modified: Stamp, accessed: Stamp)
  | rename(Name, Name)
  | remove(Name)
  | pause(Pause)

table Stamp | seconds: Int {
  early     | 5
  on_time   | 1_000_000_000
  late      | 1_000_000_001
  future    | 9_000_000_000
}

table Pause | tenths: Int {
  brief     | 1
  almost    | 9
  long      | 15
  longer    | 25
}

// `times` are those that the build left at `changed_at`.
type Output { times: Times, changed_at: MonotonicTime, writer: io.File? = none }

type Model {
  is_release: Bool,
  outputs: Map<Text, Output> = Map(),
  // When an entry was last added, removed or renamed.
  folder_changed_at: MonotonicTime,
}

fn Model.note_change(edit self, name: Str) {
  output = Output { times: times_of("out/{name}"), changed_at: Clock.monotonic() }
  var writer: io.File? = none
  if @outputs.swap_remove(name) is some(earlier) {
    writer = take earlier.writer
  } else {
    @folder_changed_at = Clock.monotonic()
  }

  @outputs[name] = Output { ..output, writer }
}

fn Model.apply(edit self, step: Step) {
  match step {
    :write(file) => {
      write(file.name)
      @note_change(file.name)
    }
    :open(file) => {
      writer = start_writing(file.name)
      @note_change(file.name)
      @outputs[file.name].writer = writer
    }
    :close(file) => if edit @outputs.get(file.name) is some(output) and output.writer is not none {
      output.writer = none
      output.changed_at = Clock.monotonic()
    }
    // Only the watch shows this, and a little late. So no program could tell that it had happened
    // just as the file fell due (see README.md), and it's left out then.
    :peek(file) => if @outputs.get(file.name) is some(output) and not output.is_falling_due() {
      _ = top().open_to_write(file.name, durable: false)
      @note_change(file.name)
    }
    :stamp(file, modified, accessed) => if @outputs.has(file.name) {
      set_times(file.name, at(modified.seconds, accessed.seconds))
      @note_change(file.name)
    }
    :rename(from, to) => if from != to and @outputs.swap_remove(from.name) is some(output) {
      top().rename(from.name, to.name, durable: false)
      @outputs[to.name] = output
      @note_change(to.name)
      @folder_changed_at = Clock.monotonic()
    }
    :remove(file) => {
      top().remove(file.name, durable: false)
      if @outputs.swap_remove(file.name) is not none { @folder_changed_at = Clock.monotonic() }
    }
    :pause(length) => for _ in 0..length.tenths {
      pause(100ms)
      @check()
    }
  }
}

fn Output.is_falling_due(self) -> Bool { 2s <= Clock.monotonic() - @changed_at <= 2.2s }

fn lowered(times: Times) -> Times {
  limit = FileTime.from_seconds(epoch)
  Times { modified: min(times.modified, limit), accessed: min(times.accessed, limit) }
}

// The quiet interval is one second. A file gets two and a folder one, and the tool gets a fifth of
// a second more to act.
fn Model.check(self) {
  folder_quiet_for = Clock.monotonic() - @folder_changed_at
  if not @is_release or folder_quiet_for < 1s {
    expect not is_dated("out")
  } else if folder_quiet_for > 1.2s {
    expect is_dated("out")
  }

  for name, output in @outputs {
    quiet_for = Clock.monotonic() - output.changed_at
    if output.writer is not none or quiet_for < 1s {
      expect times_of("out/{name}") == output.times
    } else if quiet_for > 2.2s {
      expect times_of("out/{name}") == lowered(output.times)
    }
  }
}

fn check_against_model(steps: [Step], is_release: Bool) {
  var model = Model { is_release, folder_changed_at: Clock.monotonic() }
  (_, code) = tasks.all(
    () => {
      // A release is in its last wait throughout, which this writer keeps going.
      _writer = if is_release { start_writing("old") } else { none }
      pause(1s)
      for step in steps { model.apply(step) }

      if not is_release { Signals.after(0s, :int) }
      model.apply(:pause(:longer))
      for file in Name.all { model.apply(:close(file)) }
    },
    () => run(if is_release { "--release out" } else { "out" }),
  )

  expect code == 0 and is_clamped("out/old") == is_release and is_dated("out") == is_release
  for name, output in model.outputs { expect times_of("out/{name}") == lowered(output.times) }
}

test "matches a simple model" (steps: List<Step>) { check_against_model(steps, is_release: false) }

test "a release matches that model too" (steps: List<Step>) {
  check_against_model(steps, is_release: true)
}

test "a writer closes its file just as the quiet interval ends" {
  interval: List<Step> = [:pause(:brief), :pause(:almost)]
  pauses = if each(false, true) { interval } else { interval + interval }
  check_against_model([Step.open(:b)] + pauses + [:close(:b)], each(false, true))
}

// A second model, of folders. The tree is `work/out`, and `outside` has the same names, so that a
// link which is followed always leads to a late file.
table Level | path: Str {
  above     | "work"
  top       | "work/out"
  below     | "work/out/lib"
}

type FolderStep = fill | remove(Level) | link(Level) | move_away_and_back(Level) | pause(Pause)

// The build runs for 15 s, so these have to be over in 14.
type FolderSteps = List<FolderStep> where it.size <= 5

const outputs: List<Text> = ["work/out/a", "work/out/lib/b"]

// `depth` is how many of the levels are real folders.
fn apply_to_folders(step: FolderStep, edit depth: Int) {
  here = io.Folder.open_to_edit(".")
  match step {
    :fill => {
      if depth < 3 { here.remove(Level.all[depth].path) }
      here.make_folders(Level.below.path)
      for name in outputs { here.open_to_write(name).add("more") }
      depth = 3
    }
    :remove(level) | :link(level) => if Int(level) <= depth {
      here.remove_tree(level.path)
      if step is :link(_) {
        file_details.make_symlink(
          system.any_path("/here/outside/{level.path}"),
          system.any_path(level.path),
        )
      }

      depth = Int(level)
    }
    :move_away_and_back(level) => if Int(level) < depth {
      here.rename(level.path, "aside")
      pause(100ms)
      here.rename("aside", level.path)
    }
    :pause(length) => pause(100ms * length.tenths)
  }
}

test "whatever becomes of the folders, the tree's files are clamped and no others" (
  steps: FolderSteps,
  is_broken: Bool,
  can_watch: Bool,
  is_release: Bool,
) {
  for name in outputs { Fs.files["outside/{name}"] = [] }
  if not can_watch { Fs.max_watches = 0 }
  here = io.Folder.open_to_edit(".")
  outside = (outputs + Level.all.map(level => "{level.path}")).map(name => "outside/{name}")
  untouched = outside.map(name => tree.look(here, name, with_folders: true))
  option = if is_release { "--release" } else { "" }

  var depth = 0
  (_, code) = tasks.all(
    () => {
      pause(1s)
      for step in steps { apply_to_folders(step, edit depth) }
    },
    () => run("{option} work/out slow {if is_broken { "broken" } else { "" }}"),
  )

  expect outside.map(name => tree.look(here, name, with_folders: true)) == untouched
  expect code == if is_broken { 3 } else if depth >= 2 { 0 } else { 125 }
  if is_release and is_broken {
    expect FileControl.set_times_in never called
  } else {
    if depth >= 1 { expect not is_dated("work") }
    if depth >= 2 {
      expect is_clamped("work/out/a") and is_dated("work/out") == is_release
    }

    if depth == 3 {
      expect is_clamped("work/out/lib/b") and is_dated("work/out/lib") == is_release
    }
  }
}
