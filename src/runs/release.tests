// Runs with --release.
import file_details
import io
import sockets { Signals }
import tasks
import ../helpers {
  at, epoch, is_clamped, is_dated, set_times, start_writing, times_of, top, write,
}
import ../main { build_failed, has_logged, pause, run, run_beside }

with main

test "a release clamps nothing until the build has succeeded, and then old files too" {
  file_details.make_symlink("../secrets", "out/link")
  code = run_beside("--release out make", () => {
    write("new")
    pause(9.9s)
    expect FileControl.set_times_in never called
  })

  expect code == 0 and is_clamped("out/new") and is_clamped("out/old") and is_clamped("out/link")
  expect not is_clamped("secrets/key") and has_logged("0 unchanged")
}

test "a release that fails, is killed or can't start is left as it is, without a wait" {
  (command, expected) = each(
    ("make broken", u8(3)),
    ("make", u8(128 + 15)),
    ("nonesuch", u8(127)),
    ("notes.txt", u8(126)),
  )
  if command == "make" {
    for time in [5s, 5.05s] { Signals.after(time, :term) }
  }

  _writer = start_writing("log")
  start = Clock.monotonic()
  expect run("--release out {command}") == expected and Clock.monotonic() - start < 10.1s
  expect FileControl.set_times_in never called and Watch.open never called
  expect Log.lines.last() == build_failed and not has_logged("skipped")
}

test "a release with no command finishes the tree at once, and fails if there's none" {
  start = Clock.monotonic()
  expect run("--release out") == 0 and is_clamped("out/old")
  expect 1s <= Clock.monotonic() - start < 1.5s
  expect run("--release typo") == 125 and has_logged("failed: \"typo\": no such file or folder")
}

test "a release clamps every folder in the tree, and none above it or behind a link" {
  for name in ["empty", "lib/deep", "early"] { top().make_folders(name) }
  set_times("early", at(5, 5))
  file_details.make_symlink("../secrets", "out/link")
  file_details.make_symlink("out", "result")
  expect run(each("--release out", "--release result")) == 0
  expect is_dated("out")
    and is_dated("out/empty")
    and is_dated("out/lib")
    and is_dated("out/lib/deep")
  expect times_of("out/early").modified.seconds == 5
  expect not is_dated(".") and not is_dated("secrets") and not is_dated("result")
  expect Log.lines == [
    "timeclamp: 6 clamped, 1 skipped (1 already early, 0 unchanged, 0 special), 0 still busy, 0 failed",
  ]
}

test "a folder that changes as the release ends is clamped again" {
  (code, was_running) = tasks.all(
    () => run("--release out"),
    () => {
      pause(1s + 5ms * each(0..50))
      write("lock")
      top().remove("lock", durable: false)
      Log.lines.is_empty()
    },
  )

  expect code == 0 and is_dated("out") == was_running
}

test "a deep tree takes one quiet interval" {
  top().make_folders("d/".repeat(20) + "d")
  start = Clock.monotonic()
  expect run("--release out") == 0 and Clock.monotonic() - start < 1.5s and has_logged("23 clamped")
}

test "a folder that can't be read counts once, as failed" {
  top().make_folders("locked/below")
  file_details.chmod("out/locked", 0)
  expect run("--release out") == 125
  expect Log.lines == [
    "timeclamp: failed: \"locked\": access is denied",
    "timeclamp: 2 clamped, 0 skipped (0 already early, 0 unchanged, 0 special), 0 still busy, 1 failed",
  ]
}

test "a release fails for a pipe with a late modification time, and never touches one" {
  for name in ["late", "early"] { file_details.make_pipe("out/{name}", 0o600) }
  set_times("late", at(epoch + 1, 5))
  set_times("early", at(epoch, epoch + 1))
  expect run("--release out") == 125
  expect times_of("out/late") == at(epoch + 1, 5) and times_of("out/early") == at(epoch, epoch + 1)
  expect Log.lines == [
    "timeclamp: failed: late: it's late, and a pipe, a socket or a device is never clamped",
    "timeclamp: 2 clamped, 1 skipped (0 already early, 0 unchanged, 1 special), 0 still busy, 1 failed",
  ]
}

test "a named pipe that's always in use doesn't hold up a release" {
  file_details.make_pipe("out/pipe", 0o600)
  code = run_beside("--release out", () => {
    for tick in 1..100 {
      set_times("pipe", at(epoch + tick, epoch + tick))
      pause(10ms)
    }

    expect has_logged("1 failed")
  })

  expect code == 125
}

test "messages call the tree's own folder ." {
  expect run("--release --max-wait 0s out") == 125 and has_logged("still busy: .: it hasn't")

  io.remove("out/old")
  FileControl.set_times_in.answer_next(:failed(:denied))
  expect run("--release out") == 125 and has_logged("failed: .: access is denied")

  expect run_beside("--release out make", () => file_details.chmod("out", 0)) == 125
  expect has_logged("failed: \".\": access is denied")
}

test "whichever file call fails, a release only succeeds if the whole tree is early" {
  Fs.files["out/lib/b"] = []
  Fs.failing_calls = [each(0..250)]
  code = run("--release out")
  Fs.failing_calls = []
  is_early =
    is_clamped("out/old") and is_clamped("out/lib/b") and is_dated("out/lib") and is_dated("out")
  expect code == 125 or (code == 0 and is_early)
}
