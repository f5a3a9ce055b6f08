// The options, and which words go to the build.
import io
import sockets { Signals }
import tasks
import ../helpers { at, epoch, is_clamped, times_of, write }
import ../main { has_logged, pause, run, run_beside, run_with }

with main

test "--epoch takes the place of the variable" {
  Env.vars["SOURCE_DATE_EPOCH"] = "nonsense"
  Signals.after(2s, :int)
  expect run_beside("--epoch 77 out", () => write("a")) == 0
  expect times_of("out/a") == at(77, 77)
}

test "a wrong command line exits with 2" {
  expect run(each("", "--epoch=-1 out", "--epoch 1.5 out", "--quiet 0s out", "--quiet 5 out")) == 2
}

test "there has to be an epoch" {
  Env.vars["SOURCE_DATE_EPOCH"] = each("", "-1", "today")
  expect run("out") == 2 and has_logged("SOURCE_DATE_EPOCH")
}

test "--release takes no value" { expect run("--release=yes out") == 2 }

test "the build's options are its own, even without --" {
  expect run("out make build --release --report x -- --help") == 0
  expect Exec.calls == [["make", "build", "--release", "--report", "x", "--", "--help"]]
  expect has_logged("0 clamped, 1 skipped (0 already early, 1 unchanged") and not io.exists("x")
}

// The tool's own words, in each form that it might take them in, and others that a parser might
// drop.
table Word | text: Str {
  release  | "--release"
  report   | "--report"
  joined   | "--report=saved"
  epoch    | "--epoch=7"
  quiet    | "--quiet=1h"
  max_wait | "--max-wait=0s"
  help     | "--help"
  letter   | "-h"
  unknown  | "--jobs"
  dashes   | "--"
  dash     | "-"
  empty    | ""
  spaced   | "a b"
  plain    | "saved"
}

test "the build gets just the words that it was given, and none changes what the tool does" (
  words: List<Word>,
  has_dashes: Bool,
) {
  command = ["make"] + words.map(word => "{word.text}")
  arguments = if has_dashes { ["out", "--"] + command } else { ["out"] + command }
  start = Clock.monotonic()
  (code, _) = tasks.all(
    () => run_with(arguments),
    () => {
      pause(9.5s)
      write("new")
    },
  )

  expect code == 0 and Exec.calls == [command] and Clock.monotonic() - start < 15s
  expect is_clamped("out/new") and not is_clamped("out/old") and not io.exists("saved")
}

test "only one -- is dropped after the tree, and by itself it's no command" {
  expect run("--release {each("out --", "-- out", "-- out --")}") == 0 and Exec.calls.is_empty()
  expect run("out -- -- make") == 127 and has_logged("can't run --")
}

test "an option straight after the tree is a wrong command line" {
  expect run("out {each("--release -- make", "--help", "--quiet 5s", "-j4 make", "-", "---")}") == 2
  expect has_logged("options go before TREE") and Exec.calls.is_empty()
}
