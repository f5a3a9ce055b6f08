// What signals do to the build and to the last wait.
import sim
import sockets { Signals }
import unix { Terminal }
import ../helpers { at, is_clamped, set_times, start_writing, write }
import ../main { has_logged, pause, run, run_beside }

with main

test "it watches until a signal, and then waits for the last file to settle" {
  Signals.after(2s, each(:int, :term, :hup))
  code = run_beside("--quiet 5s out", () => {
    for name in ["new", "early"] { write(name) }
    set_times("early", at(5, 5))
  })

  expect code == 0 and is_clamped("out/new") and not is_clamped("out/old")
  expect Log.lines == [
    "timeclamp: 1 clamped, 2 skipped (1 already early, 1 unchanged, 0 special), 0 still busy, 0 failed",
  ]
}

test "a second signal ends the wait, and what's still busy is a failure" {
  for time in [2s, 1m] { Signals.after(time, :int) }
  code = run_beside("out", () => {
    _writer = start_writing("log")
    pause(2m)
  })

  expect code == 125 and has_logged("still busy: log: it's open for writing")
  expect FileControl.set_times_in never called
}

test "a signal that's sent twice at once doesn't end the wait" {
  for time in [1.5s, 1.501s] { Signals.after(time, :term) }
  (command_line, expected) = each(("out", u8(0)), ("out make", u8(128 + 15)))
  expect run_beside(command_line, () => write("a")) == expected and is_clamped("out/a")
}

test "a signal's echo doesn't end the wait, though it's only read after a long listing" {
  for time in [1.5s, 1.52s] { Signals.after(time, :term) }
  code = run_beside("out", () => {
    write("a")
    pause(0.51s)
    sim.block_core(0.5s)  // A listing of a large tree holds the core like this.
  })

  expect code == 0 and is_clamped("out/a")
}

type EchoMs = Int where 1 <= it < 100
type BusyMs = Int where 1 <= it <= 400

test "whenever the tool is busy, it takes a later request to end the wait" (
  echo_after: EchoMs,
  busy_after: BusyMs,
  busy_for: BusyMs,
  has_build: Bool,
) {
  for time in [2s, 2s + 1ms * echo_after, 5s] { Signals.after(time, :term) }
  code = run_beside(if has_build { "out make" } else { "out" }, () => {
    _writer = start_writing("log")
    pause(1s + 1ms * busy_after)
    sim.block_core(1ms * busy_for)
    pause(2s)
    expect Log.lines.is_empty()
    pause(1.2s)
    expect has_logged("1 still busy")
  })

  expect code == if has_build { 128 + 15 } else { 125 }
}

test "a signal goes to the build, and what it wrote is still clamped" {
  Signals.after(1.5s, :term)
  expect run_beside("out make", () => write("a")) == 128 + 15
  expect Exec.signals == [:term] and is_clamped("out/a")
}

test "a signal that comes as the build fails doesn't hide the failure" {
  // At a terminal, Ctrl-C isn't passed on, so the build always gets to its own end.
  Terminal.attached = true
  Signals.after(9.99s + 1ms * each(0..30), :int)
  expect run("out make broken") == 3
}

test "Ctrl-C is only passed on if no terminal has sent it to the build" {
  is_at_terminal = each(true, false)
  Terminal.is_terminal.answer_next(is_at_terminal)
  Terminal.is_terminal.answer_next(is_at_terminal)
  Signals.after(1s, :int)
  expect run("out make") == if is_at_terminal { 0 } else { 128 + 2 }
}

test "a release passes on each signal but an echo" {
  for time in [1s, 1.05s, 1.14s, 5s] { Signals.after(time, :term) }
  for _ in 0..3 { Exec.signal.answer_next(:done) }  // The build carries on.
  expect run("--release out make") == 0 and is_clamped("out/old")
  expect Exec.signal.calls.size == 3
}

test "a signal or --max-wait ends a release's last wait" {
  (words, end) = each(("out", 20s), ("out make", 20s), ("--max-wait 3s out make", 13s))
  Signals.after(20s, :int)
  _writer = start_writing("log")
  start = Clock.monotonic()
  expect run("--release {words}") == 125 and end <= Clock.monotonic() - start < end + 0.2s
  expect is_clamped("out/old") and has_logged("still busy: log: it's open for writing")
}
