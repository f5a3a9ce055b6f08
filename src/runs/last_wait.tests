// How a run without --release ends, once its build is over.
import file_details
import sockets { Signals }
import ../helpers { at, epoch, is_clamped, set_times, start_writing, top, write }
import ../main { has_logged, pause, run_beside }

with main

test "it waits for a writer that outlives the build" {
  code = run_beside("out make", () => {
    _writer = start_writing("late")
    pause(1h)
    expect FileControl.set_times_in never called
  })

  expect code == 0 and is_clamped("out/late")
}

test "a file that's rewritten while another is awaited is clamped again" {
  code = run_beside("out make", () => {
    write("a")
    _writer = start_writing("late")
    pause(1m)
    expect is_clamped("out/a")
    write("a")
  })

  expect code == 0 and is_clamped("out/a") and has_logged("2 clamped")
}

test "a change that the watch missed is clamped before the tool reports success" {
  Signals.after(10s, :int)
  expect run_beside("out", () => { Fs.files["out/unreported"] = [] }) == 0
  expect is_clamped("out/unreported")
}

test "a file that's rewritten around the last listing, and can't be looked at, is a failure" {
  code = run_beside("out make", () => {
    write("a")
    pause(9s + 1ms * each(0..20))
    write("a")
    Fs.denied = ["out/a"]
  })

  expect code == 125 and has_logged("failed: \"a\": access is denied")
}

test "a change that calls for another listing is a failure, if there's no time for one" {
  code = run_beside("--max-wait 0s out brief", () => {
    pause(0.12s)
    top().remove("old", durable: false)
  })

  expect code == 125
  expect Log.lines == [
    "timeclamp: failed: \"out\": it has changed since it was read",
    "timeclamp: 0 clamped, 0 skipped (0 already early, 0 unchanged, 0 special), 0 still busy, 1 failed",
  ]
}

test "a clamp that failed during the build is tried again at its end" {
  code = run_beside("out make", () => {
    write("a")
    pause(0.5s)
    Fs.denied = ["out/a"]
    pause(1s)
    Fs.denied = []
  })

  expect code == 0 and is_clamped("out/a")
}

test "a daemon whose files come and go unseen doesn't hold up the end" {
  code = run_beside("out brief", () => {
    for _ in 0..100 {
      write("lock")
      top().remove("lock", durable: false)
      pause(10ms)
    }

    expect has_logged("0 clamped")
  })

  expect code == 0
}

test "a named pipe that's always in use doesn't hold up the end" {
  code = run_beside("out brief", () => {
    file_details.make_pipe("out/pipe", 0o600)
    for tick in 0..100 {
      set_times("pipe", at(epoch + tick, epoch + tick))  // Each write to a pipe moves its times.
      pause(10ms)
    }

    expect has_logged("1 special")
  })

  expect code == 0
}

test "a long wait is explained once" {
  code = run_beside("out make", () => {
    _writer = start_writing("log")
    pause(1m)
  })

  expect code == 0 and Log.lines.size == 2
  expect Log.lines[0] == "timeclamp: waiting for 1 to settle, such as log: it's open for writing"
}

test "--max-wait counts from the build's end, and what's busy by then isn't touched" {
  code = run_beside("--max-wait 30s out make", () => {
    _writer = start_writing("open")
    for half_seconds in 2..100 {
      write("restless")
      if half_seconds == 76 { write("done") }
      if half_seconds == 81 { expect has_logged("1 clamped") }
      pause(0.5s)
    }
  })

  expect code == 125 and is_clamped("out/done") and FileControl.set_times_in.calls.size == 1
  expect has_logged("still busy: restless: it hasn't been quiet") and has_logged("2 still busy")
}
