// These are the cases that main.tests can't set up, since the fake disk has no /proc or bind
// mounts.
import system { Disks, FakeLog }
import unix { FakeWatch }
import ./clamp { Rules }
import ./helpers { disk_with, epoch }

with Fs, Disk, Disks, FileInfo, FileControl = disk_with(["out/lib/a", "log"]),
  Watch = FakeWatch.new(),
  Log = FakeLog.new()

fn logging_to(path: Path, is_error: Bool) -> Follower {
  log = io.stat(path) else panic("the log is missing")
  var rules = Rules { epoch, quiet: 1s }
  if is_error { rules.own_log = id_of(log) } else { rules.own_stdout = id_of(log) }
  Follower.start("out", rules)
}

test "the report doesn't go where standard error or output does, unless that's a device" {
  expect save("log", ["one"], logging_to("log", is_error: true)) fails Refusal.is_log
  expect save("log", ["one"], logging_to("log", is_error: false)) fails Refusal.is_output
  expect io.read_text("log") == "log"
  save("/dev/null", ["one"], logging_to("/dev/null", each(true, false)))
}

test "a folder that was listed in the tree is known by any other path" {
  var follower = Follower.start("out", Rules { epoch, quiet: 1s, is_release: each(true, false) })
  follower.list_tree()
  io.rename(each("out/lib", "out"), "mounted")
  expect save("mounted/report", ["one"], follower) fails Refusal.in_tree
}
