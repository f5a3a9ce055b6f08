// These are the cases that main.tests can't set up, since the fake disk has no /proc or bind
// mounts.
import system { Disks, FakeLog }
import unix { FakeWatch }
import ./clamp { Rules }
import ./helpers { disk_with, epoch }

with Fs, Disk, Disks, FileInfo, FileControl = disk_with(["out/lib/a", "log"]),
  Watch = FakeWatch.new(),
  Log = FakeLog.new()

fn logging_to(path: Path) -> Follower {
  log = io.stat(path) else panic("the log is missing")
  Follower.start("out", Rules { epoch, quiet: 1s, own_log: id_of(log) })
}

test "the report doesn't go where standard error does, unless that's a device" {
  expect save("log", ["one"], logging_to("log")) fails Refusal.is_log
  expect io.read_text("log") == "log"
  save("/dev/null", ["one"], logging_to("/dev/null"))
}

test "a folder that was listed in the tree is known by any other path" {
  var follower = Follower.start("out", Rules { epoch, quiet: 1s, is_release: true })
  follower.sweep()
  io.rename("out/lib", "mounted")
  expect save("mounted/report", ["one"], follower) fails Refusal.in_release
}
