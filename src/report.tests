// These are the cases that runs/report.tests can't set up, since the fake disk has no /proc or bind
// mounts.
import system { Disks, FakeLog }
import unix { FakeWatch }
import ./clamp { Rules }
import ./helpers { disk_with, epoch }

with Fs, Disk, Disks, FileInfo, FileControl = disk_with(["out/lib/a", "log"]),
  Watch = FakeWatch.new(),
  Log = FakeLog.new()

fn follow(is_release: Bool = false) -> Follower {
  Follower.start("out", Rules { epoch, quiet: 1s, is_release }, OwnFiles {})
}

fn writing_to(path: Path, is_stderr: Bool) -> OwnFiles {
  id = tree.id_of(io.stat(path) else panic("the file is missing"))
  if is_stderr { OwnFiles { stderr: id } } else { OwnFiles { stdout: id } }
}

test "the report doesn't go where standard error or output does, unless that's a device" {
  follower = follow()
  expect save("log", ["one"], follower, writing_to("log", is_stderr: true)) fails Refusal.is_stderr
  expect save("log", ["one"], follower, writing_to("log", is_stderr: false)) fails Refusal.is_stdout
  expect io.read_text("log") == "log"
  save("/dev/null", ["one"], follower, writing_to("/dev/null", each(true, false)))
}

test "a folder that was listed in the tree is known by any other path" {
  var follower = follow(is_release: each(true, false))
  follower.list_tree()
  io.rename(each("out/lib", "out"), "mounted")
  expect save("mounted/report", ["one"], follower, OwnFiles {}) fails Refusal.in_tree
}
