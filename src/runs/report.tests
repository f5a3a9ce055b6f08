// Runs with --report: first what's saved and when, and then where it may go.
import file_details
import io
import system
import ../helpers {
  at, epoch, is_clamped, is_dated, set_times, start_writing, times_of, top, write,
}
import ../main { build_failed, has_logged, pause, run, run_beside }
import ../tree

with main

const cant_write = "timeclamp: can't write the report: "
const last_report = "the last report\n".repeat(20)

fn contents_of(path: Str) -> Text? { Fs.files.get(path)?.utf8_lossy() }

fn as_printed(lines: [Text]) -> Text { lines.join("\n") + "\n" }

fn listing() -> Map<Text, tree.Snapshot> { tree.list(top(), with_folders: true).files }

fn make_links(links: [(Str, Str)]) {
  for (name, target) in links {
    file_details.make_symlink(system.any_path(target), system.any_path(name))
  }
}

test "the report is replaced at the end, by the closing lines and no earlier message" {
  Fs.files["report"] = last_report.bytes
  code = run_beside("{each("", "--release")} --max-wait 8s --report report out make", () => {
    _writer = start_writing("log")
    write("odd\nname")
    Fs.denied = ["out/odd\nname"]
    pause(16s)
    expect contents_of("report") == last_report
    pause(2s)
  })

  expect code == 125 and Log.lines.size == 4 and Log.lines[0].contains("waiting for 1")
  expect has_logged("1 still busy, 1 failed")
    and contents_of("report") == as_printed(Log.lines[1..])
}

test "a release that fails reports just that" {
  (command, expected) = each(("make broken", u8(3)), ("nonesuch", u8(127)))
  expect run("--release --report report out {command}") == expected
  expect contents_of("report") == "{build_failed}\n" and Log.lines.last() == build_failed
}

test "the build may make the report's folder" {
  expect run_beside("--report logs/report out make", () => io.make_folders("logs")) == 0
  expect contents_of("logs/report") == as_printed(Log.lines)
}

test "a run with no closing lines writes no report" {
  Fs.files["report"] = last_report.bytes
  (words, expected) = each(("--epoch soon out", u8(2)), ("out/old", u8(125)))
  expect run("--report report {words}") == expected and contents_of("report") == last_report
}

test "a report that can't be written spoils a success, and changes nothing else" {
  file_details.make_pipe("pipe", 0o600)
  (file, reason) = each(
    ("missing/report", "no such file or folder"),
    ("secrets", "it's a folder"),
    ("pipe", "it's a pipe, a socket or a device that can't be used here"),
  )
  (target, expected) = each(("all", u8(125)), ("broken", u8(3)))
  expect run_beside("--report {file} out make {target}", () => write("a")) == expected
  expect is_clamped("out/a") and not io.exists("missing")
  expect Log.lines == [
    "timeclamp: 1 clamped, 1 skipped (0 already early, 1 unchanged, 0 special), 0 still busy, 0 failed",
    "{cant_write}\"{file}\": {reason}",
  ]
}

test "a full disk leaves the last report, and no other file" {
  Fs.files["report"] = last_report.bytes
  names = io.list_names(".")
  Fs.free_bytes = 10
  expect run("--release --report report out") == 125 and has_logged("the disk is full")
  expect contents_of("report") == last_report and io.list_names(".") == names
}

test "whichever file call fails, the report is whole, and a success means that it's this run's" {
  Fs.files["report"] = last_report.bytes
  Fs.failing_calls = [each(0..250)]
  code = run("--release --report report out")
  Fs.failing_calls = []
  closing = Log.lines.filter(line => line.contains("failed") and not line.starts_with(cant_write))
  if has_logged(cant_write) or closing.is_empty() {
    expect code == 125
    expect contents_of("report") == last_report or contents_of("report") == as_printed(closing)
  } else {
    expect contents_of("report") == as_printed(closing)
  }
}

test "a report says that the tree is gone, whatever is in its place" {
  code = run_beside("{each("", "--release")} --report report out/lib make", () => {
    io.remove_tree("out")
    match each(0..3) {
      0 => {}
      1 => io.save("out", "")
      else => make_links([("out", "out")])
    }
  })

  expect code == 125 and has_logged("1 failed") and contents_of("report") == as_printed(Log.lines)
}

test "no report is written in the tree, however that's spelled" {
  top().make_folders("lib")
  make_links([("alias", "out/lib"), ("dangling", "alias/../new"), ("secrets/up", "/here/out/old")])
  file = each(
    "out/new",
    "out/old",
    "/here/out/lib/new",
    "secrets/../out/./new",
    "alias/new",
    "alias/../new",
    "dangling",
    "secrets/up",
  )
  (target, expected) = each(("all", u8(125)), ("broken", u8(3)))
  mode = each("", "--release")
  before = listing()
  expect run("{mode} --report {file} out make {target}") == expected
  expect Log.lines.last() == "{cant_write}it's in the tree, which it would leave late"
  expect contents_of("out/old") == "out/old" and listing().size == before.size

  // The tree is as it would be without the report.
  is_released = mode == "--release" and target == "all"
  for name, now in listing() {
    expect if is_released { not now.is_late(epoch) } else { now.is_unchanged_since(before[name]) }
  }
}

test "no report replaces a file in the tree, whether it's new, old, early, clamped or busy" {
  write("early")
  set_times("early", at(5, 5))
  name = each("new", "old", "early", "clamped", "busy")
  code = run_beside("{each("", "--release")} --max-wait 2s --report out/{name} out make", () => {
    write("clamped")
    _writer = if name == "busy" { start_writing("busy") } else { none }
    pause(1m)
  })

  expect code == 125 and has_logged("{cant_write}it's in the tree")
  expect contents_of("out/{name}") == match name {
    "new" => none
    "old" => some("out/old")
    else => some("more")
  }

  expect times_of("out/early") == at(5, 5) and is_clamped("out/clamped")
}

test "a path that only passes through the tree, or looks like it, is outside it" {
  make_links([("result", "out"), ("latest", "secrets/../report")])
  file_details.make_hard_link("out/old", "twin")
  (file, saved) = each(
    ("out.txt", "out.txt"),
    ("out/../report", "report"),
    ("result/../report", "report"),
    ("latest", "report"),
    ("twin", "twin"),
  )
  expect run("--release --report {file} {each("out", "result")}") == 0
  expect is_clamped("out/old") and is_dated("out") and io.read_text("out/old") == "out/old"
  expect contents_of(saved) == as_printed(Log.lines)
}

test "the report follows no link in the tree" {
  make_links([("out/key", "../secrets/key"), ("out/away", "../secrets"), ("latest", "out/key")])
  file_details.make_hard_link("out/key", "secrets/twin")
  file = each("out/key", "out/away/key", "out/away/../report", "latest", "secrets/twin")
  expect run("{each("", "--release")} --report {file} out make") == 125
  expect Log.lines.last() == "{cant_write}its path has a link that's in the tree"
  expect contents_of("secrets/key") == "secrets/key" and not io.exists("report")
}

test "nor does it follow one that has taken the tree's place" {
  code = run_beside("{each("", "--release")} --report out/report out make", () => {
    io.remove_tree("out")
    make_links([("out", "secrets")])
  })

  expect code == 125 and has_logged(cant_write) and not io.exists("secrets/report")
}

test "a loop of links is no place for a report" {
  make_links([("a", "b"), ("b", "a")])
  expect run("--release --report a out") == 125 and has_logged(cant_write)
}

test "a pipe that's hard-linked into the tree counts as in it" {
  file_details.make_pipe("out/pipe", 0o600)
  set_times("pipe", at(5, 5))
  file_details.make_hard_link("out/pipe", "twin")
  expect run(each("--release --report twin out", "--report twin out make")) == 125
  expect has_logged("{cant_write}it's in the tree")
}
