// Clamping files as they're written, without --release.
import io
import ../helpers { is_clamped, is_dated, top, write }
import ../main { has_logged, pause, run, run_beside }

with main

test "it clamps while the build runs, and exits with the build's status" {
  (target, expected) = each(("all", u8(0)), ("broken", u8(3)))
  code = run_beside("out -- make -j4 {target}", () => {
    write("first")
    pause(8.9s)
    expect is_clamped("out/first")
    write("last")
  })

  expect code == expected and is_clamped("out/last") and has_logged("2 clamped")
  expect Exec.calls == [["make", "-j4", "{target}"]]
}

test "a command that can't be run has a shell's exit code" {
  expect run("out nonesuch") == 127 and has_logged("can't run nonesuch")
  expect run("out notes.txt") == 126 and has_logged("can't run notes.txt")
}

test "without --release, no folder is clamped or counted" {
  code = run_beside("out make", () => {
    top().make_folders("lib")
    write("lib/a")
  })

  expect code == 0 and not is_dated("out") and not is_dated("out/lib") and has_logged("1 clamped")
}

test "the build may create the tree, and it's a failure if it never does" {
  expect run("typo make") == 125 and has_logged("failed: \"typo\": no such file or folder")
  io.remove_tree("out")
  code = run_beside("out make", () => {
    io.make_folders("out")
    write("a")
  })

  expect code == 0 and is_clamped("out/a")
}

test "a tree that's a file is refused" { expect run("out/old") == 125 and has_logged("out/old") }

test "whichever file call fails, a success means that every new file was clamped" {
  Fs.failing_calls = [each(0..120)]
  code = run_beside("out brief", () => {
    for path in ["out/a", "out/lib/b"] { Fs.files[path] = [] }
  })

  Fs.failing_calls = []
  expect code == 125 or (code == 0 and is_clamped("out/a") and is_clamped("out/lib/b"))
}
