import file_details
import io
import system { Disks }
import tasks
import ./helpers { at, disk_with, set_times, top, write }

with Fs, Disk, Disks, FileInfo, FileControl = disk_with(["out/a", "out/lib/b", "secrets/key"])

fn snapshot(name: Str) -> Snapshot { look(top(), name) else panic("the file is missing") }

test "a listing has the files at every depth, and no folders" {
  listing = list(top())
  expect listing.files.keys() == ["a", "lib/b"] and listing.unreadable.is_empty()
  expect listing.files["lib/b"] == snapshot("lib/b")
}

test "a link is described itself, and nothing is seen through it" {
  file_details.make_symlink("../secrets", "out/link")
  expect list(top()).files.keys() == ["a", "lib/b", "link"]
  expect snapshot("link").kind == :link
  expect look(top(), "link/key") is none
}

test "there's nothing to see of a folder or a missing name" {
  expect look(top(), each("lib", "missing", "missing/c", "a/c")) is none
}

test "a folder that can't be read is reported, and the rest is listed" {
  file_details.chmod("out/lib", 0)
  listing = list(top())
  expect listing.files.keys() == ["a"]
  expect listing.unreadable.map(failure => failure.reason) == [:denied]
  expect look(top(), "lib/b") fails io.Error { reason: :denied, .. }
}

test "with folders, a listing has the top and each that can be read, and none behind a link" {
  for name in ["empty", "locked"] { top().make_folders(name) }
  file_details.chmod("out/locked", 0)
  file_details.make_symlink("..", "out/link")
  listing = list(top(), with_folders: true)
  expect listing.files.keys().sorted() == ["", "a", "empty", "lib", "lib/b", "link"]
  expect listing.unreadable.map(failure => failure.path) == ["locked"]
  expect listing.files[top_name] == look(top(), top_name, with_folders: true)
}

test "a rewrite is a change, even if it puts the size and the times back" {
  set_times("a", at(5, 5))
  first = snapshot("a")
  _ = tasks.sleep(1s)
  expect snapshot("a").is_unchanged_since(first)

  write("a")
  top().open_to_write("a").resize(first.size)
  set_times("a", at(5, 5))
  expect not snapshot("a").is_unchanged_since(first)
}
