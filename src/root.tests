import file_details
import system { Disks }
import ./helpers { disk_with }

with Fs, Disk, Disks, FileInfo, FileControl = disk_with(["out/a", "secrets/key"])

test "a folder that's made again is the tree" {
  root = Root.new("out")
  io.remove_tree("out")
  expect root.open() fails io.Error { reason: :missing, .. }
  io.make_folders("out/new")
  expect root.open().list_names() == ["new"]
}

test "a link that's put in the tree's place isn't followed" {
  root = Root.new(if each(true, false) { "out" } else { "out/" })
  io.remove_tree("out")
  file_details.make_symlink("secrets", "out")
  expect root.open() fails io.Error { reason: :link, .. }
}

test "a link that the user named is followed, until it leads somewhere else" {
  file_details.make_symlink("out", "result")
  root = Root.new("result")
  expect root.open().list_names() == ["a"]
  io.remove("result")
  file_details.make_symlink("secrets", "result")
  expect root.open() fails io.Error { reason: :link, .. }
}
