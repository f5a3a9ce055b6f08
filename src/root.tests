import file_details
import system { Disks }
import ./helpers { disk_with }

with Fs, Disk, Disks, FileInfo, FileControl = disk_with(["out/a", "secrets/out/key"])

// Seven ways to name the folder `out`.
fn spelling(index: Int) -> Setting {
  spellings: List<Setting> = [
    "out", "out/", "out/.", "./out//./", "/here/out", "../here/out", "secrets/../out",
  ]
  spellings[index]
}

fn replace_with_link(path: Path, target: Path) {
  io.remove_tree(path)
  file_details.make_symlink(target, path)
}

test "a folder that's made again is the tree" {
  root = Root.new(spelling(each(0..7)))
  io.remove_tree("out")
  expect root.open() fails io.Error { reason: :missing, .. }
  io.make_folders("out/new")
  expect root.open().list_names() == ["new"]
}

test "a link that's put in the tree's place isn't followed" {
  root = Root.new(spelling(each(0..7)))
  replace_with_link("out", "secrets")
  expect root.open() fails io.Error { reason: :link, .. }
}

test "a link that the user named is followed, until it leads somewhere else" {
  file_details.make_symlink("out", "result")
  root = Root.new("result")
  expect root.open().list_names() == ["a"]
  io.remove("result")
  file_details.make_symlink("secrets", "result")
  expect root.open() fails io.Error { reason: :link, .. }
}

test "a link that's put above the tree isn't followed, whatever was there at the start" {
  io.make_folders(each("elsewhere", "work", "work/out"))
  root = Root.new("work/out")
  replace_with_link("work", "secrets")
  expect root.open() fails io.Error { reason: :link, .. }
}

test "a tree may be created below a link that the user named" {
  file_details.make_symlink("out", "work")
  root = Root.new("work/new/dist")
  io.make_folders("out/new/dist/lib")
  expect root.open().list_names() == ["lib"]
}

test "a link that the user named doesn't lead on through a new one" {
  file_details.make_symlink("out", "result")
  root = Root.new("result")
  replace_with_link("out", "secrets")
  expect root.open() fails io.Error { reason: :link, .. }
}

test "a folder may take the place of any link that the user named" {
  file_details.make_symlink("out", "work")
  file_details.make_symlink("../secrets", "out/dist")
  root = Root.new("work/dist")
  io.remove(each("work", "work/dist"))
  io.make_folders("work/dist/new")
  expect root.open().list_names() == ["new"]
}

test "a .. climbs from where a link leads" {
  file_details.make_symlink("secrets/out", "link")
  root = Root.new("link/../out")
  expect root.open().list_names() == ["key"]
  replace_with_link("link", "out")
  expect root.open() fails io.Error { reason: :link, .. }
}

test "a .. may follow a folder that the build makes, but not a link that it makes" {
  root = Root.new("work/../out")
  io.make_folders("work")
  expect root.open().list_names() == ["a"]
  replace_with_link("work", "secrets/out")
  expect root.open() fails io.Error { reason: :link, .. }
}

test "the tree may be the working folder, or the top of the disk" {
  expect Root.new(".").open().list_names() == ["out", "secrets"]
  expect Root.new("/").open().list_names().has("here")
  expect Root.new("../..").open().list_names().has("here")
}

test "the folders above the tree needn't be readable" {
  file_details.chmod("secrets", 0o100)
  expect Root.new("secrets/out").open().list_names() == ["key"]
}

test "a link that leads nowhere at the start is refused" {
  file_details.make_symlink("nowhere", "work")
  expect Root.new(each("work", "work/out")) fails io.Error { reason: :missing, .. }
}

test "only the names on the tree's path are looked at" {
  file_details.make_symlink("secrets", "link")
  _ = Root.new("link/./out/new")
  looks =
    Fs.stat_path.calls.map(call => if call.args.at is :path(path) { path.display() } else { "?" })
  expect looks == ["./link", "./link/out", "./link/out/new"]
  expect Disk.real_path.calls.map(call => call.args.path.display()) == ["./link"]
}
