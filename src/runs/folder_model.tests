// A model of folders. The tree is `work/out`, and `outside` has the same names, so that a link
// which is followed always leads to a late file.
import file_details
import io
import system
import tasks
import ../helpers { is_clamped, is_dated, top }
import ../main { Pause, pause, run }
import ../tree

with main

table Level | path: Str {
  above     | "work"
  top       | "work/out"
  below     | "work/out/lib"
}

type FolderStep = fill | remove(Level) | link(Level) | move_away_and_back(Level) | pause(Pause)

// The build runs for 15 s, so these have to be over in 14.
type FolderSteps = List<FolderStep> where it.size <= 5

const outputs: List<Text> = ["work/out/a", "work/out/lib/b"]

// `depth` is how many of the levels are real folders.
fn apply_to_folders(step: FolderStep, edit depth: Int) {
  here = io.Folder.open_to_edit(".")
  match step {
    :fill => {
      if depth < 3 { here.remove(Level.all[depth].path) }
      here.make_folders(Level.below.path)
      for name in outputs { here.open_to_write(name).add("more") }
      depth = 3
    }
    :remove(level) | :link(level) => if Int(level) <= depth {
      here.remove_tree(level.path)
      if step is :link(_) {
        file_details.make_symlink(
          system.any_path("/here/outside/{level.path}"),
          system.any_path(level.path),
        )
      }

      depth = Int(level)
    }
    :move_away_and_back(level) => if Int(level) < depth {
      here.rename(level.path, "aside")
      pause(100ms)
      here.rename("aside", level.path)
    }
    :pause(length) => pause(100ms * length.tenths)
  }
}

test "whatever becomes of the folders, the tree's files are clamped and no others" (
  steps: FolderSteps,
  is_broken: Bool,
  can_watch: Bool,
  is_release: Bool,
) {
  for name in outputs { Fs.files["outside/{name}"] = [] }
  if not can_watch { Fs.max_watches = 0 }
  here = io.Folder.open_to_edit(".")
  outside = (outputs + Level.all.map(level => "{level.path}")).map(name => "outside/{name}")
  untouched = outside.map(name => tree.look(here, name, with_folders: true))
  option = if is_release { "--release" } else { "" }

  var depth = 0
  (_, code) = tasks.all(
    () => {
      pause(1s)
      for step in steps { apply_to_folders(step, edit depth) }
    },
    () => run("{option} work/out slow {if is_broken { "broken" } else { "" }}"),
  )

  expect outside.map(name => tree.look(here, name, with_folders: true)) == untouched
  expect code == if is_broken { 3 } else if depth >= 2 { 0 } else { 125 }
  if is_release and is_broken {
    expect FileControl.set_times_in never called
  } else {
    if depth >= 1 { expect not is_dated("work") }
    if depth >= 2 {
      expect is_clamped("work/out/a") and is_dated("work/out") == is_release
    }

    if depth == 3 {
      expect is_clamped("work/out/lib/b") and is_dated("work/out/lib") == is_release
    }
  }
}
