import file_details
import sim
import system { Disks, FakeLog }
import unix { FakeWatch }
import ./clamp { Verdict }
import ./helpers {
  at, disk_with, epoch, is_clamped, is_dated, set_times, start_writing, top, write,
}

with Fs, Disk, Disks, FileInfo, FileControl = disk_with(["out/old", "secrets/key"]),
  Watch = FakeWatch.new(),
  Log = FakeLog.new()

// A file is first checked for writers after one quiet interval, and clamped after another.
fn start() -> Follower {
  Follower.start("out", Rules { epoch, quiet: 2s }, OwnFiles {})
}

fn Follower.run_for(edit self, time: Duration) {
  end = Clock.monotonic() + time
  while Clock.monotonic() < end { @advance(@wait()) }
}

fn Follower.verdict(self, name: Str) -> Verdict? { @files.done.get(name)?.verdict }

test "new files are clamped once, at any depth, and an old one is left alone" {
  var follower = start()
  top().make_folders("lib/deep")
  for name in ["a", "lib/deep/b"] { write(name) }

  follower.run_for(3.9s)
  expect FileControl.set_times_in never called
  follower.run_for(10s)
  expect is_clamped("out/a") and is_clamped("out/lib/deep/b") and not is_clamped("out/old")
  expect FileControl.set_times_in.calls.size == 2 and follower.files.is_settled()
}

test "a file is clamped again after it's rewritten or touched" {
  var follower = start()
  write("old")
  follower.run_for(5s)
  expect is_clamped("out/old")

  if each(true, false) { write("old") } else { set_times("old", at(epoch + 9, epoch + 9)) }
  follower.run_for(3.9s)
  expect not is_clamped("out/old")
  follower.run_for(1s)
  expect is_clamped("out/old")
}

test "a file is clamped only after its writer closes it" {
  var follower = start()
  writer = start_writing("a")
  follower.run_for(11s)
  _ = take writer
  follower.run_for(3.9s)
  expect not is_clamped("out/a")
  follower.run_for(1s)
  expect is_clamped("out/a")
  expect before FileControl.set_times_in(_, _, _, _) {
    FileInfo.has_writer_in returned :yes and last FileInfo.has_writer_in returned :no
  }
}

test "a close that the watch hasn't reported yet still gets its quiet interval" {
  var follower = start()
  writer = start_writing("a")
  follower.run_for(3.9s)
  _ = tasks.sleep(0.2s)
  _ = take writer
  follower.advance([])
  expect FileControl.set_times_in never called
}

test "a writer that comes and goes without a trace starts the interval again" {
  var follower = start()
  write("a")
  follower.run_for(3.9s)
  _ = top().open_to_write("a", durable: false)
  follower.run_for(3.9s)
  expect FileControl.set_times_in never called
  follower.run_for(1s)
  expect is_clamped("out/a")
}

test "a file that changes between falling due and its turn waits again" {
  // Between batches the watch gets 1 ms, and the fake one would take 2 ms to answer.
  sim.set_max_delay(0ms)
  var follower = start()
  for index in 0..scheduler.batch_size + 2 { write("f{index}") }
  while FileControl.set_times_in never called { follower.advance(follower.wait()) }

  [reopened, removed] =
    copy follower.scheduler.due else panic("two files are left for the next batch")
  _ = top().open_to_write(reopened, durable: false)
  top().remove(removed, durable: false)
  follower.run_for(3.9s)
  expect not is_clamped("out/{reopened}") and not follower.files.has_file(removed)
  follower.run_for(1s)
  expect is_clamped("out/{reopened}") and follower.files.is_settled()
}

test "a file that's renamed is clamped under its new name" {
  var follower = start()
  write("a.tmp")
  follower.run_for(each(1s, 7s))
  top().rename("a.tmp", "a")
  follower.run_for(5s)
  expect is_clamped("out/a") and follower.verdict("a") == :clamped
  expect follower.files.done.keys().sorted() == ["a", "old"]
}

test "two names of one file don't keep waking each other" {
  var follower = start()
  write("a")
  file_details.make_hard_link("out/a", "out/b")
  follower.run_for(11s)
  expect follower.files.is_settled() and FileControl.set_times_in.calls.size == 1
  expect follower.verdict("a") == :clamped and follower.verdict("b") == :clamped
}

test "a writer's close by one name starts the interval again for the other" {
  var follower = start()
  write("a")
  file_details.make_hard_link("out/a", "out/b")
  follower.run_for(3.9s)
  _ = top().open_to_write("b", durable: false)
  follower.run_for(3.9s)
  expect FileControl.set_times_in never called
  follower.run_for(1s)
  expect is_clamped("out/a")
}

// Someone opens the file for writing by one of its names, and then there's a pause.
data Visit { name: Alias, writes: Bool, pause: Tenths }
type Alias = a | b | c
type Tenths = Int where 1 <= it <= 19
type Visits = List<Visit> where it.size <= 6

test "a file is left in peace until it's quiet, whichever of its names are used" (
  visits: Visits,
  is_release: Bool,
) {
  io.remove("out/old")
  var follower = Follower.start("out", Rules { epoch, quiet: 2s, is_release }, OwnFiles {})
  follower.run_for(0.1s)
  write("a")
  for name in ["b", "c"] { file_details.make_hard_link("out/a", "out/{name}") }

  for visit in visits {
    name = visit.name.name
    if visit.writes { write(name) } else { _ = top().open_to_write(name, durable: false) }
    follower.run_for(100ms * visit.pause)
    expect not is_clamped("out/a") and FileInfo.has_writer_in never called
  }

  follower.run_for(4.2s)
  expect is_clamped("out/a")
}

test "nothing is clamped through a link to a folder" {
  var follower = start()
  file_details.make_symlink("../secrets", "out/link")
  follower.run_for(1s)
  follower.list_tree()
  follower.run_for(5s)
  expect is_clamped("out/link") and not is_clamped("secrets/key")
}

test "when events are lost, a listing finds the files" {
  var follower = start()
  Fs.files["out/unreported"] = []
  follower.advance([Change { id: -1, kind: :events_lost }])
  follower.run_for(5s)
  expect is_clamped("out/unreported") and not is_clamped("out/old")
}

test "a tree that's removed and made again is still followed" {
  var follower = start()
  write("a")
  follower.run_for(1s)
  io.remove_tree("out")
  follower.run_for(each(0s, 5s))
  io.make_folders("out")
  write("old")
  follower.run_for(5s)
  expect is_clamped("out/old")

  write("b")
  follower.run_for(5s)
  expect is_clamped("out/b") and follower.unreadable.is_empty()
  expect follower.files.done.keys().sorted() == ["b", "old"]
}

test "a tree is found again after the folder above it is replaced" {
  io.make_folders("work/out")
  var follower = Follower.start("work/out", Rules { epoch, quiet: 2s }, OwnFiles {})
  io.rename("work", "backup")
  io.make_folders("work/out")
  io.save("work/out/a", "text")
  follower.run_for(5s)
  expect is_clamped("work/out/a")
}

test "with too few watches, the tree is polled instead" {
  Fs.max_watches = each(0, 1)
  var follower = start()
  top().make_folders("lib")
  follower.run_for(1s)
  write("lib/a")
  follower.run_for(3.9s)
  expect not is_clamped("out/lib/a")
  follower.run_for(2s)
  expect is_clamped("out/lib/a") and not is_clamped("out/old") and Log.lines.size == 1
}

test "without a watch, a second listing finds a file that was rewritten behind the first" {
  Fs.max_watches = 0
  var follower = start()
  before = file_details.metadata_in(top(), "old") else panic("the file is missing")
  write("old")
  FileInfo.stat_of.answer_next(:ok(before))
  expect not follower.try_to_finish() and follower.files.waiting.keys() == ["old"]
}

test "a file isn't taken for closed while the system can't tell" {
  var follower = start()
  writer = start_writing("a")
  FileInfo.has_writer_in.answer_next(:unknown)
  follower.run_for(3.9s)
  _ = tasks.sleep(0.3s)
  _ = take writer
  follower.advance([])
  expect FileControl.set_times_in never called
  follower.run_for(5s)
  expect is_clamped("out/a")
}

test "if the system can never tell, a late file fails and an early one is skipped" {
  var follower = start()
  for name in ["late", "early"] { write(name) }
  set_times("early", at(5, 5))
  for _ in 0..4 { FileInfo.has_writer_in.answer_next(:unknown) }

  follower.run_for(5s)
  expect follower.verdict("late") == :failed(:writers_unknown) and not is_clamped("out/late")
  expect follower.verdict("early") == :already_early
}

test "an old file is left alone after the tree couldn't be opened for a moment" {
  var follower = start()
  Fs.denied = ["out"]
  follower.run_for(0.1s)
  Fs.denied = []
  follower.run_for(5s)
  expect not is_clamped("out/old") and follower.verdict("old") == :unchanged
}

// Ways for the tool to lose sight of the files for a while.
table Spot | path: Str {
  top      | "out"
  folder   | "out/lib"
  file     | "out/lib/kept"
}

// How soon the tool learns of a copy: after it has gone, a change at a time, or in time to clamp
// it.
type Pace = never_seen | lagging | prompt | patient

type Mishap =
  | deny(Spot)
  | lock(Spot)
  | move_away(Spot)
  | fail_one_look
  | stand_in(Spot, Pace)  // A copy takes the folder's place.
  | new_tree              // The folder is moved into a new tree.

type Mishaps = List<(Mishap, Bool)> where it.size <= 4

fn Follower.go_through(edit self, mishap: Mishap, lists: Bool) {
  here = io.Folder.open_to_edit(".")
  match mishap {
    :deny(spot) => Fs.denied = [spot.path]
    // To lock or move the file itself would change it.
    :lock(:file) | :move_away(:file) | :stand_in(:file, _) => return
    :stand_in(spot, pace) => return @go_through_copy(spot, pace, lists)
    :new_tree => {
      here.rename("out", "aside")
      here.make_folders("out")
      @run_for(0.2s)
      here.rename("aside/lib", "out/lib")
    }
    :lock(spot) => file_details.set_metadata(here, spot.path, mode: 0)
    :move_away(spot) => here.rename(spot.path, "aside")
    :fail_one_look => FileInfo.stat_of.answer_next(:failed(:too_many))
  }

  if lists { @list_tree() }
  @run_for(0.2s)

  match mishap {
    :deny(_) => Fs.denied = []
    :lock(spot) => file_details.set_metadata(here, spot.path, mode: 0o755)
    :move_away(spot) => here.rename("aside", spot.path)
    :new_tree => {
      here.rename("out/lib", "aside/lib")
      here.rename("aside", "out")
    }
    :fail_one_look | :stand_in(_, _) => {}
  }

  @run_for(0.2s)
}

fn Follower.go_through_copy(edit self, spot: Spot, pace: Pace, lists: Bool) {
  here = io.Folder.open_to_edit(".")
  here.rename(spot.path, "aside")
  here.make_folders("out/lib")
  if pace is not :never_seen { @run_for(0.2s) }

  write("lib/kept")
  unread = if pace is :lagging { @wait() } else { [] }
  if pace is :prompt | :patient {
    @run_for(if pace is :patient { 5s } else { 0.2s })
  }

  if lists { @list_tree() }

  write("lib/kept")
  here.remove_tree(spot.path)
  here.rename("aside", spot.path)
  for change in unread { @advance([change]) }

  @run_for(0.2s)
}

test "whatever hides the files for a while, just those that changed are clamped" (
  mishaps: Mishaps,
  can_watch: Bool,
) {
  for name in ["kept", "written", "reopened", "reopened_later"] { Fs.files["out/lib/{name}"] = [] }
  if not can_watch { Fs.max_watches = 0 }
  var follower = start()
  write("lib/written")
  _ = top().open_to_write("lib/reopened", durable: false)
  follower.run_for(0.1s)

  for (mishap, lists) in mishaps { follower.go_through(mishap, lists) }

  _ = top().open_to_write("lib/reopened_later", durable: false)
  follower.retry_failures()
  follower.list_tree()
  follower.run_for(5s)
  expect not is_clamped("out/old") and follower.verdict("old") == :unchanged
  expect not is_clamped("out/lib/kept") and follower.verdict("lib/kept") == :unchanged
  expect is_clamped("out/lib/written") and is_clamped("out/lib/reopened") == can_watch
  expect is_clamped("out/lib/reopened_later") == can_watch
}

// Starts as if `change` came after the watch began, but before the first listing got to its file.
fn start_during(change: fn() fails io.Error) -> Follower {
  watcher = Watcher.start("out", top())
  change()
  var follower = start()
  follower.watcher = watcher
  follower
}

test "a file that's moved in during the first listing is new" {
  var follower = start_during(() => io.rename("secrets/key", "out/a"))
  follower.run_for(5s)
  expect is_clamped("out/a") and not is_clamped("out/old")
}

type Edit = write | reopen | stamp | chmod | replace | symlink | hard_link

fn apply(change: Edit) {
  if change is :symlink | :hard_link { io.remove("out/old") }
  match change {
    :write => write("old")
    :reopen => _ = top().open_to_write("old", durable: false)
    :stamp => set_times("old", at(epoch + 9, epoch + 9))
    :chmod => file_details.chmod("out/old", 0o700)
    :replace => io.rename("secrets/key", "out/old")
    :symlink => file_details.make_symlink("../secrets/key", "out/old")
    :hard_link => file_details.make_hard_link("secrets/key", "out/old")
  }
}

test "every kind of change counts, from the moment that the watch begins" {
  change = each(Edit.all)
  is_during_start = each(true, false)
  var follower = if is_during_start { start_during(() => apply(change)) } else { start() }
  if not is_during_start { apply(change) }
  follower.run_for(5s)
  expect is_clamped("out/old")
}

test "so do the files of a folder that's made, moved in or renamed" {
  Fs.files["out/staged/key"] = []
  origin: Path? = each(none, "secrets", "out/staged")
  var follower = start_during(() => {
    if origin is some(folder) { return io.rename(folder, "out/lib") }
    top().make_folders("lib")
    write("lib/key")
  })

  follower.run_for(5s)
  expect is_clamped("out/lib/key") and not is_clamped("out/old")
}

// A release's follower, as its last wait begins. The tree has `lib/a` and `lib/sub`.
fn start_release() -> Follower {
  top().make_folders("lib/sub")
  write("lib/a")
  var follower = Follower.start("out", Rules { epoch, quiet: 2s, is_release: true }, OwnFiles {})
  follower.list_tree()
  follower
}

type FolderEdit = add | add_and_remove | add_folder | remove | rename | move_in | move_out | chmod

// Changes the folder, whose entry `entry` is a file.
fn apply_to_folder(change: FolderEdit, folder: Str, entry: Str) {
  here = io.Folder.open_to_edit(".")
  match change {
    :add => here.save("{folder}/new", "text")
    :add_and_remove => {
      here.save("{folder}/new", "text")
      here.remove("{folder}/new")
    }
    :add_folder => here.make_folders("{folder}/new")
    :remove => here.remove("{folder}/{entry}")
    :rename => here.rename("{folder}/{entry}", "{folder}/new")
    :move_in => here.rename("secrets/key", "{folder}/new")
    :move_out => here.rename("{folder}/{entry}", "secrets/new")
    :chmod => file_details.set_metadata(here, folder, mode: 0o700)
  }
}

test "each kind of change starts a folder's interval again" {
  (folder, entry) = each(("out", "old"), ("out/lib", "a"))
  var follower = start_release()
  follower.run_for(1.9s)
  apply_to_folder(each(FolderEdit.all), folder, entry)
  follower.run_for(1.9s)
  expect not is_dated(system.any_path(folder)) and is_dated("out/lib/sub")
  follower.run_for(0.4s)
  expect is_dated(system.any_path(folder))
}

test "the watch alone shows that a folder has changed since its clamp" {
  (folder, entry) = each(("out", "old"), ("out/lib", "a"))
  var follower = start_release()
  follower.run_for(3s)
  expect follower.files.is_settled()

  apply_to_folder(each(FolderEdit.all), folder, entry)
  follower.advance(follower.wait())
  expect not follower.files.is_settled()
  follower.run_for(2.3s)
  expect is_dated(system.any_path(folder))
  expect follower.verdict(tree.top_name) == :clamped and follower.verdict("lib") == :clamped
}

test "a folder's interval starts again even if its times don't show the new entry" {
  var follower = start_release()
  follower.run_for(1.9s)
  follower.advance([Change { id: 1, kind: :removed, name: copy "lib/brief".bytes }])
  follower.run_for(1.9s)
  expect not is_dated("out/lib") and is_dated("out")
}

test "a busy file doesn't hold up its folder" {
  var follower = start_release()
  _writer = start_writing("old")
  for _ in 0..5 {
    write("lib/a")
    follower.run_for(0.5s)
  }

  expect is_dated("out") and is_dated("out/lib")
  expect follower.files.waiting.keys().sorted() == ["lib/a", "old"]
}

test "an early pipe that turns late after a listing calls for one more, and only one" {
  file_details.make_pipe("out/pipe", 0o600)
  set_times("pipe", at(5, 5))
  var follower = start_release()
  follower.run_for(3s)

  for seconds in [1, 2] {
    follower.list_tree()
    set_times("pipe", at(epoch + seconds, 5))
    follower.advance(follower.wait())
    expect follower.is_listing_current == (seconds == 2) and follower.files.is_settled()
  }

  expect follower.verdict("pipe") == :failed(:late_special)
}

test "a release's last listing is out of date if a pipe turns late just after it" {
  file_details.make_pipe("out/pipe", 0o600)
  set_times("pipe", at(5, 5))
  var follower = start_release()
  follower.run_for(3s)

  (is_finished, _) = tasks.all(
    () => follower.try_to_finish(),
    () => {
      _ = tasks.sleep(20ms)
      set_times("pipe", at(epoch + 1, 5))
    },
  )

  expect not is_finished and follower.gaps() == [:outdated(".")] and follower.unreadable.is_empty()
  expect follower.try_to_finish() and follower.gaps().is_empty()
}
