// Follows the output tree, and clamps its files as they settle. The watcher reports changes,
// `updates` enters them in the ledger, and the scheduler tries the files that fall due there.
//
// The watch makes the clamps prompt. It misses reads, writes through a memory map and writes by
// another hard link, so a run ends with a listing, which looks at every file.
import file_watch { TreeWatch }
import io
import system { Setting }
import tasks
import unix { Change }
import ./clamp { Rules }
import ./descriptors { OwnFiles }
import ./ledger { Ledger }
import ./root { Root }
import ./scheduler { Scheduler }
import ./tree { FileId }
import ./updates
import ./watcher { Watcher }

// How often the scheduler looks for files that are due.
const tick = 50ms

// The kernel merges the repeats of an event that hasn't been read. Without this pause before each
// read, a build's every small write would wake this tool.
const gathering_time = 5ms

pub type Follower {
  pub readonly root: Root,
  watcher: Watcher = Watcher.detached(),
  pub readonly files: Ledger,
  scheduler: Scheduler = Scheduler.new(),
  // What the last listing couldn't look at.
  pub readonly unreadable: List<io.Error> = [],
  // The folders that it found.
  folders: Set<FileId> = Set(),
  // Nothing has put that listing out of date, as an attempt or a forgotten file does.
  pub readonly is_listing_current: Bool = false,
}
  claim every method { @files.has_same_start(old @files) }
  // Only `advance` can give a file a wait that allows a clamp.
  claim every pub method except [advance] {
    every name, wait in @files.waiting {
      wait.is_unchecked() or (old @files).waiting.get(name) == wait
    }
  }

// A reason why the last listing can't vouch for the whole tree.
pub type Gap =
  | unreadable(io.Error)        // It couldn't look at this.
  | outdated(tree_label: Text)  // The tree changed meanwhile, in a way that calls for another.

// What came of taking in some changes, if the tree was there.
data Intake { top: io.Folder, has_missed_changes: Bool }

// The tree needn't exist yet. Nothing fails after this, so that no trouble here can cut a build
// short. What can't be clamped ends up in `files` or `gaps`.
pub fn Follower.start(path: Setting, rules: Rules, own_files: OwnFiles) -> Follower {
  claim if succeeds {
    result.files.rules == rules and result.files.own_files == own_files
  }

  // The files that count as old are those of a listing.
  claim if succeeds {
    every name, file in result.files.old_files.at_start {
      last tree.list returned listing and listing.files.get(name) == file
    }
  }

  root = Root.new(path)
  top = root.open() catch io.Error { reason: :missing, .. } {
    return Follower { root, files: Ledger.new(rules, own_files, Map()) }
  }

  // In a release no file counts as old. A listing or a watch would raise the folders' access times.
  if rules.is_release {
    return Follower { root, files: Ledger.new(rules, own_files, Map()) }
  }

  // The watch begins before the listing, so that no file can change unseen between the two.
  watcher = Watcher.start(root.path, top)
  Follower { root, watcher, files: Ledger.new(rules, own_files, tree.list(top).files) }
}

// Waits briefly for changes, which the caller has to pass to `advance`. A cancel loses none.
pub fn Follower.wait(edit self) -> List<Change> {
  claim every TreeWatch.next(_) returned batch { batch is none or batch == result }

  // The next batch is ready, so this only lets changes and signals in.
  if @scheduler.has_next_batch() { return @watcher.wait(1ms) else [] }

  _ = tasks.sleep(gathering_time)
  changes = @watcher.wait(tick)

  // A whole tick of silence means that no look is ahead of the watch, which `OldFiles` goes by.
  if changes is none { @files.note_silence() }
  changes else []
}

// Takes note of the changes, and clamps some of the files that are due.
pub fn Follower.advance(edit self, changes: [Change]) {
  // A write, or a writer's close, ends the wait that the file had. So does a change to a folder's
  // entries. That wait is neither used for an attempt nor kept for a later one.
  claim before clamp.attempt(_, name, wait, _, _) {
    scheduler.is_new(name, wait) or updates.outlasts(old @files, changes, name, wait)
  }

  claim every name, wait in @files.waiting {
    scheduler.is_new(name, wait) or updates.outlasts(old @files, changes, name, wait)
  }

  // The listing only counts as current if it's new, or if the ledger has kept all that it found.
  claim if @is_listing_current and @unreadable.is_empty() {
    (agrees_with_last_listing(@files) and has_listed_since_last_attempt())
      or (old @is_listing_current
        and (old @unreadable).is_empty()
        and tree.list never called
        and clamp.attempt never called
        and @files.keeps_track_of(old @files))
  }

  intake = @take_in(changes) else return
  if intake.has_missed_changes {
    @list_tree()
  } else if @watcher.is_poll_due() {
    @list_tree()
    @watcher.schedule_poll()
  }

  if @scheduler.try_batch(intake.top, edit @files) { @is_listing_current = false }
}

// Enters the changes in the ledger, and starts a new watch if one is needed. Returns none if the
// tree can't be opened.
fn Follower.take_in(edit self, changes: [Change]) -> Intake? {
  claim every name, wait in @files.waiting {
    wait.is_unchecked() or updates.outlasts(old @files, changes, name, wait)
  }

  claim if result is not none and @is_listing_current {
    old @is_listing_current and @unreadable == old @unreadable and @files.keeps_track_of(old @files)
  }

  top = @root.open() catch e {
    @lose_tree(e)
    return none
  }

  if updates.apply(edit @files, top, changes) { @is_listing_current = false }
  has_missed_changes = @watcher.mend(@root.path, top, changes)
  if has_missed_changes { @files.note_missed_changes() }
  Intake { top, has_missed_changes }
}

// Lists the tree, and returns whether there's nothing more to do. If there is, then a file is
// waiting or `gaps` has the reason.
pub fn Follower.try_to_finish(edit self) -> Bool {
  claim if result { @files.is_settled() }
  claim if @files.is_settled() and @gaps().is_empty() { agrees_with_last_listing(@files) }

  // It takes note of all the changes that it has waited for.
  claim after Follower.wait(_) returned batch {
    any Follower.catch_up(_, first) returned _ { first == batch }
  }

  // This comes first, so that older changes aren't taken for ones that spoil the listing.
  @catch_up([])
  @list_tree()
  if not @files.is_settled() { return false }

  @confirm_listing()
  @files.is_settled() and @is_listing_current
}

// A file may have changed after the listing had passed it. The watch will say so, and without one,
// a second listing stands in.
fn Follower.confirm_listing(edit self) {
  claim if @is_listing_current and @unreadable.is_empty() {
    agrees_with_last_listing(@files)
      or ((old @unreadable).is_empty()
        and tree.list never called
        and @files.keeps_track_of(old @files))
  }

  if not @watcher.is_watching() { return @list_tree() }
  changes = @wait()
  @catch_up(changes)
}

// Takes in `first`, and all the changes that are queued behind it. If some may have been missed,
// the last listing is out of date.
fn Follower.catch_up(edit self, first: [Change]) {
  // A wait is only kept if none of those changes ends it.
  claim every name, wait in @files.waiting {
    wait.is_unchecked()
      or (updates.outlasts(old @files, first, name, wait)
        and every Watcher.read_backlog(_) returned backlog {
          updates.outlasts(old @files, backlog, name, wait)
        })
  }

  claim if @is_listing_current {
    old @is_listing_current and @unreadable == old @unreadable and @files.keeps_track_of(old @files)
  }

  changes = first + @watcher.read_backlog()
  has_seen_all = @take_in(changes) is some(intake)
    and not intake.has_missed_changes
    and not changes.any(change => change.kind is :unreadable)
  if not has_seen_all { @is_listing_current = false }
}

// Looks at every file in the tree.
pub fn Follower.list_tree(edit self) {
  claim if @unreadable.is_empty() { agrees_with_last_listing(@files) }

  listing = tree.list(@root.open(), with_folders: @files.rules.is_release) catch e {
    return @lose_tree(e)
  }

  @files.observe_all(listing.files, Clock.monotonic())
  @unreadable = listing.unreadable
  @folders = listing.folders
  @is_listing_current = true
}

// A listing that's out of date only counts if nothing else shows that the work is unfinished.
pub fn Follower.gaps(self) -> List<Gap> {
  if @unreadable.is_empty() and @files.is_settled() and not @is_listing_current {
    return [:outdated(@tree_label())]
  }

  @unreadable.map(failure => Gap.unreadable(failure))
}

// Whether the file or folder was last seen in the tree, under any name.
pub fn Follower.has_seen(self, id: FileId) -> Bool { @folders.has(id) or @files.has_id(id) }

// Has the next listing take up each file that failed, since the cause may have passed.
pub fn Follower.retry_failures(edit self) {
  @files.forget_failures()
  @is_listing_current = false
}

fn Follower.lose_tree(edit self, take failure: io.Error) {
  claim @files.waiting.is_empty() and not @unreadable.is_empty()

  @watcher = Watcher.detached()
  @files.observe_all(Map(), Clock.monotonic())
  @unreadable = [@about_tree(failure)]
  @folders = Set()
  @is_listing_current = true
  @scheduler = Scheduler.new()
}

// What messages call the tree. Only a release has a name for its own folder.
fn Follower.tree_label(self) -> Text {
  if @files.rules.is_release { tree.label(tree.top_name) } else { @root.path.display() }
}

// If there's no such folder, the path says more than a release's name for it.
fn Follower.about_tree(self, take failure: io.Error) -> io.Error {
  is_about_folder = @files.rules.is_release and not tree.is_gone(failure)
  if is_about_folder { io.Error { ..failure, path: @tree_label() } } else { failure }
}

pub spec fn has_listed_since_last_attempt() -> Bool {
  after clamp.attempt returned _ { tree.list returned _ }
}

// The last listing was complete, and the ledger accounts for all of it.
pub spec fn agrees_with_last_listing(files: Ledger) -> Bool {
  last tree.list(_, with_folders) returned listing
    and with_folders == files.rules.is_release
    and listing.unreadable.is_empty()
    and (not with_folders or listing.files.has(tree.top_name))
    and every name, file in listing.files { files.accounts_for(name, file) }
}
