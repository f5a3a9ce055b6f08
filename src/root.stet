// Finds the top of the output tree by its path. A build may create, remove or replace that folder,
// so it's opened anew for each piece of work. Holding it open would also hide its removal from the
// watch.
//
// A build may also turn any name in that path into a link. So what the path leads to only counts as
// the tree if it can be reached without a link too, at a place that was worked out at the start.
import file_details
import io
import system { Setting }
import ./tree

// A way to a folder, on which no link is followed.
data Place { from: Origin, names: List<Text> = [] }
type Origin = working_folder | top_of_disk

fn Origin.path(self) -> Path {
  if self is :top_of_disk { "/" } else { "." }
}

pub type Root {
  pub readonly path: Path,
  // The first is the path as it's written. Each link that was on it at the start adds one, which
  // goes on from where that link led.
  places: List<Place>,
}

// The tree needn't exist, but this fails if its path has a link that leads nowhere.
pub fn Root.new(path: Setting) -> Root {
  // It opens and lists nothing. It only asks whether a name is a link, and where a path leads.
  claim never uses files except [io.stat_no_follow, io.real_path]

  is_absolute = path.path_text().starts_with("/")
  var so_far: Setting = if is_absolute { "/" } else { "." }
  var places: List<Place> = [
    Place { from: if is_absolute { :top_of_disk } else { :working_folder } },
  ]
  for name in path.split_settings("/") {
    if name.path_text() is "" | "." { continue }
    so_far = so_far.join_path(name)
    if name.path_text() == ".." {
      // This climbs from where the links led, and not from where they are.
      places = [places[places.size - 1].parent()]
    } else {
      for edit place in places { place.names.push(name.path_text()) }
      if is_link("{so_far}") { places.push(Place.real("{so_far}")) }
    }
  }

  Root { path: "{path}", places }
}

// Fails with :link if a link that wasn't there at the start has led the path somewhere else.
pub fn Root.open(self) -> io.Folder {
  // The folder that's returned has just been found at one of the places.
  claim if succeeds {
    last Place.holds(place, folder) returned true and @places.has(place) and folder == result
  }

  // It lists nothing, and only looks at the tree's path, at its places and at where those start.
  claim never uses files except [
    io.Folder.open_to_edit,
    io.Folder.open_to_read,
    io.Folder.stat,
    io.real_path,
    file_details.metadata_in,
  ]
  claim before io.Folder.open_to_edit(path) { path == @path }
  claim before io.real_path(path) { path == @path }
  claim before io.Folder.open_to_read(path) {
    path == Origin.working_folder.path() or path == Origin.top_of_disk.path()
  }

  claim before file_details.metadata_in(_, name) { name == "" }
  claim before io.Folder.stat(_, names) {
    names == "" or any place in @places { names == place.names.join("/") }
  }

  folder = io.Folder.open_to_edit(@path)
  if is_removed(folder, @path) { fail io.error(@path, :missing) }

  // The test is about the open folder, so a swap after the open can't fool it.
  for place in @places {
    if place.holds(folder) { return folder }
  }

  fail io.error(@path, :link)
}

// A working folder that has been removed can still be opened, and looks empty. Some disks count no
// links for any folder, so the path has to have no real name either.
fn is_removed(folder: io.Folder, path: Path) -> Bool {
  if file_details.metadata_in(folder, "")?.links != 0 { return false }
  _ = io.real_path(path) catch io.Error { reason: :missing, .. } { return true }
  false
}

fn is_link(path: Path) -> Bool { io.stat_no_follow(path)?.kind is some(:link) }

fn Place.real(path: Path) -> Place {
  real_path = io.real_path(path)
  names = real_path.split('/').filter(name => not name.is_empty()).map(name => "{name}")
  Place { from: :top_of_disk, names }
}

fn Place.parent(self) -> Place {
  var parent = if @from is :working_folder and @names.is_empty() { Place.real(".") } else { self }
  _ = parent.names.pop()
  parent
}

fn Place.holds(self, folder: io.Folder) -> Bool {
  // `Folder.stat` follows no link, and a folder's device and inode say which one it is.
  claim if succeeds and result {
    any io.Folder.stat(origin, names) returned some(there) {
      any io.Folder.open_to_read(path) returned start {
        path == @from.path() and identical(start, origin)
      }
        and names == @names.join("/")
        and last io.Folder.stat(folder, "") returned some(opened)
        and there.device == opened.device
        and there.inode == opened.inode
    }
  }

  origin = io.Folder.open_to_read(@from.path())
  found = origin.stat(@names.join("/")) catch e {
    if tree.is_gone(e) { return false }
    fail e
  }

  found is some(there) and folder.stat() is some(opened) and there.is_same_file(opened)
}
