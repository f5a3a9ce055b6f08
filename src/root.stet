// Finds the top of the output tree by its path. A build may create, remove or replace that folder,
// so it's opened anew for each piece of work. Holding it open would also hide its removal from the
// watch.
import io
import unix { FileInfo }

pub type Root {
  pub readonly path: Path,
  // The real path of the folder at the start, if the path was a link to one.
  link_target: Text? = none,
}

pub fn Root.new(path: Path) -> Root {
  if io.stat_no_follow(path)?.kind is not some(:link) { return Root { path } }
  Root { path, link_target: real_path(io.Folder.open_to_read(path)) }
}

// Fails with :link if the path has become a link to somewhere else, since that leads out of the
// tree.
pub fn Root.open(self) -> io.Folder {
  folder = io.Folder.open_to_edit(@path)

  // Both tests are about the open folder, so a swap after the open can't fool them.
  is_named = io.stat_no_follow(@path) is some(named)
    and folder.stat() is some(opened)
    and named.is_same_file(opened)
  if is_named or (@link_target is some(target) and real_path(folder) == target) { return folder }
  fail io.error(@path, :link)
}

fn real_path(folder: io.Folder) -> Text {
  match FileInfo.real_path_of(folder.handle) {
    :ok(path) => path
    :failed(reason) => fail folder.error("", reason)
  }
}
