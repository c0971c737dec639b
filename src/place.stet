// Keeps a path from the command line naming the same place for the whole run.
//
// A relative path begins at the working folder, which stays with the old folder when an editor
// replaces it. So the folder where a path begins is looked up once, at the start. The names after
// that are kept as they are, since a link among them may be changed to lead to another font.
import io
import system
import unix

pub type Place {
  pub readonly path: Path,
  given: Path,  // for messages
}

// The place moves if the working folder does.
pub fn unpinned(given: Path) -> Place { Place { path: given, given } }

// Returns none if the place's full path can't be found.
pub fn pinned(given: Path) -> Place? {
  Place { path: system.any_path(try full_path(given)), given }
}

pub fn Place.child(self, name: Str) -> Place {
  Place { path: "{@path}/{name}", given: "{@given}/{name}" }
}

pub fn Place.display(self) -> Text { @given.display() }

fn full_path(given: Path) -> Text? {
  text = given.display()
  names = text.split('/').filter(name => name != "" and name != ".")
  root = if text.starts_with("/") { "/" } else { "" }

  // These lead to whatever is open, and the limits don't allow that under another name.
  if root == "/" and names is ["proc", ..] | ["dev", "fd", ..] { return none }

  // The path begins after its last `..`, so the folders that it backs out of needn't last.
  start = names.find_last_where(name => name == "..").map(at => at + 1) else 0
  if start == names.size {
    return io.real_path(given) catch _ { none }
  }

  (above, below) = (root + names[..start].join("/"), names[start..].join("/"))
  if above == "/" { return "/{below}" }

  // The limits don't let the working folder be read, but it can be opened on the way to this path.
  whole = system.any_path(root + names.join("/"))
  :ok(folder) = Disk.open_above(:path(whole), above.size) else return none
  :ok(top) = FileInfo.real_path_of(folder) else return none
  "{top.trim_suffix("/")}/{below}"
}
