// Tells when a font's folder is being written to.
//
// inotify gives prompt news, but it loses the folder when an editor replaces it, and doesn't see
// what other machines write to a shared disk. So whenever it has nothing to say, the files' sizes,
// times and inodes are compared too.
import file_watch { TreeWatch }
import io
import tasks

pub type FolderWatch {
  folder: Path,
  tree: TreeWatch? = none,
  listing: List<io.Entry>,  // from the end of the last wait, or from before the first
}

pub fn FolderWatch.new(folder: Path) -> FolderWatch {
  FolderWatch { folder, listing: list_font(folder) }
}

// Waits up to `time`, and returns true if anything has been written since the previous call.
pub fn FolderWatch.stirs_within(edit self, time: Duration) -> Bool {
  has_event = @has_event_within(time)
  now = list_font(@folder)
  was_missed = not has_event and now != @listing
  if was_missed { @tree = none }  // It may be watching the wrong folder.
  @listing = now
  has_event or was_missed
}

fn FolderWatch.has_event_within(edit self, time: Duration) -> Bool {
  // The folder may be gone for now, or the system out of watches. The listings cover both.
  if @tree is none {
    @tree = file_watch.watch_tree(@folder, []) catch _ { none }
  }

  edit tree = @tree else return sleep(time)

  events = tasks.limit_waits(time, () => tree.next()) catch _ {
    @tree = none
    return sleep(time)
  }

  changes = events else return false
  if changes.any(change => change.kind is :watch_ended) { @tree = none }
  true
}

fn sleep(time: Duration) -> Bool {
  _ = tasks.sleep(time)
  false
}

fn list_font(folder: Path) -> List<io.Entry> {
  list(folder).map(entry => followed(entry, folder, entry.name))
    + list("{folder}/glyphs").map(entry => followed(entry, folder, "glyphs/{entry.name}"))
}

// A folder that can't be listed counts as empty. Reading the font reports why.
fn list(folder: Path) -> List<io.Entry> {
  io.list(folder) catch _ { [] }
}

// A link stands for the file that it leads to, if that can be reached. Other kinds of file aren't
// read, and may well lead out of the font, which the runtime would complain of.
fn followed(entry: io.Entry, folder: Path, file: Str) -> io.Entry {
  if entry.stat.kind is not :link or not (file.ends_with(".glif") or file.ends_with(".plist")) {
    return entry
  }

  target = io.stat(folder.inside(file) else return entry) catch _ { none }
  io.Entry { name: entry.name, stat: target else entry.stat }
}
