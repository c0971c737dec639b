// Tells when a font is being saved.
//
// inotify gives prompt news, but it loses the folder when an editor replaces it, and doesn't see
// what other machines write to a shared disk. So whenever it has nothing to say, the files' sizes,
// times and inodes are compared too.
import file_watch { TreeWatch }
import system
import tasks
import unix
import ./listing { Listing, Scope }
import ./place { Place }

pub type FolderWatch {
  folder: Path,
  lists: List<Place>,
  tree: TreeWatch? = none,
  listing: Listing,  // from the end of the last wait, or from before the first
  scope: Scope,
}

pub fn FolderWatch.new(folder: Path, lists: [Place]) -> FolderWatch {
  first = Listing.of(folder, lists)
  FolderWatch { folder, lists, scope: Scope.of(first, folder), listing: first }
}

// Waits up to `time`, and returns true if any part of a save has been written since the previous
// call.
pub fn FolderWatch.stirs_within(edit self, time: Duration) -> Bool {
  has_event = @has_event_within(time)
  now = Listing.of(@folder, @lists)
  if now == @listing { return has_event }

  // It may be watching the wrong folder, or leaving out one that a link now leads to.
  scope = Scope.of(now, @folder)
  if not has_event or scope != @scope { @tree = none }
  @listing = now
  @scope = scope
  true
}

fn FolderWatch.has_event_within(edit self, time: Duration) -> Bool {
  // The folder may be gone for now, or the system out of watches. The listings cover both.
  if @tree is none {
    @tree = file_watch.watch_tree_filtered(@folder, [], (name, is_folder) => {
      is_skipped(@scope, name, is_folder)
    }) catch _ {
      none
    }
  }

  edit tree = @tree else return sleep(time)

  events = tasks.limit_waits(time, () => next_of_save(edit tree, @scope)) catch _ {
    @tree = none
    return sleep(time)
  }

  changes = events else return false
  if changes.any(change => change.kind is :watch_ended) { @tree = none }
  true
}

fn is_skipped(scope: Scope, name: [u8], is_folder: Bool) -> Bool {
  not scope.needs_watching(system.decode_file_name(name), is_folder)
}

// Returns none when the time is up.
fn next_of_save(edit tree: TreeWatch, scope: Scope) -> List<unix.Change>? {
  loop {
    changes = try tree.next_skipping((name, is_folder) => is_skipped(scope, name, is_folder))
    if changes.any(change => is_of_save(change, scope)) { return changes }
  }
}

fn is_of_save(change: unix.Change, scope: Scope) -> Bool {
  match change.kind {
    :watch_ended => true
    :events_lost => false  // Any busy file can cause this, so it's left to the listings.
    else => scope.includes(system.decode_file_name(change.name), change.is_folder)
  }
}

fn sleep(time: Duration) -> Bool {
  _ = tasks.sleep(time)
  false
}
