// Waits for the editor to finish each save, and has it reviewed.
import tasks
import ./folder_watch { FolderWatch }
import ./session { Session }
import ./ufo { NoFont }

// How often to look for writes that inotify didn't report.
const poll_interval = 2s

// A save that looks unfinished gets this many times longer to go on.
const patience = 10

pub type Watcher { folder: Path, settle: Duration, watch: FolderWatch }

// A save is taken to be over when nothing has been written for `settle`.
pub fn Watcher.new(folder: Path, settle: Duration) -> Watcher {
  Watcher { folder, settle, watch: FolderWatch.new(folder) }
}

pub fn Watcher.run(edit self, edit current: Session) {
  while not tasks.is_canceled() {
    @review_when_settled(edit current) catch NoFont(e) { current.announce([e.problem]) }
    while not (tasks.is_canceled() or @watch.stirs_within(poll_interval)) {}
  }
}

// A reading is only used if nothing was written while it was made, so it never mixes two saves.
pub fn Watcher.review_when_settled(edit self, edit current: Session) {
  loop {
    while @watch.stirs_within(@settle) {}

    reading = current.read_font(@folder) catch e {
      if @watch.stirs_within(@settle * patience) { continue }
      fail e
    }

    wait = if current.looks_unfinished(reading) { @settle * patience } else { 1ms }
    if not @watch.stirs_within(wait) { return current.review(reading) }
  }
}
