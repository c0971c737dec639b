// Waits for the editor to finish each save, and has it reviewed.
import tasks
import ./folder_watch { FolderWatch }
import ./place { Place }
import ./session { Session }
import ./ufo { NoFont, Reading }

// How often to look for writes that inotify didn't report.
const poll_interval = 2s

// A save that looks unfinished gets this many times longer to go on.
const patience = 10

pub type Watcher { folder: Path, settle: Duration, watch: FolderWatch }

// A save is taken to be over when no part of it has been written for `settle`.
pub fn Watcher.new(folder: Path, lists: [Place], settle: Duration) -> Watcher {
  Watcher { folder, settle, watch: FolderWatch.new(folder, lists) }
}

pub fn Watcher.run(edit self, edit current: Session) {
  while not tasks.is_canceled() {
    @review_when_settled(edit current) catch NoFont(e) { current.announce([e.problem]) }
    while not (tasks.is_canceled() or @watch.stirs_within(poll_interval)) {}
  }
}

pub fn Watcher.review_when_settled(edit self, edit current: Session) {
  // What's reviewed is the latest reading, and it was undisturbed.
  claim before Session.review(_, reading) {
    last Watcher.read_undisturbed returned found
      and found is some(whole)
      and identical(whole, reading)
  }

  loop {
    while @watch.stirs_within(@settle) {}
    if @read_undisturbed(current) is some(reading) { return current.review(reading) }
  }
}

// Returns none if anything was written while the reading was made, since it may mix two saves.
fn Watcher.read_undisturbed(edit self, current: Session) -> Reading? {
  claim before Session.read_font(_, _) { not FolderWatch.stirs_within called }
  claim if succeeds and result is not none { last FolderWatch.stirs_within returned false }

  reading = current.read_font(@folder) catch e {
    if @watch.stirs_within(@settle * patience) { return none }
    fail e
  }

  wait = if current.looks_unfinished(reading) { @settle * patience } else { 1ms }
  if @watch.stirs_within(wait) { none } else { reading }
}
