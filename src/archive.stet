// The folder of proofs. Each proof is a numbered folder in it, and the baseline is the version of
// the font that the latest proof showed, which the next save is compared with.
//
// A proof is written as a hidden draft, then the baseline is saved with the proof's number, and
// then the draft is renamed. Saving the baseline is the step that decides: after a crash, a draft
// with the baseline's number is finished and any other is thrown away. So each change gets one
// proof.
import bytes { Bytes }
import error
import io
import ./font { Font }
import ./place { Place }

const draft_prefix = ".draft-"

data Baseline { font: Font, proof_number: Size }
Baseline is Bytes { is_saved = true }

pub type Archive {
  folder: Place,
  baseline: Baseline?,
  lock: io.Lock,
  pub readonly finished: Place?,  // the proof that an earlier run left, if `open` gave one its name
}

pub fn open(folder: Place) -> Archive {
  lock = lock_folder(folder)

  // A run that was cut short may have left a baseline or a proof that isn't on the disk yet.
  io.sync(folder.path)
  baseline = load(folder)
  var unfinished: Int? = none
  for name in io.list_names(folder.path) {
    number = draft_number(name) else continue
    if number == baseline?.proof_number {
      unfinished = number
    } else {
      io.remove_tree(folder.child(name).path)
    }
  }

  // This comes last, so that no other failure can keep the proof from being announced.
  if unfinished is some(number) { reveal_draft(folder, number) }
  finished = unfinished.map(number => proof_folder(folder, number))
  Archive { folder, baseline, lock, finished }
}

// Returns true if `path` lies where `open` would take it for part of a draft.
pub fn is_in_draft(path: Path, folder: Path) -> Bool {
  io.exists(folder)
    and io.list_names(folder)
      .any(name => draft_number(name) is not none and io.is_within(path, "{folder}/{name}"))
}

fn lock_folder(folder: Place) -> io.Lock {
  io.make_folders(folder.path)
  io.lock("{folder.path}/", 0s) catch io.Error { reason: :busy, .. } {
    fail error.other("another letterproof is using {folder.display()}")
  }
}

// Someone may have cleared out the old proofs by removing the folder, and its lock with it.
fn Archive.keep_locked(edit self) {
  is_held = io.stat(@folder.path) is some(now)
    and Disk.stat_file(@lock.file) is :ok(held)
    and now.is_same_file(held)
  if not is_held { @lock = lock_folder(@folder) }
}

fn load(folder: Place) -> Baseline? {
  file = folder.child(".baseline")
  saved = io.read(file.path) catch io.Error { reason: :missing, .. } { return none }
  bytes.try_decode<Baseline>(saved) else fail error.other(
    "{file.display()} is damaged. Remove it to start again from the font as it is"
  )
}

// Returns none until `start_from` has been called for this folder.
pub fn Archive.last_font(self) -> read Font? { @baseline?.font }

pub fn Archive.start_from(edit self, first: Font) {
  // After this, only a proof can replace the baseline.
  proved require @last_font() is none

  @keep_locked()
  @save(Baseline { font: first, proof_number: 0 })
}

// Makes the next proof from the names and texts that `files_for` returns for its number, and makes
// `shown` the baseline. Returns the proof's folder.
pub fn Archive.publish(edit self, shown: Font, files_for: fn(Int) -> List<(Text, Text)>) -> Place {
  claim before reveal_draft(_, _) { Archive.save returned _ }
  claim if succeeds {
    reveal_draft returned _ and @last_font() is some(last) and identical(last, shown)
  }

  @keep_locked()
  number = @next_number()
  draft = draft_folder(@folder, number)
  io.make_folders(draft)
  for (name, text) in files_for(number) { io.save("{draft}/{name}", text) }

  @save(Baseline { font: shown, proof_number: number })
  reveal_draft(@folder, number)
  proof_folder(@folder, number)
}

// The baseline remembers proofs that were removed, and the folder those of a removed baseline.
fn Archive.next_number(self) -> Size {
  var last: Size = @baseline?.proof_number else 0
  for name in io.list_names(@folder.path) {
    if name.parse_digits(10) is some(digits) and u32.of(digits) is some(number) {
      last = max(last, Size(number))
    }
  }

  last + 1
}

fn Archive.save(edit self, take baseline: Baseline) {
  io.save(@folder.child(".baseline").path, bytes.encode(baseline))
  @baseline = baseline
}

fn reveal_draft(folder: Place, number: Int) {
  io.rename(draft_folder(folder, number), proof_folder(folder, number).path)
}

fn draft_number(name: Str) -> Int? { (try name.strip_prefix(draft_prefix)).to_int() }

fn draft_folder(folder: Place, number: Int) -> Path { folder.child("{draft_prefix}{number}").path }

fn proof_folder(folder: Place, number: Int) -> Place { folder.child(number.zero_pad(4)) }
