// letterproof FONT --words PATH --out FOLDER [--once] [--fill] [--settle DURATION]
import cli
import error
import io
import system
import ./archive
import ./place { Place }
import ./session { Session }
import ./ufo
import ./watcher { Watcher }

// Watches a UFO font, and makes a proof of the real changes in each save.
data Options {
  font: cli.File,          // the font's .ufo folder
  words: WordLists,        // a word list, or a folder of .txt lists
  out: cli.File,           // where to keep the proofs
  once: Bool,              // proof the changes since the last run, and exit
  fill: Bool,              // show what the words don't, with capitals and control strings
  settle: Settle = 300ms,  // how long the folder has to be quiet after a save
}

type WordLists = List<cli.File> where it.size > 0, "is required"
type Settle = Duration where it > 0s, "must be above zero"

Options is cli.Cli {
  font as "FONT", words as "--words PATH", out as "--out FOLDER"
}

fn check_paths(options: Options) {
  for input in [options.font] + options.words {
    if not io.exists(input.path()) { fail io.error(input.path(), :missing) }
    if archive.is_in_draft(input.path(), options.out.path()) {
      fail error.other(
        "{input.path().display()} would be removed from --out as an unfinished proof"
      )
    }
  }

  for list in options.words {
    if not options.once and io.stat(list.path())?.kind is not some(:file | :folder) {
      fail error.other(
        "{list.path().display()} isn't a file that can be read for each proof, so it needs --once"
      )
    }
  }

  if io.is_within(options.out.path(), options.font.path()) {
    fail error.other("--out can't be inside the font, which the editor rewrites")
  }
}

// A single run can make do with a path that a watcher couldn't follow, such as a pipe's.
fn locate(file: cli.File, options: Options) -> Place {
  if place.pinned(file.path()) is some(found) { return found }
  if options.once { return place.unpinned(file.path()) }

  fail error.other(
    "can't follow {file.path().display()} if its folder is replaced, so name it by the full path that realpath prints"
  )
}

fn run(options: Options) -> u8 {
  check_paths(options)
  (font, out) = (locate(options.font, options), locate(options.out, options))
  lists = options.words.map(list => locate(list, options))
  var current = Session.start(archive.open(out), lists, options.fill)
  var watching = Watcher.new(font.path, lists, options.settle)
  if not options.once {
    watching.run(edit current)
    return 0
  }

  watching.review_when_settled(edit current) catch ufo.NoFont(e) {
    fail error.other(system.unquoted_line(e.problem.describe()))
  }

  if current.problems().is_empty() { 0 } else { 1 }
}

fn main() -> u8 {
  options = cli.read<Options>("letterproof") catch e { return cli.report(e) }
  run(options) catch e { io.report(2, "letterproof: {e}") }
}
