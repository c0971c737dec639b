// Reads the designers' word lists.
import io
import unicode
import ./place { Place }
import ./problem { Problem }

pub data Words { all: List<Text> = [], problems: List<Problem> = [] }

// Each place is a list, or a folder whose .txt files are. One that can't be read is reported, and
// the others are still used.
pub fn read(places: [Place]) -> Words {
  var words = Words {}
  for list in places {
    words.add_place(list) catch e { words.report(list, "{e.reason}") }
  }

  words
}

fn Words.add_place(edit self, list: Place) {
  files = files_of(list)
  if files.is_empty() { @report(list, "it has no .txt files") }
  for file in files { @add_file(file.place) }
}

// `suffix` is what the file's path adds to the one that was given, such as "/latin.txt" or nothing.
data ListFile { place: Place, suffix: Text }

fn files_of(list: Place) -> List<ListFile> {
  if io.stat(list.path)?.kind != :folder { return [ListFile { place: list, suffix: "" }] }

  io.list_names(list.path)
    .filter(name => name.ends_with(".txt") and not name.starts_with("."))
    .map(name => ListFile { place: list.child(name), suffix: "/{name}" })
}

// Returns the files that `read` would open for this place, if it's inside the folder. They're named
// from there.
pub fn files_within(list: Place, folder: Path) -> List<Text> {
  if not io.is_within(list.path, folder) { return [] }

  (top, full) = (io.real_path(folder), io.real_path(list.path))
  paths = files_of(list).map(file => "{full}{file.suffix}")
  paths.filter_map(path => copy try path.strip_prefix("{top}/"))
}

fn Words.add_file(edit self, file: Place) {
  text = io.read_text(file.path) catch e { return @report(file, "{e.reason}") }
  for line in unicode.split_where(text.trim_prefix("\u{feff}"), ends_line) {
    if line.starts_with("#") { continue }
    for word in unicode.split_where(line, separates_words) {
      if not word.is_empty() { @all.push(word) }
    }
  }
}

fn ends_line(c: Char) -> Bool { c is '\n'..='\r' | '\u{85}' | '\u{2028}' | '\u{2029}' }

// A no-break space is part of its word, as in French punctuation.
fn separates_words(c: Char) -> Bool { c.is_space() and c is not '\u{a0}' | '\u{2007}' | '\u{202f}' }

fn Words.report(edit self, list: Place, why: Str) {
  @problems.push(:unreadable(list.display(), why))
}
