// Reads the designers' word lists.
import io
import ./problem { Problem }

pub data Words { all: List<Text> = [], problems: List<Problem> = [] }

// Each path is a list, or a folder whose .txt files are. One that can't be read is reported, and
// the others are still used.
pub fn read(paths: [Path]) -> Words {
  var words = Words {}
  for path in paths {
    words.add_path(path) catch e { words.report(path, "{e.reason}") }
  }

  words
}

fn Words.add_path(edit self, path: Path) {
  if io.stat(path)?.kind != :folder { return @add_file(path) }

  names = io.list_names(path).filter(name => name.ends_with(".txt") and not name.starts_with("."))
  if names.is_empty() { @report(path, "it has no .txt files") }
  for name in names { @add_file("{path}/{name}") }
}

fn Words.add_file(edit self, file: Path) {
  text = io.read_text(file) catch e { return @report(file, "{e.reason}") }
  for line in text.trim_prefix("\u{feff}").lines() {
    if line.starts_with("#") { continue }
    for word in line.words() { @all.push(word) }
  }
}

fn Words.report(edit self, path: Path, why: Str) {
  @problems.push(:unreadable("{path.display()}", why))
}
