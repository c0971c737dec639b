// Runs the real main on a simulated machine, for the tests in this folder. The scripts in test/ use
// a real one.
import file_details
import system
import unicode
import server/scenarios {
  CommandResult, HostProcess, read_file, remove_file, run_command, start_command, wait, write_file,
}
import ../fixtures {
  Section, between, example_font, sample_font, sections_of_page, sections_of_text, ufo_files,
}
import ../font { Font }
import ../main

pub const watch = "f.ufo --words words.txt --out proofs"
pub const once = "{watch} --once"
pub const filled = "{once} --fill"
pub const unchanged = CommandResult { stdout: "no real changes\n" }
pub const sample_words = "toe fat coe cód\nдом το\nfox\n"

pub fn with_font(saved: Font = sample_font(), words: [u8] = sample_words, scene: fn()) {
  scenarios.run(main.main, autostart: false, () => {
    write_file("words.txt", words)
    save(saved)
    scene()
  })
}

// Runs the scene after a first run has recorded the font.
pub fn with_baseline(saved: Font = sample_font(), words: [u8] = sample_words, scene: fn()) {
  with_font(saved, words, () => {
    expect run_command(once) == CommandResult {
      stdout: "recorded {saved.glyphs.size} glyphs to compare later saves with\n",
    }

    scene()
  })
}

pub fn with_watcher(
  saved: Font = sample_font(),
  words: [u8] = sample_words,
  scene: fn(HostProcess),
) {
  with_baseline(saved, words, () => {
    watching = start_command(watch)
    wait(1s)
    scene(watching)
    watching.signal(:term)
  })
}

// Records a font, edits it, and runs the scene after the proof. `problems` are what that run has to
// report. The first run may report the same, if the font had them already.
pub fn with_proof(
  before: Font,
  after: Font,
  words: Str,
  command: Str,
  problems: Str = "",
  scene: fn(),
) {
  with_font(before, words, () => {
    first = run_command(command)
    save(after)
    second = run_command(command)

    exit_code = if problems == "" { 0 } else { 1 }
    expect second.exit_code == exit_code and second.stderr == problems
    expect (first.exit_code == 0 and first.stderr == "")
      or (first.exit_code == exit_code and first.stderr == problems)
    scene()
  })
}

// Widens some glyphs of the example font, and expects the whole proof. Each of its lines is a
// sheet's script, a heading, and what's under that.
pub fn expect_proof(extras: Str, words: Str, names: [Str], command: Str, expected: [Text]) {
  recorded = example_font(extras)
  with_proof(recorded, widened(names, recorded), words, command, () => {
    found = unicode.Script.all
      .filter(script => read_file("proofs/0001/{script.name}.txt") is not none)
      .sorted_by(script => script.name)
      .flat_map(script => {
        sheet(script.name).map(((heading, items)) => "{script.name} {heading} = {items.join("; ")}")
      })

    expect found == expected
  })
}

pub fn widened(names: [Str], take edited: Font = sample_font()) -> Font {
  for name in names { edited.glyphs[name].width += 10_000 }
  edited
}

pub fn save(saved: Font, is_ornate: Bool = false) {
  for (file, text) in ufo_files(saved, is_ornate) { write_file("f.ufo/{file}", text) }
}

// Saves just one of the font's files.
pub fn save_file(saved: Font, wanted: Str, how: Write = :in_place) {
  for (file, text) in ufo_files(saved) {
    if file == wanted { write_in_font(file, text, how) }
  }
}

pub type Write =
  | in_place  // This leaves the folder's own time as it was.
  | remotely  // Another machine writes on a shared disk, and inotify doesn't report it.
  | replacing

pub fn write_in_font(file: Str, text: Str, how: Write) {
  path = "f.ufo/{file}"
  match how {
    :in_place => write_file(path, text)
    :remotely => {
      // The blank line changes the file's size, since the fake disk's time for it doesn't change.
      scenarios.main_host().edit_disk((edit disk) => disk.files[path] = "{text}\n".bytes)
    }
    :replacing => {
      remove_file(path)
      write_file(path, text)
    }
  }
}

pub fn link(file: Str, to: Str) {
  scenarios.main_host().edit_disk((edit disk) => {
    with Fs, Disk, FileInfo, FileControl = edit disk {
      file_details.make_symlink(system.any_path(to), system.any_path("f.ufo/{file}"))
    }
  })
}

// Makes every attempt to use inotify fail, so that only the listings can show a write.
pub fn exhaust_watches() {
  scenarios.main_host().edit_disk((edit disk) => disk.max_watches = 0)
}

pub fn proofs_made(watching: HostProcess) -> Int { watching.stdout().count("latin.html") }

pub fn proof_has(file: Str, text: Str) -> Bool { scenarios.holds(read_file("proofs/{file}"), text) }

// Reads a text sheet if there is one, and expects its page to say the same.
pub fn sheet_text(script: Str, number: Int) -> Text? {
  file = "proofs/{number.zero_pad(4)}/{script}"
  text = try read_file("{file}.txt")
  expect sections_of_page(read_file("{file}.html") else "") == sections_of_text(text)
  text
}

pub fn sheet(script: Str, number: Int = 1) -> List<Section> {
  sections_of_text(sheet_text(script, number) else panic("the sheet is missing"))
}

// Returns the Latin text of each proof in turn.
pub fn latin_sheets() -> List<Text> {
  var sheets = List<Text>()
  loop {
    sheets.push(sheet_text("latin", sheets.size + 1) else return sheets)
  }
}

// Returns each picture on a page, as its version and the x of each glyph.
pub fn pictures(script: Str) -> List<Text> {
  between(read_file("proofs/0001/{script}.html") else "", "<svg class='word ", "</svg>")
    .map(picture => "{picture.cut('\'').0} {between(picture, " x='", "'").join(" ")}")
}
