// Reads a font from its folder.
import cores
import io
import ./element { Malformed }
import ./font { Font }
import ./glif
import ./glyph { Glyph }
import ./plist
import ./problem { Problem }

const glyph_list = "glyphs/contents.plist"

// `warnings` are problems that, unlike damage, are no sign of an unfinished save.
pub data Reading { font: Font, damage: List<Problem>, warnings: List<Problem> = [] }

// Without its list of glyphs there's no font at all, as happens in the middle of a save.
pub data NoFont { problem: Problem }

// A file that can't be read is reported, and `last` stands in for it. So a half-written file is
// never taken for an edit, and an edit that it hides is found once it can be read.
pub fn read(folder: Path, last: Font) -> Reading {
  files = glyph_files(folder) catch e { fail NoFont { problem: :unreadable(glyph_list, e.why) } }

  var found = Font {}, damage = List<Problem>()
  outcomes = cores.map(files, ((_, file)) => read_glyph(folder, file))
  for at, outcome in take outcomes {
    name = files[at].0
    match take outcome {
      :read(drawn) => found.glyphs[name] = drawn
      :damaged(why) => {
        damage.push(why)
        if last.glyphs.get(name) is some(drawn) { found.glyphs[name] = drawn }
      }
    }
  }

  found.em = read_optional(folder, "fontinfo.plist", plist.em, found.em, last.em, edit damage)
  found.groups =
    read_optional(folder, "groups.plist", plist.spacing_groups, Map(), last.groups, edit damage)
  found.kerning =
    read_optional(folder, "kerning.plist", plist.kerning, Map(), last.kerning, edit damage)
  Reading { font: found, damage, warnings: format_warnings(folder) }
}

// Nothing else depends on this file, so it's no problem if it's missing or can't be read.
fn format_warnings(folder: Path) -> List<Problem> {
  version = plist.old_version(contents(folder, "metainfo.plist")) catch _ { none }
  [:old_format(version else return [])]
}

// Returns each glyph's name, and its file's path from the top of the font.
fn glyph_files(folder: Path) -> List<(Text, Text)> {
  var files = plist.glyph_files(contents(folder, glyph_list))
  for edit entry in files { entry.1 = "glyphs/{entry.1}" }
  files
}

// Returns the files of the layer that `read` would open, as far as that can be told.
pub fn layer_files(folder: Path) -> List<Text> {
  listed = glyph_files(folder) catch _ { [] }
  [copy glyph_list] + listed.map(((_, file)) => copy file)
}

type Outcome = read(Glyph) | damaged(Problem)

fn read_glyph(folder: Path, file: Str) -> Outcome {
  :read(glif.parse(contents(folder, file)) catch e { return :damaged(:unreadable(file, e.why)) })
}

fn read_optional<T: Copy + Owned>(
  folder: Path,
  file: Str,
  parse: fn([u8]) -> T fails Malformed,
  if_missing: T,
  if_damaged: T,
  edit damage: List<Problem>,
) -> T {
  {
    if contents_if_any(folder, file) is some(found) { parse(found) } else { if_missing }
  } catch e {
    damage.push(:unreadable(file, e.why))
    if_damaged
  }
}

fn contents(folder: Path, file: Str) -> List<u8> {
  contents_if_any(folder, file) else fail Malformed { why: "it's missing" }
}

fn contents_if_any(folder: Path, file: Str) -> List<u8>? {
  path = folder.inside(file) else fail Malformed { why: "it isn't a file inside the font" }
  io.read(path) catch e {
    if e.reason is :missing { return none }
    fail Malformed { why: "{e.reason}" }
  }
}
