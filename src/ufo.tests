import system { FakeDisk }
import ./fixtures { drawn, sample_font, ufo_files }

with Fs, Disk, FileInfo, FileControl = FakeDisk.new()

fn put(file: Str, text: Str) { Fs.files["f.ufo/{file}"] = text.bytes }

fn save(saved: Font, is_ornate: Bool = false) {
  for (file, text) in ufo_files(saved, is_ornate) { put(file, text) }
}

test "a font reads back the same, whichever editor saved it" {
  save(sample_font(), each(false, true))
  expect read("f.ufo", Font {}) == Reading { font: sample_font(), damage: [] }
}

test "a damaged file keeps its last version, and the other files are still read" {
  var edited = sample_font()
  edited.glyphs["x"] = drawn("x", 450)
  save(edited)
  file = each("glyphs/o.glif", "groups.plist", "kerning.plist", "fontinfo.plist")
  put(file, each("", "<plist><di"))

  reading = read("f.ufo", sample_font())
  expect reading.font == edited
  expect reading.damage is [:unreadable(named, _)] and named == file
}

test "a listed glyph with no file is damage, and one that's no longer listed is gone" {
  var edited = sample_font()
  edited.glyphs.swap_remove("x")
  save(edited)
  io.remove("f.ufo/glyphs/o.glif")

  expect read("f.ufo", sample_font())
    == Reading { font: edited, damage: [:unreadable("glyphs/o.glif", "it's missing")] }
  expect not read("f.ufo", Font {}).font.glyphs.has("o")
}

test "a font needs no groups or kerning" {
  save(sample_font())
  io.remove("f.ufo/groups.plist")
  io.remove("f.ufo/kerning.plist")
  expect read("f.ufo", sample_font())
    == Reading { font: Font { glyphs: sample_font().glyphs }, damage: [] }
}

test "the list of glyphs can't name a file outside the font" {
  Fs.files["secret"] = "<glyph/>".bytes
  put(glyph_list, "<plist><dict><key>a</key><string>../../secret</string></dict></plist>")
  reading = read("f.ufo", Font {})
  expect reading.font.glyphs.is_empty() and reading.damage.size == 1
}

test "without the list of glyphs there's no font" {
  expect read("f.ufo", Font {}) fails NoFont { .. }
  save(sample_font())
  put(glyph_list, "<plist><dict>")
  expect read("f.ufo", Font {}) fails NoFont { .. }
}
