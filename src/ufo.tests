import system { FakeDisk }
import ./fixtures { drawn, sample_font, ufo_files }
import ./font { Pair }
import ./glyph { Anchor, Part, Point, PointKind }
import ./impact { Version }
import ./typesetter { Typesetter }

with Fs, Disk, FileInfo, FileControl = FakeDisk.new()

fn put(file: Str, text: Str) { Fs.files["f.ufo/{file}"] = text.bytes }

fn save(saved: Font, is_ornate: Bool = false) {
  for (file, text) in ufo_files(saved, is_ornate) { put(file, text) }
}

test "a font reads back the same, whichever editor saved it" {
  save(sample_font(), each(false, true))
  expect read("f.ufo", Font {}) == Reading { font: sample_font(), damage: [] }
}

type Name = a | b | c

// A glyph with any value in every field, in whatever order it was drawn.
type Drawing {
  advance: (i32, i32),
  characters: List<Char>,
  contours: List<(Bool, List<(i32, i32, PointKind)>)>,  // Each says first whether it's open.
  parts: List<(Name, [i32; 6])>,
  anchors: List<(Name, i32, i32)>,
}

fn Drawing.glyph(self) -> Glyph {
  contours = @contours.filter(((_, points)) => not points.is_empty()).map(((is_open, points)) => {
    var contour = points.map(((x, y, kind)) => {
      Point { x, y, kind: if kind is :move { :line } else { kind } }
    })

    if is_open { contour[0].kind = :move }
    contour
  })

  parts = @parts.map(((base, [x_scale, xy_scale, yx_scale, y_scale, x, y])) => {
    Part { base: base.name, x_scale, xy_scale, yx_scale, y_scale, x, y }
  })

  anchors = @anchors.map(((name, x, y)) => Anchor { name: name.name, x, y })
  Glyph { width: @advance.0, height: @advance.1, characters: @characters, contours, parts, anchors }
}

test "nothing in a glyph is lost in reading it, and two editors' saves read the same" (
  drawing: Drawing,
) {
  var saved = Font { em: 2_048_000 }
  saved.glyphs["a"] = drawing.glyph()
  save(saved, is_ornate: false)
  plain = read("f.ufo", Font {})
  save(saved, is_ornate: true)
  expect read("f.ufo", Font {}) == plain

  saved.glyphs["a"].normalize()
  expect plain == Reading { font: saved, damage: [] }
}

test "a pair of zero is read, and is idle unless it's an exception to a group" {
  var kept = sample_font()
  kept.kerning[Pair { first: "T", second: "o" }] = 0
  var padded = copy kept
  padded.kerning[Pair { first: "T", second: "a" }] = 0
  padded.kerning[Pair { first: "f", second: "public.kern2.round" }] = 0
  save(padded)
  found = read("f.ufo", Font {}).font
  expect found == padded
  expect found.idle_pairs() == Set.of(padded.kerning.keys()).difference(Set.of(kept.kerning.keys()))
}

// How T and f are kerned against o and a. Each side has a group, which may hold either glyph.
type Amount = Int where 0 <= it <= 1
type Spacing { is_grouped: [Bool; 4], amounts: [Amount?; 9] }

fn Spacing.font(self) -> Font {
  var made = Font {}
  for at, name in ["T", "f", "o", "a"] {
    made.glyphs[name] = drawn(name)
    edit members = made.groups.get_or_insert("public.kern{at / 2 + 1}.g", [])
    if @is_grouped[at] { members.push(name) }
  }

  for at, amount in @amounts {
    first = ["T", "f", "public.kern1.g"][at / 3]
    second = ["o", "a", "public.kern2.g"][at % 3]
    if amount is some(length) { made.kerning[Pair { first, second }] = length * 1000 }
  }

  made
}

fn widths(typeface: Font) -> List<F64> {
  version = Version.of(typeface)
  setter = Typesetter.new(version)
  words: List<List<Text>> = [["T", "o"], ["T", "a"], ["f", "o"], ["f", "a"]]
  words.map(names => setter.set(names, :latin).width)
}

// Whether the pair has an amount, or takes away another pair's from some word.
fn has_effect(typeface: Font, pair: Pair) -> Bool {
  if (typeface.kerning.get(pair) else return false) != 0 { return true }

  typeface.kerning.any((other, amount) => {
    var alone = Font { ..typeface, kerning: Map.of_pairs([(other, amount)]) }
    without = widths(alone)
    alone.kerning[pair] = 0
    widths(alone) != without
  })
}

test "a save's edited pairs are those that were edited and have an effect, with their true amounts" (
  was: Spacing,
  now: Spacing,
) {
  (before, after) = (was.font(), now.font())
  save(before)
  first_read = Version.of(read("f.ufo", Font {}).font)
  save(after)
  second_read = Version.of(read("f.ufo", Font {}).font)

  var found = Set<Pair>()
  for consequence in impact.consequences(first_read, second_read) {
    :pair(pair) = consequence.subject else continue
    expect consequence.cause == :amount(before.kerning.get(pair), after.kerning.get(pair))
    found.add(pair)
  }

  expect found == Set.of(before.kerning.keys() + after.kerning.keys()).filter(pair => {
    before.kerning.get(pair) != after.kerning.get(pair)
      and (has_effect(before, pair) or has_effect(after, pair))
  })
}

test "no word is respaced without a proof" (was: Spacing, now: Spacing) {
  (before, after) = (was.font(), Spacing { ..now, is_grouped: was.is_grouped }.font())
  if widths(before) == widths(after) { return }
  expect not impact.consequences(Version.of(before), Version.of(after)).is_empty()
}

test "a damaged file keeps its last version, and the other files are still read" {
  var edited = sample_font()
  edited.glyphs["x"] = drawn("x", 450)
  save(edited)
  file = each("glyphs/o.glif", "groups.plist", "kerning.plist", "fontinfo.plist")
  put(file, each("", "<plist><di"))

  reading = read("f.ufo", sample_font())
  expect reading.font == edited
  expect reading.damage is [:unreadable(named, _)] and named == file
}

test "a file that may not be read is damage, and isn't taken to be gone" {
  last = Font { ..sample_font(), em: 2_048_000 }
  save(last)
  file = each("glyphs/o.glif", "groups.plist", "kerning.plist", "fontinfo.plist")
  Fs.denied = ["f.ufo/{file}"]

  reading = read("f.ufo", last)
  expect reading.font == last
  expect reading.damage is [:unreadable(named, _)] and named == file
}

test "a listed glyph with no file is damage, and one that's no longer listed is gone" {
  var edited = sample_font()
  edited.glyphs.swap_remove("x")
  save(edited)
  io.remove("f.ufo/glyphs/o.glif")

  expect read("f.ufo", sample_font())
    == Reading { font: edited, damage: [:unreadable("glyphs/o.glif", "it's missing")] }
  expect not read("f.ufo", Font {}).font.glyphs.has("o")
}

test "a font needs no groups or kerning" {
  save(sample_font())
  io.remove("f.ufo/groups.plist")
  io.remove("f.ufo/kerning.plist")
  expect read("f.ufo", sample_font())
    == Reading { font: Font { glyphs: sample_font().glyphs }, damage: [] }
}

test "the list of glyphs can't name a file outside the font" {
  Fs.files["secret"] = "<glyph/>".bytes
  put(glyph_list, "<plist><dict><key>a</key><string>../../secret</string></dict></plist>")
  reading = read("f.ufo", Font {})
  expect reading.font.glyphs.is_empty() and reading.damage.size == 1
}

test "without the list of glyphs there's no font" {
  expect read("f.ufo", Font {}) fails NoFont { .. }
  save(sample_font())
  put(glyph_list, "<plist><dict>")
  expect read("f.ufo", Font {}) fails NoFont { .. }
}
