// Reads the property lists of a UFO. Their entries are sorted, since editors differ in their order.
import ./element { Element, Malformed }
import ./font { Pair, side_of, usual_em }
import ./glif
import ./glyph { Length, per_unit }

// Reads glyphs/contents.plist, and returns each glyph's name and file name.
pub fn glyph_files(contents: [u8]) -> List<(Text, Text)> {
  entries(top(contents)).map(((name, file)) => (name, text(file)))
}

// Reads groups.plist. Its other groups are only the designers' own lists, and are left out.
pub fn spacing_groups(contents: [u8]) -> Map<Text, List<Text>> {
  var groups = Map<Text, List<Text>>()
  for (name, list) in entries(top(contents)) {
    if side_of(name) is none { continue }
    if list.name != "array" { fail unexpected(list, "array") }

    var members = list.children.map(text).sorted()
    members.dedup()
    groups[name] = members
  }

  groups
}

// Reads kerning.plist.
pub fn kerning(contents: [u8]) -> Map<Pair, Length> {
  var pairs = Map<Pair, Length>()
  for (first, seconds) in entries(top(contents)) {
    for (second, amount) in entries(seconds) { pairs[Pair { first, second }] = length(amount) }
  }

  pairs
}

// Reads the size of the em from fontinfo.plist.
pub fn em(contents: [u8]) -> Length {
  for (key, value) in entries(top(contents)) {
    if key != "unitsPerEm" { continue }
    size = length(value)
    if size <= 0 { fail Malformed { why: "unitsPerEm isn't above zero" } }
    return size
  }

  usual_em
}

// Reads metainfo.plist, and returns the version of the format if it's 1 or 2.
pub fn old_version(contents: [u8]) -> Int? {
  (_, value) = try entries(top(contents)).first_where(entry => entry.0 == "formatVersion")
  given = length(value)
  [1, 2].first_where(version => given == version * per_unit)
}

fn top(contents: [u8]) -> Element {
  var root = element.parse(contents)
  if root.name == "plist" and root.children.size == 1 { return root.children.remove(0) }
  fail Malformed { why: "it isn't a property list" }
}

fn entries(dict: Element) -> List<(Text, Element)> {
  if dict.name != "dict" { fail unexpected(dict, "dict") }

  var found = List<(Text, Element)>()
  for entry in dict.children.chunks(2) {
    [key, value] = entry else fail Malformed { why: "a key has no value" }
    if key.name != "key" { fail unexpected(key, "key") }
    found.push((key.text, value))
  }

  found.sort_by(entry => entry.0[..])
  found
}

fn text(value: Element) -> Text {
  if value.name != "string" { fail unexpected(value, "string") }
  value.text
}

fn length(value: Element) -> Length {
  if value.name != "integer" and value.name != "real" { fail unexpected(value, "integer") }
  glif.fixed(value.text, per_unit)
}

fn unexpected(found: Element, wanted: Str) -> Malformed {
  Malformed { why: "it has <{found.name}> where <{wanted}> belongs" }
}
