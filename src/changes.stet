// Finds what the designer really changed between two versions of a font.
import ./font { Font, Pair }
import ./glyph { Glyph }

// A way in which a glyph can differ. `is_borrowed` says that the glyphs built from it are affected,
// and `is_shape` that its spacing may no longer suit its groups.
pub table Edit | label: Str                  | is_borrowed: Bool | is_shape: Bool {
  added        | "added"                     | true              | true
  removed      | "removed"                   | true              | true
  outline      | "outline changed"           | true              | true
  parts        | "parts changed"             | true              | true
  width        | "width changed"             | true              | true
  height       | "height changed"            | true              | false
  anchors      | "attachment points changed" | true              | false
  characters   | "characters changed"        | false             | false
}

pub fn edits_of(name: Str, before: Font, after: Font) -> List<Edit> {
  claim result.is_empty() == (before.glyphs.get(name) == after.glyphs.get(name))

  was = before.glyphs.get(name) else return if after.glyphs.has(name) { [:added] } else { [] }
  now = after.glyphs.get(name) else return [:removed]
  differences(was, now)
}

fn differences(was: Glyph, now: Glyph) -> List<Edit> {
  claim result.is_empty() == (was == now)

  var edits = List<Edit>()
  if was.contours != now.contours { edits.push(:outline) }
  if was.parts != now.parts { edits.push(:parts) }
  if was.width != now.width { edits.push(:width) }
  if was.height != now.height { edits.push(:height) }
  if was.anchors != now.anchors { edits.push(:anchors) }
  if was.characters != now.characters { edits.push(:characters) }
  edits
}

pub fn edited_glyphs(before: Font, after: Font) -> Map<Text, List<Edit>> {
  claim every name: Text {
    result.has(name) == (before.glyphs.get(name) != after.glyphs.get(name))
  }

  claim every name, edits in result { edits == edits_of(name, before, after) }

  var edited = Map<Text, List<Edit>>()
  for name in after.glyphs.keys() + before.glyphs.keys() {
    edits = edits_of(name, before, after)
    if not edits.is_empty() { edited[name] = edits }
  }

  edited
}

// Returns the kerning pairs that were added, removed or given another amount.
pub fn edited_pairs(before: Font, after: Font) -> List<Pair> {
  claim every pair: Pair {
    result.has(pair) == (before.kerning.get(pair) != after.kerning.get(pair))
  }

  after.kerning.keys().filter(pair => before.kerning.get(pair) != after.kerning.get(pair))
    + before.kerning.keys().filter(pair => not after.kerning.has(pair))
}

// Returns each glyph and group where the glyph is a member in `version` but not in `other`.
pub fn members_only_in(version: Font, other: Font) -> List<(Text, Text)> {
  claim if version.groups == other.groups { result.is_empty() }

  var found = List<(Text, Text)>()
  for group, members in version.groups {
    kept = if other.groups.get(group) is some(others) { Set.of(others) } else { Set<Text>() }
    for member in members {
      if not kept.has(member) { found.push((member, group)) }
    }
  }

  found
}
