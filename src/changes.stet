// Finds what the designer really changed between two versions of a font.
import ./font { Font, Pair }
import ./glyph { Glyph }

// A way in which a glyph can differ. `is_borrowed` says that the glyphs built from it are affected,
// and `is_shape` that its spacing may no longer suit its groups.
pub table Edit | label: Str                  | is_borrowed: Bool | is_shape: Bool {
  added        | "added"                     | true              | true
  removed      | "removed"                   | true              | true
  outline      | "outline changed"           | true              | true
  parts        | "parts changed"             | true              | true
  width        | "width changed"             | true              | true
  height       | "height changed"            | true              | false
  anchors      | "attachment points changed" | true              | false
  characters   | "characters changed"        | false             | false
}

// The glyph has appeared or gone, or has another outline, other parts or another width.
pub spec fn is_reshaped(before: Font, after: Font, name: Str) -> Bool {
  was = before.glyphs.get(name) else return after.glyphs.has(name)
  now = after.glyphs.get(name) else return true
  was.contours != now.contours or was.parts != now.parts or was.width != now.width
}

// The glyph has other attachment points or another height, which don't bear on its spacing.
pub spec fn is_refitted(before: Font, after: Font, name: Str) -> Bool {
  before.glyphs.get(name) is some(was)
    and after.glyphs.get(name) is some(now)
    and (was.anchors != now.anchors or was.height != now.height)
}

pub fn edits_of(name: Str, before: Font, after: Font) -> List<Edit> {
  claim result.is_empty() == (before.glyphs.get(name) == after.glyphs.get(name))
  claim if is_reshaped(before, after, name) {
    result.any(kind => kind.is_shape and kind.is_borrowed)
  }

  claim if is_refitted(before, after, name) { result.any(kind => kind.is_borrowed) }

  was = before.glyphs.get(name) else return if after.glyphs.has(name) { [:added] } else { [] }
  now = after.glyphs.get(name) else return [:removed]
  differences(was, now)
}

fn differences(was: Glyph, now: Glyph) -> List<Edit> {
  claim result.is_empty() == (was == now)
  claim result.has(:outline) == (was.contours != now.contours)
  claim result.has(:parts) == (was.parts != now.parts)
  claim result.has(:width) == (was.width != now.width)
  claim result.has(:height) == (was.height != now.height)
  claim result.has(:anchors) == (was.anchors != now.anchors)

  var edits = List<Edit>()
  if was.contours != now.contours { edits.push(:outline) }
  if was.parts != now.parts { edits.push(:parts) }
  if was.width != now.width { edits.push(:width) }
  if was.height != now.height { edits.push(:height) }
  if was.anchors != now.anchors { edits.push(:anchors) }
  if was.characters != now.characters { edits.push(:characters) }
  edits
}

pub fn edited_glyphs(before: Font, after: Font) -> Map<Text, List<Edit>> {
  claim every name: Text {
    result.has(name) == (before.glyphs.get(name) != after.glyphs.get(name))
  }

  claim every name, edits in result {
    if is_reshaped(before, after, name) { edits.any(kind => kind.is_shape and kind.is_borrowed) }
  }

  claim every name, edits in result {
    if is_refitted(before, after, name) { edits.any(kind => kind.is_borrowed) }
  }

  var edited = Map<Text, List<Edit>>()
  for name in after.glyphs.keys() + before.glyphs.keys() {
    edits = edits_of(name, before, after)
    if not edits.is_empty() { edited[name] = edits }
  }

  edited
}

// The pair was added, removed or given another amount, and it isn't just an idle zero that has come
// or gone.
pub spec fn is_rekerned(before: Font, after: Font, pair: Pair) -> Bool {
  before.kerning.get(pair) != after.kerning.get(pair)
    and (before.kerning.has(pair) or not after.idle_pairs().has(pair))
    and (after.kerning.has(pair) or not before.idle_pairs().has(pair))
}

pub fn edited_pairs(before: Font, after: Font) -> List<Pair> {
  claim if before.kerning == after.kerning { result.is_empty() }
  claim every pair: Pair { result.has(pair) == is_rekerned(before, after, pair) }

  (was_idle, is_idle) = (before.idle_pairs(), after.idle_pairs())
  after.kerning.keys().filter(pair => {
    if before.kerning.has(pair) {
      before.kerning.get(pair) != after.kerning.get(pair)
    } else {
      not is_idle.has(pair)
    }
  }) + before.kerning.keys().filter(pair => not after.kerning.has(pair) and not was_idle.has(pair))
}

pub spec fn is_member(typeface: Font, group: Str, name: Str) -> Bool {
  typeface.groups.get(group) is some(members) and members.has(name)
}

// Returns each glyph and group where the glyph is a member in `version` but not in `other`.
pub fn members_only_in(version: Font, other: Font) -> List<(Text, Text)> {
  claim if version.groups == other.groups { result.is_empty() }
  claim every group: Text, name: Text {
    if is_member(version, group, name) and not is_member(other, group, name) {
      result.has((name, group))
    }
  }

  var found = List<(Text, Text)>()
  for group, members in version.groups {
    invariant every done: Text, name: Text {
      if not _rest.has(done)
          and is_member(version, done, name)
          and not is_member(other, done, name) {
        found.has((name, done))
      }
    }

    kept = if other.groups.get(group) is some(others) { Set.of(others) } else { Set<Text>() }
    found.append(
      members.filter(member => not kept.has(member)).map(member => (copy member, copy group))
    )
  }

  found
}
