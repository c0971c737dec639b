import ./fixtures { anchor, built, drawn, sample_font }

const round = "public.kern2.round"

fn after_edit(change: fn(edit Font)) -> Font {
  var edited = sample_font()
  change(edit edited)
  edited
}

fn affected_by(change: fn(edit Font)) -> Map<Text, Cause> {
  affected_glyphs(sample_font(), after_edit(change))
}

test "a new outline reaches the glyphs built from it, and its group, but not their borrowers" {
  affected = affected_by((edit f) => f.glyphs["o"].contours[0][0].x += 1)
  expect affected.keys().join(" ") == "o oacute o-cy omicron omicrontonos c e"
  expect affected["o"] == :edited([:outline])
  expect affected["omicrontonos"] == :borrows("omicron", "o")
  expect affected["c"] == :shares_group(round, "o")
}

test "a group is reached through a borrowed part" {
  var before = sample_font()
  before.groups["public.kern1.cy"] = ["o-cy", "not-drawn-yet", "д"]
  var after = copy before
  after.glyphs["o"].width += 1
  affected = affected_glyphs(before, after)
  expect affected["д"] == :shares_group("public.kern1.cy", "o-cy")
  expect not affected.has("not-drawn-yet")
}

test "a moved attachment point reaches the glyphs that borrow it, and leaves spacing alone" {
  after = after_edit((edit f) => f.glyphs["e"].anchors = [anchor("top", 260, 500)])
  expect consequences(Version.of(sample_font()), Version.of(after))
      .map(each_one => each_one.subject)
    == [:glyph("e"), :glyph("eacute"), :attachment("e", "top"), :attachment("eacute", "top")]
}

test "a new character for a glyph affects only that glyph" {
  expect affected_by((edit f) => f.glyphs["o"].characters.push('º')).keys() == ["o"]
}

test "an edit of kerning reaches both sides of the pair" {
  pair = Pair { first: "T", second: round }
  after = after_edit((edit f) => f.kerning[pair] = -70_000)
  all = consequences(Version.of(sample_font()), Version.of(after))
  expect all.map(each_one => each_one.subject)
    == [:glyph("T"), :glyph("c"), :glyph("e"), :glyph("o"), :pair(pair)]
  expect all[4].cause == :amount(-80_000, -70_000)
}

test "an edit of a group affects the glyphs that joined or left it" {
  expect affected_by((edit f) => f.groups[round] = ["e", "o", "q"])
    == Map.of_pairs([("q", Cause.joined(round)), ("c", Cause.left(round))])
}

// A small world, where glyphs often borrow each other, go missing and share groups.
type Name = a | b | c | d | e
type Sketch { is_large: Bool, has_anchor: Bool, is_typed: Bool, bases: List<Name> }

fn font_of(sketches: [(Name, Sketch)], groups: [List<Name>]) -> Font {
  var result = Font {}
  for (name, sketch) in sketches {
    var made =
      drawn(if sketch.is_typed { name.name } else { "" }, if sketch.is_large { 9 } else { 1 })
    made.parts = built("", sketch.bases.first_items(2).map(base => base.name).join(" ")).parts
    if sketch.has_anchor { made.anchors = [anchor("top", 0, 0)] }
    result.glyphs[name.name] = made
  }

  for at, members in groups {
    result.groups["public.kern1.{at}"] = members.map(name => copy name.name)
  }

  result
}

// Whether the glyph differs, or any of its parts, down to this depth.
fn differs_within(before: Font, after: Font, name: Str, counts_anchors: Bool, depth: Int) -> Bool {
  if before.glyphs.has(name) != after.glyphs.has(name) { return true }
  now = after.glyphs.get(name) else return false
  was = before.glyphs[name]
  was.contours != now.contours
    or was.parts != now.parts
    or (counts_anchors and was.anchors != now.anchors)
    or (depth > 0
      and now.parts.any(
        part => differs_within(before, after, part.base, counts_anchors, depth - 1)
      ))
}

test "the affected glyphs are just those that a slow model finds" (
  sketches: List<(Name, Sketch)>,
  redrawn: List<(Name, Sketch)>,
  removed: Name?,
  groups: List<List<Name>>,
) {
  before = font_of(sketches, groups)
  var after = font_of(sketches + redrawn.first_items(2), groups)
  if removed is some(gone) { after.glyphs.swap_remove(gone.name) }

  affected = affected_glyphs(before, after)
  for name in Name.all {
    is_beside_reshaped = groups.any(members => {
      members.has(name)
        and members.any(other => differs_within(before, after, other.name, false, 5))
    })

    expect affected.has(name.name)
      == (before.glyphs.get(name.name) != after.glyphs.get(name.name)
        or differs_within(before, after, name.name, true, 5)
        or (after.glyphs.has(name.name) and is_beside_reshaped))
  }
}
