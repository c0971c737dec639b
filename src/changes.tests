import ./fixtures { anchor, drawn, sample_font }

test "each kind of edit is told apart" {
  var after = sample_font()
  after.glyphs["a"] = drawn("a", 410)
  after.glyphs["c"].width += 1
  after.glyphs["c"].height += 1
  after.glyphs["q"].anchors = [anchor("top", 251, 500)]
  after.glyphs["d"].characters = []
  after.glyphs["eacute"].parts[0].x = 5
  after.glyphs["z"] = drawn("z")
  after.glyphs.swap_remove("x")

  edits = edited_glyphs(sample_font(), after)
    .map((name, found) => "{name} {found.map(e => e.name).join("+")}")
  expect edits.sorted().join(", ")
    == "a outline, c width+height, d characters, eacute parts, q anchors, x removed, z added"
}

test "edits of kerning and of groups are found" {
  var after = sample_font()
  (to_round, to_a) =
    (Pair { first: "T", second: "public.kern2.round" }, Pair { first: "T", second: "a" })
  after.kerning = Map.of_pairs([(to_a, -10)])
  after.groups["public.kern2.round"] = ["e", "o", "q"]

  expect edited_pairs(sample_font(), after) == [to_a, to_round]
  expect members_only_in(after, sample_font()) == [("q", "public.kern2.round")]
  expect members_only_in(sample_font(), after) == [("c", "public.kern2.round")]
}

test "a font doesn't differ from itself" (any_font: Font) {
  expect edited_glyphs(any_font, any_font).is_empty()
  expect edited_pairs(any_font, any_font) == [] and members_only_in(any_font, any_font) == []
}
