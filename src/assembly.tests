import ./fixtures { anchor, built, sample_font }

test "a sound font has no problems" {
  whole = assemble(sample_font())
  expect whole.problems == [] and whole.glyphs.all((_, each_glyph) => not each_glyph.is_incomplete)
}

test "circles and missing parts are reported, and the rest of each glyph is kept" {
  var typeface = sample_font()
  typeface.glyphs["hen"] = built("", "egg a")
  typeface.glyphs["egg"] = built("", "hen")
  typeface.glyphs["narcissus"] = built("", "narcissus")
  typeface.glyphs["omelet"] = built("", "egg")
  typeface.glyphs["o"] = built("o", "bowl bowl c")

  whole = assemble(typeface)
  expect whole.problems.map(Problem.describe) == [
    "missing part: o borrows bowl, which isn't in the font",
    "circular borrowing: egg, hen borrow from each other",
    "circular borrowing: narcissus borrows itself",
  ]
  expect whole.glyphs["hen"].parts == [Part { base: "a" }]
  expect whole.glyphs["omelet"].parts == [Part { base: "egg" }]
  expect whole.glyphs.keys().filter(name => whole.glyphs[name].is_incomplete).sorted().join(" ")
    == "egg hen narcissus o o-cy oacute omelet omicron omicrontonos"
}

test "attachment points are borrowed through parts, and move with them" {
  var typeface = sample_font()
  typeface.glyphs["omicron"].parts = [Part { base: "o", x_scale: -1_000_000, x: 600_000 }]
  typeface.glyphs["oacute"].parts[0].y = 500_000
  typeface.glyphs["o-cy"].anchors = [anchor("top", 1, 2)]
  typeface.glyphs["twice"] = built("", "acute acute")
  typeface.glyphs["twice"].parts[1].y = 150_000

  glyphs = assemble(typeface).glyphs
  expect glyphs["omicrontonos"].anchors["top"] == Spot { x: 350.0, y: 500.0 }
  expect glyphs["oacute"].anchors == Map.of_pairs([("top", Spot { x: 50.0, y: 650.0 })])
  expect glyphs["o-cy"].anchors["top"] == Spot { x: 1.0, y: 2.0 }
  expect glyphs["twice"].anchors["_top"].y == 0.0 and glyphs["twice"].anchors["top"].y == 300.0
}

test "a very long chain of parts needs no deep recursion" {
  var typeface = sample_font()
  for link in 0..30_000 { typeface.glyphs["g{link}"] = built("", "g{link + 1}") }
  typeface.glyphs["g30000"] = built("", "o")
  expect assemble(typeface).glyphs["g0"].anchors["top"] == Spot { x: 250.0, y: 500.0 }
}
