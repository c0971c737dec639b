import ./fixtures { built, sample_font }

test "a change is followed through parts of parts, by the shortest way" {
  reached = spread(sample_font(), ["o"])
  expect reached.keys() == ["o", "oacute", "o-cy", "omicron", "omicrontonos"]
  expect reached["omicrontonos"] == Trail { through: "omicron", origin: "o", steps: 2 }
  expect spread(sample_font(), ["o", "acute"])["omicrontonos"].origin == "acute"
}

test "a change is followed around a circle, and from a glyph that's gone" {
  var typeface = Font {}
  typeface.glyphs["hen"] = built("", "egg")
  typeface.glyphs["egg"] = built("", "hen shell")
  expect spread(typeface, ["shell"]).keys() == ["shell", "egg", "hen"]
}
