import ./fixtures { drawn, example_font }
import ./font { Font }

// Returns the string of each consequence of the edit, when there are no words at all.
fn strings(recorded: Font, change: fn(edit Font)) -> List<Text> {
  var edited = copy recorded
  change(edit edited)
  (before, after) = (Version.of(recorded), Version.of(edited))
  consequences = impact.consequences(before, after)
  found = strings_for(sheets.plan(consequences, [], 0, before, after), consequences, before, after)
  List.filled_by(consequences.size, thing => found[thing] else "none")
}

fn widening(name: Str, extras: Str) -> Text {
  strings(example_font(extras), (edit f) => f.glyphs[name].width += 1)[0]
}

test "the control letters go by the sheet, and by the glyph's case" {
  extras = "H En-cy=Н De-cy=Д Eta=Η eta=η Phi=Φ Dz=ǅ zero=0 one=1 at=@"
  expect ["T", "n", "Dz", "De-cy", "o-cy", "Phi", "omicron", "one", "at"].map(
    name => widening(name, extras)
  )
    == [
      "/H/H/T/H/H",
      "/n/n/n/n/n",
      "/H/H/Dz/H/H",
      "/En-cy/En-cy/De-cy/En-cy/En-cy",
      "/en-cy/en-cy/o-cy/en-cy/en-cy",
      "/Eta/Eta/Phi/Eta/Eta",
      "/eta/eta/omicron/eta/eta",
      "/zero/zero/one/zero/zero",
      "/n/n/at/n/n",
    ]
}

test "a glyph with no character goes by the glyph that its name begins with" {
  expect ["T.alt", "T_n.liga", "n.sc", "_stem"].map(name => widening(name, "H {name}="))
    == ["/H/H/T.alt/H/H", "/H/H/T_n.liga/H/H", "/n/n/n.sc/n/n", "/n/n/_stem/n/n"]
}

test "the core is doubled on other sheets, or if a control letter that's needed is missing" {
  expect ["alef", "T", "one"].map(name => widening(name, "alef=א one=1"))
    == ["/alef/alef", "/T/T", "/one/one"]
}

test "a new glyph has a string, and a removed one has none" {
  expect strings(example_font(), (edit f) => f.glyphs["x"] = drawn("x")) == ["/n/n/x/n/n"]
  expect strings(example_font("x"), (edit f) => _ = f.glyphs.swap_remove("x")) == ["none"]
}

test "a glyph that a word can't name is in no string" {
  expect widening("n/o", "n/o=x") == "none" and widening("T", "n/o=H") == "/T/T"
}
