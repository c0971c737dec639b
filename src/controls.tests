import ./fixtures { anchor, built, drawn, example_font }
import ./font { Font, Pair }
import ./glyph { Glyph }

// Returns the string of each consequence of the edit, when there are no words at all.
fn strings(recorded: Font, change: fn(edit Font)) -> List<Text> {
  var edited = copy recorded
  change(edit edited)
  (before, after) = (Version.of(recorded), Version.of(edited))
  consequences = impact.consequences(before, after)
  found = strings_for(sheets.plan(consequences, [], 0, before, after), consequences, before, after)
  List.filled_by(consequences.size, thing => found[thing] else "none")
}

fn widening(name: Str, extras: Str) -> Text {
  strings(example_font(extras), (edit f) => f.glyphs[name].width += 1)[0]
}

test "the control letters go by the sheet, and by the glyph's case" {
  extras = "H En-cy=Н De-cy=Д Eta=Η eta=η Phi=Φ Dz=ǅ zero=0 one=1 at=@"
  expect ["T", "n", "Dz", "De-cy", "o-cy", "Phi", "omicron", "one", "at"].map(
    name => widening(name, extras)
  )
    == [
      "/H/H/T/H/H",
      "/n/n/n/n/n",
      "/H/H/Dz/H/H",
      "/En-cy/En-cy/De-cy/En-cy/En-cy",
      "/en-cy/en-cy/o-cy/en-cy/en-cy",
      "/Eta/Eta/Phi/Eta/Eta",
      "/eta/eta/omicron/eta/eta",
      "/zero/zero/one/zero/zero",
      "/n/n/at/n/n",
    ]
}

test "a glyph with no character goes by the glyph that its name begins with" {
  expect ["T.alt", "T_n.liga", "n.sc", "_stem"].map(name => widening(name, "H {name}="))
    == ["/H/H/T.alt/H/H", "/H/H/T_n.liga/H/H", "/n/n/n.sc/n/n", "/n/n/_stem/n/n"]
}

test "the core is doubled on other sheets, or if a control letter that's needed is missing" {
  expect ["alef", "T", "one"].map(name => widening(name, "alef=א one=1"))
    == ["/alef/alef", "/T/T", "/one/one"]
}

test "a new glyph has a string, and a removed one has none" {
  expect strings(example_font(), (edit f) => f.glyphs["x"] = drawn("x")) == ["/n/n/x/n/n"]
  expect strings(example_font("x"), (edit f) => _ = f.glyphs.swap_remove("x")) == ["none"]
}

test "a glyph that a word can't name is in no string" {
  expect widening("n/o", "n/o=x") == "none" and widening("T", "n/o=H") == "/T/T"
}

// A glyph with these attachment points, whose names are separated by spaces.
fn fitted(typed: Str, points: Str) -> Glyph {
  Glyph { ..drawn(typed), anchors: points.words().map(name => anchor(name, 0, 0)) }
}

// The grave only goes on the acute, and the tilde only on the grave.
fn stacking_font() -> Font {
  var made = example_font("H")
  made.glyphs.swap_remove("oacute")
  made.glyphs["acutecomb"] = fitted("\u{301}", "_top above")
  made.glyphs["gravecomb"] = fitted("\u{300}", "_above higher")
  made.glyphs["atilde"] = fitted("\u{303}", "_higher")
  made
}

test "a mark comes after all the glyphs that it takes to attach it" {
  expect strings(stacking_font(), (edit f) => f.glyphs["atilde"].width += 1)
    == ["/n/n/c/acutecomb/gravecomb/atilde/n/n"]

  // This one borrows the acute's point, and so saves a glyph.
  var recorded = stacking_font()
  recorded.glyphs["oacute"] = built("ó", "o acutecomb")
  expect strings(recorded, (edit f) => f.glyphs["atilde"].width += 1)
    == ["/n/n/oacute/gravecomb/atilde/n/n"]
}

test "a mark prefers a base of its sheet's script, and is alone if it has none" {
  var recorded = example_font("H")
  recorded.glyphs["ring"] = fitted("◌", "top")
  recorded.glyphs["ogonek"] = fitted("\u{328}", "_tail")
  expect strings(recorded, (edit f) => f.glyphs["acutecomb"].height += 1)[0]
    == "/n/n/ring/acutecomb/n/n"
  expect strings(recorded, (edit f) => f.glyphs["ogonek"].height += 1) == ["/n/n/ogonek/n/n"]
}

test "a mark's point for other marks takes three glyphs, also if it was removed" {
  is_removed = each(false, true)
  found = strings(stacking_font(), (edit f) => {
    if is_removed {
      f.glyphs["acutecomb"].anchors.pop()
    } else {
      f.glyphs["acutecomb"].anchors[1].y = 1
    }
  })

  expect found.last() == "/n/n/c/acutecomb/gravecomb/n/n"
}

test "a point is shown by a mark that uses it, and not by one that would use another" {
  var recorded = example_font("H")
  recorded.glyphs["T"] = fitted("T", "bottom side top")
  recorded.glyphs["a"] = fitted("\u{323}", "_bottom _top")
  expect strings(recorded, (edit f) => for edit point in f.glyphs["T"].anchors { point.y = 1 })
    == ["/H/H/T/H/H", "/H/H/T/a/H/H", "none", "/H/H/T/acutecomb/H/H"]
  expect strings(recorded, (edit f) => f.glyphs["a"].anchors[1].y = 1)
    == ["/H/H/T/a/H/H", "/n/n/c/a/n/n"]
}

test "a removed point's string has no glyph that the old font lacks" {
  found = strings(example_font(), (edit f) => {
    f.glyphs["n"].anchors = []
    f.glyphs["a"] = fitted("\u{300}", "_top")
  })

  expect found.last() == "/n/n/n/acutecomb/n/n"

  var recorded = example_font()
  recorded.glyphs["T"] = fitted("T", "top")
  expect strings(recorded, (edit f) => {
    f.glyphs["T"].anchors = []
    f.glyphs["H"] = drawn("H")
  }) == ["/H/H/T/H/H", "/H/H/H/H/H", "/T/acutecomb/T/acutecomb"]
}

fn Font.kern(edit self, first: Str, second: Str, amount: Int) {
  @kerning[Pair { first, second }] = amount
}

test "a pair settles its first glyph first, and prefers its sheet's script" {
  var recorded = example_font("H V A-cy=А")
  recorded.groups["public.kern1.wide"] = ["T", "V"]
  recorded.groups["public.kern2.narrow"] = ["A-cy", "n"]
  recorded.kern("T", "n", 5)
  expect strings(recorded, (edit f) => f.kern("public.kern1.wide", "public.kern2.narrow", 9)) == [
    "/H/H/T/A-cy/H/H",
    "/H/H/V/n/n/n",
    "/T/A-cy/T/A-cy",
    "/H/H/V/n/n/n",
    "/H/H/T/A-cy/H/H",
  ]
}

test "a pair that no two glyphs can use has no string, and its glyphs go without partners" {
  expect strings(example_font("H"), (edit f) => f.kern("T", "gone", 9)) == ["/H/H/T/H/H", "none"]
  expect strings(example_font("H"), (edit f) => f.kern("T", "acutecomb", 9))
    == ["/H/H/T/H/H", "/n/n/c/acutecomb/n/n", "none"]
}

test "a removed pair's string has no glyph that the old font lacks" {
  found = strings(example_font(), (edit f) => {
    f.kerning.clear()
    f.glyphs["H"] = drawn("H")
  })

  expect found.last() == "/T/c/T/c"
}

test "a pair across the end of a run takes a third glyph" {
  recorded = example_font("beh=\u{628} one=1 one-ar=\u{661} period=.")
  expect strings(recorded, (edit f) => f.kern("beh", "one", 9))
    == ["/beh/beh", "/one/one", "/T/beh/one/T/beh/one"]
  expect strings(recorded, (edit f) => f.kern("one-ar", "period", 9)).last()
    == "/one-ar/period/one-ar/one-ar/period/one-ar"
}

test "kerning that changed with a group is set against a neighbor that it changed for" {
  var recorded = example_font("H A V")
  for first in ["A", "V"] { recorded.kern(first, "public.kern2.round", -50) }
  recorded.kern("A", "n", 0)
  recorded.kern("T", "n", -90_000)
  expect strings(recorded, (edit f) => f.groups["public.kern2.round"].push("n"))
    == ["/n/n/n/n/n", "/H/H/V/n/n/n"]
}

test "kerning that only changed against a mark has no string" {
  var recorded = example_font()
  recorded.kern("public.kern1.n", "acutecomb", 9)
  expect strings(recorded, (edit f) => f.groups["public.kern1.n"] = ["n"]) == ["/n/n/n/n/n", "none"]
}
