import ./fixtures { built, drawn, sample_font }
import ./font { Font, Pair }

// Lists each script's words, with the numbers of the subjects that they show. Any after a bar are
// forms.
fn offers(words: Str, subjects: [Subject], after: Font = sample_font()) -> Text {
  (written, forms) = words.cut('|')
  usable = Vocabulary {
    written: written.words().map(word => copy word),
    forms: Map.of((forms else "").words().list(), form => (copy form, form.lower_ascii())),
  }

  found = find(usable, subjects, Version.of(sample_font()), Version.of(after))
  found
    .map((script, all) => "{script.name}: {all.map(one => "{one.word}{one.shows}").join(" ")}")
    .join("; ")
}

test "words are sorted into scripts, without those that show nothing or can't be set" {
  expect offers("ode fat дом, zoo toe,", [:glyph("o"), :glyph("o-cy"), :glyph(",")])
    == "latin: ode[0] toe,[0, 2]; cyrillic: дом,[1, 2]"
}

test "an accent or an untyped part is shown inside a letter, and a letter isn't" {
  var typeface = sample_font()
  typeface.glyphs["_stem"] = drawn("")
  typeface.glyphs["e"] = built("e", "_stem")
  expect offers("café", [:glyph("e"), :glyph("acute"), :glyph("_stem")], typeface)
    == "latin: café[1, 2]"
}

test "an untyped part isn't shown inside a letter if it's in a group now, but a mark is" {
  var typeface = sample_font()
  typeface.glyphs["_stem"] = drawn("")
  typeface.glyphs["e"] = built("e", "_stem")
  typeface.glyphs["acute"].width += 1
  typeface.groups[each("public.kern1.stem", "public.kern2.stem")] = ["_stem", "acute"]
  expect offers("café", [:glyph("acute"), :glyph("_stem")], typeface) == "latin: café[0]"
}

test "an attachment point needs a mark on it" {
  expect offers("q aq\u{301} a\u{301}q", [:attachment("q", "top")]) == "latin: aq\u{301}[0]"
}

test "an attachment point that was removed is shown by a word that used to use it" {
  var typeface = sample_font()
  typeface.glyphs["q"].anchors = []
  expect offers("q aq\u{301}", [:attachment("q", "top")], typeface) == "latin: aq\u{301}[0]"
}

test "an attachment point isn't shown by a word whose letter and mark have become one glyph" {
  var before = sample_font()
  before.glyphs.swap_remove("oacute")
  words = Vocabulary { written: ["ó"] }
  found = find(words, [:attachment("o", "top")], Version.of(before), Version.of(sample_font()))
  expect found.is_empty()
}

test "a kerning pair needs a word that it applies to, or that it applied to before its removal" {
  var typeface = sample_font()
  if each(false, true) { typeface.kerning.clear() }
  pair = Pair { first: "T", second: "public.kern2.round" }
  expect offers("oT Tao Toe", [:pair(pair)], typeface) == "latin: Toe[0]"
}

test "a word with a broken glyph is the last resort" {
  var typeface = sample_font()
  typeface.glyphs["a"] = built("a", "a")
  expect offers("ax ox", [:glyph("x")], typeface) == "latin: ox[0] ax[0]"
}

test "a form is offered for all that it shows, if that's something that no written word does" {
  expect offers("fox дом, | Tox Tx ax, a", [:glyph("T"), :glyph("x"), :glyph(",")])
    == "latin: fox[1] Tox[0, 1] Tx[0, 1]; cyrillic: дом,[2]"
}

test "a form isn't offered for a pair, a point or a part that a written word shows" {
  pair = Pair { first: "T", second: "public.kern2.round" }
  subjects: List<Subject> = [:pair(pair), :attachment("q", "top"), :glyph("acute")]
  expect offers("To q\u{301} | Te aq\u{301}", subjects) == "latin: To[0] q\u{301}[1, 2]"
  expect offers("é | ó Te", subjects) == "latin: é[2] Te[0]"
}

test "a form comes after the written words, but ahead of any word with a broken glyph" {
  var typeface = sample_font()
  typeface.glyphs["a"] = built("a", "a")
  expect offers("ax ox | Ta To", [:glyph("x"), :glyph("T")], typeface)
    == "latin: ox[0] To[1] ax[0] Ta[1]"
}

test "a glyph's kerning isn't shown by a word that's kerned as it was, with another glyph" {
  var typeface = sample_font()
  typeface.glyphs["c"].characters = ['a']
  typeface.glyphs["a"].characters = ['c']
  typeface.groups["public.kern2.round"] = ["a", "e", "o"]
  expect offers("Tc Ta /T/a", [:kerning("a", :second)], typeface) == "latin: /T/a[0]"
}

test "a glyph's kerning is shown by a word with a new glyph, but not against that glyph" {
  var typeface = sample_font()
  typeface.glyphs["Z"] = drawn("Z")
  typeface.groups["public.kern2.round"] = ["e", "o"]
  typeface.kerning[Pair { first: "Z", second: "c" }] = -10_000
  expect offers("Zc ZTc", [:kerning("c", :second)], typeface) == "latin: ZTc[0]"
}

test "no kerning is shown across the end of a left-to-right run" {
  var typeface = sample_font()
  typeface.glyphs["T"].characters = ['ב']
  typeface.groups["public.kern2.round"] = ["a"]
  pair = Pair { first: "T", second: "public.kern2.round" }
  expect offers("/T/a", [:pair(pair), :kerning("a", :second)], typeface) == ""
}

test "a mixed word isn't offered for a pair, a point or a part that another word or form shows" {
  pair = Pair { first: "T", second: "public.kern2.round" }
  subjects: List<Subject> = [:pair(pair), :attachment("q", "top"), :glyph("acute")]
  expect offers(each("дTo дq\u{301} To q\u{301}", "дTo дq\u{301} | To q\u{301}"), subjects)
    == "latin: To[0] q\u{301}[1, 2]"
  expect offers("дTo oT", subjects) == "cyrillic: дTo[0]"
}

test "only the first of the mixed words that show the same gap is offered, whatever their scripts" {
  expect offers("a aд дx xaд τx", [:glyph("x"), :glyph("a")]) == "latin: a[1]; cyrillic: дx[0]"
}

test "a mixed form gives way to mixed words that are written" {
  subjects: List<Subject> = [:glyph("a"), :glyph("x"), :glyph("T"), :glyph("f")]
  expect offers("T aд xд | Taxд fд", subjects) == "latin: T[2] aд[0] xд[1] fд[3]"
}

test "a word with a broken glyph is better than a mixed one, and loses a tie if both are mixed" {
  var typeface = sample_font()
  typeface.glyphs["a"] = built("a", "a")
  expect offers("xд ax", [:glyph("x")], typeface) == "latin: ax[0]"
  expect offers("axд xд", [:glyph("x")], typeface) == "latin: xд[0]"
}
