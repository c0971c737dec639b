import ./fixtures { anchor, built, sample_font }
import ./font { Font, Pair }

fn sheets_for(words: Str, change: fn(edit Font)) -> List<Text> {
  var edited = sample_font()
  change(edit edited)
  (before, after) = (Version.of(sample_font()), Version.of(edited))
  consequences = impact.consequences(before, after)
  report = Report { number: 7, before, after, consequences, problems: after.assembly.problems }
  planned = sheets.plan(consequences, words.words().map(word => copy word), before, after)
  planned.map(sheet => report.text(sheet))
}

test "each word says why it was chosen" {
  texts = sheets_for("toe coe cód дом το", (edit f) => f.glyphs["o"].contours[0][0].x += 1)
  expect texts[1] == """
    Proof 7: Greek
    1 word for 1 consequence, and 1 with no sample word

    το
      omicron (ο): borrows o (outline changed)

    NO SAMPLE WORD
      omicrontonos (ό): borrows omicron, which is built from o (outline changed)

    """
  expect texts[2] == """
    Proof 7: Latin
    2 words for 4 consequences, and 0 with no sample word

    coe
      o: outline changed
      c: spaced like o in public.kern2.round
      e: spaced like o in public.kern2.round

    cód
      oacute (ó): borrows o (outline changed)

    """
}

test "attachment points, groups, kerning and problems are explained" {
  texts = sheets_for("Tq\u{301}", (edit f) => {
    f.glyphs["q"].anchors = [anchor("top", 300, 500)]
    f.kerning[Pair { first: "T", second: "q" }] = -12_500
    f.groups["public.kern2.round"] = ["d", "e", "o"]
    f.glyphs["loop"] = built("", "loop")
  })

  expect texts[0].starts_with("Proof 7: Shared by all scripts\n")
    and texts[0].contains("loop: added")
  expect texts[1] == """
    Proof 7: Latin
    1 word for 4 consequences, and 2 with no sample word

    Tq\u{301}
      q: attachment points changed
      T: kerned by the changed pair T q
      point top of q: marks attach differently
      pair T q: kerning changed from none to -12.5

    NO SAMPLE WORD
      d: joined public.kern2.round
      c: left public.kern2.round

    PROBLEMS
      circular borrowing: loop borrows itself

    """
}

table Letter | glyph: Str | typed: Str {
  a          | "a"        | "a"
  c          | "c"        | "c"
  o          | "o"        | "o"
  oacute     | "oacute"   | "ó"
  cyrillic_o | "o-cy"     | "о"
  omicron    | "omicron"  | "ο"
  comma      | ","        | ","
}

// This reads the finished text, and knows a word's glyphs only by its characters.
test "an affected letter is under a word that has it, or is listed if no word does" (
  edited: List<Letter>,
  words: List<List<Letter>>,
) {
  list = words.map(word => word.map(letter => letter.typed).join("")).join(" ")
  lines = sheets_for(list, (edit f) => {
    for letter in edited { f.glyphs[letter.glyph].width += 1 }
  })
    .join("")
    .lines()
    .map(line => copy line)

  for letter in Letter.all {
    var heading = "", headings = List<Text>()
    for line in lines {
      if not line.starts_with("  ") { heading = line }
      if line.starts_with("  {letter.glyph}:") or line.starts_with("  {letter.glyph} (") {
        headings.push(heading)
      }
    }

    is_affected = edited.has(letter)
      or (edited.has(:o) and letter is not :a | :comma)
      or (edited.has(:c) and letter is :o)
    if not is_affected {
      expect headings == []
    } else if list.contains(letter.typed) {
      expect not headings.is_empty()
      expect headings.all(word => word.contains(letter.typed) and list.words().has(word))
    } else {
      expect headings == ["NO SAMPLE WORD"]
    }
  }
}
