import ./fixtures { plan_of, sample_font }

// Plans the proof of an edit to these glyphs, and lists each sheet's words and what it has none
// for.
fn outline(edited: [Str], words: Str) -> Text {
  var typeface = sample_font()
  for name in edited { typeface.glyphs[name].width += 1 }
  planned = plan_of(sample_font(), typeface, words)
  planned.sheets
    .map(sheet => {
      lacking = sheet.unsampled.map(thing => "{planned.consequences[thing].subject}")
      "{sheet.script.name}: {(sheet.samples.map(sample => copy sample.word) + lacking).join(" ")}"
    })
    .join("; ")
}

test "each script has its own words, and its own list of glyphs with none" {
  expect outline(["o"], "toe fat coe cód дом το")
    == "cyrillic: дом; greek: το glyph(\"omicrontonos\"); latin: coe cód"
}

test "punctuation is shown in every script that has a word for it" {
  expect outline([","], "a, дом, το") == "cyrillic: дом,; latin: a,"
  expect outline([","], "a дом") == "common: glyph(\",\")"
}

test "with no change there's no sheet" { expect outline([], "toe дом") == "" }
