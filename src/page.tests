import ./fixtures { built, drawn, sample_font }
import ./font { Font }

// Returns the last sheet's page.
fn page_for(word: Str, change: fn(edit Font)) -> Text {
  var edited = sample_font()
  change(edit edited)
  (before, after) = (Version.of(sample_font()), Version.of(edited))
  consequences = impact.consequences(before, after)
  whole = Report { number: 1, before, after, consequences, problems: after.assembly.problems }
  planned = sheets.plan(consequences, [word], before, after)
  draw(whole, planned[planned.size - 1]).into_text()
}

test "a word is drawn as it is and as it was, with the affected glyphs marked" {
  text = page_for("fó", (edit f) => f.glyphs["acute"].contours = drawn("", 120).contours)
  expect text.contains("<use class='plain' href='#after-0' x='0' y='0'/>")
  expect text.contains("<use class='affected' href='#after-1' x='500' y='0'/>")
  expect text.contains(
    "<g id='after-1'><path d=''/><use href='#after-2' transform='matrix(1 0 0 1 0 0)'/>"
  )
  expect text.contains("<g id='after-2'><path d='M0 0L120 0L120 120L0 0Z'/></g>")
  expect text.contains("<g id='before-2'><path d='M0 0L100 0L100 100L0 0Z'/></g>")
  expect text.contains("<li>oacute (ó): borrows acute (outline changed)</li>")
}

test "a word with a new glyph has no previous version, and is escaped" {
  text = page_for("a<a", (edit f) => f.glyphs["less"] = drawn("<"))
  expect text.contains("<h2>a&lt;a</h2>") and not text.contains("word before")
}

test "a glyph on a circle is drawn without the part that leads back to it" {
  text = page_for("x", (edit f) => f.glyphs["x"] = built("x", "x a"))
  expect text.contains(
    "<g id='after-0'><path d=''/><use href='#after-1' transform='matrix(1 0 0 1 0 0)'/></g>"
  )
  expect text.contains("<li>circular borrowing: x borrows itself</li>")
}
