import ./fixtures { drawn, sample_font }
import ./font { Pair }

test "a word's script is that of its first letter" {
  expect of_word("«дом»", Font {}) == :cyrillic and of_word("1a", Font {}) == :latin
  expect of_word("2027", Font {}) == :common
  expect of_word("/acute/omicron", sample_font()) == :greek
}

test "a glyph's script comes from its characters, or else from its name" {
  var after = sample_font()
  after.glyphs["f_t.alt"] = drawn("")
  after.glyphs.swap_remove("д")
  expect of_subject(:glyph("o-cy"), sample_font(), after) == :cyrillic
  expect of_subject(:glyph("д"), sample_font(), after) == :cyrillic
  expect of_subject(:glyph("f_t.alt"), sample_font(), after) == :latin
  expect of_subject(:attachment("acute", "top"), sample_font(), after) == :common
  expect of_subject(:pair(Pair { first: ",", second: "public.kern2.round" }), Font {}, after)
    == :latin
}
