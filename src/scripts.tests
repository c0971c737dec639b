import ./fixtures { drawn, sample_font }
import ./font { Pair }

test "a word's script is that of its first letter" {
  expect of_word("«дом»", Font {}) == :cyrillic and of_word("1a", Font {}) == :latin
  expect of_word("2027", Font {}) == :common
  expect of_word("/acute/omicron", sample_font()) == :greek
}

// These are a Persian and a Devanagari digit, an Arabic percent sign, a Devanagari vowel sign, a
// Hebrew hyphen, a Roman numeral and a letter of no one script.
test "only a word with no letter of a script goes by its other characters" {
  other = each('\u{6f1}', '\u{967}', '\u{66a}', '\u{93f}', '\u{5be}', 'Ⅷ', '\u{2bc}')
  (word, script) = each(("km", Script.latin), ("век", Script.cyrillic), ("אב", Script.hebrew))
  expect of_word("{other}{word}", Font {}) == script
  expect of_word("1{other}\u{2bc}", Font {}) == unicode.script(other)
}

test "a word that names its glyphs goes by the first that has a script, even a digit" {
  var typeface = sample_font()
  typeface.glyphs["one-persian"] = drawn("\u{6f1}")
  expect of_word("/one-persian/n", typeface) == :arabic
}

test "a glyph's script comes from its characters, or else from its name" {
  var after = sample_font()
  after.glyphs["f_t.alt"] = drawn("")
  after.glyphs.swap_remove("д")
  expect of_subject(:glyph("o-cy"), sample_font(), after) == :cyrillic
  expect of_subject(:glyph("д"), sample_font(), after) == :cyrillic
  expect of_subject(:glyph("f_t.alt"), sample_font(), after) == :latin
  expect of_subject(:attachment("acute", "top"), sample_font(), after) == :common
  expect of_subject(:pair(Pair { first: ",", second: "public.kern2.round" }), Font {}, after)
    == :latin
}

test "a word is mixed if it has letters of two scripts, wherever they are" {
  expect is_mixed(each("\u{441}ontrol", "πεδίοpg", "n\u{43e}n", "1n-д", "n\u{2bc}д", "אب", "日のn"))
}

test "a word of one script, or of none, isn't mixed" {
  expect not is_mixed(each("", "2027", "café", "Straße", "дом", "πεδίο", "אב", "हिन्दी", "ªb"))
}

// These are an Arabic digit, comma and mark, a Devanagari vowel sign, a Cyrillic mark, a Hebrew
// hyphen, a Roman numeral and a private character.
test "what isn't a letter doesn't make a word mixed, even if it belongs to a script" {
  other = each('\u{661}', '\u{60c}', '\u{656}', '\u{93f}', '\u{483}', '\u{5be}', 'Ⅷ', '\u{e000}')
  word = each("no", "το")
  expect not is_mixed("{word}{other}") and not is_mixed("{other}{word}")
}

// These are an apostrophe, the micro sign, the tatweel, kana's long vowel and a bold A.
test "a letter of no one script doesn't make a word mixed" {
  letter = each('\u{2bc}', '\u{b5}', '\u{640}', '\u{30fc}', '\u{1d400}')
  word = each("no", "дом", "日の")
  expect not is_mixed("{word}{letter}") and not is_mixed("{letter}{word}")
}

test "the scripts that are written with Han count as one, but keep their own sheets" {
  letters = "日のカ한ㄅ".char_list()
  (first, second) = (letters[each(0..5)], letters[each(0..5)])
  expect not is_mixed("{first}{second}") and is_mixed("{first}{second}n")
  expect of_word("{first}{second}", Font {}) == unicode.script(first)
}

test "a word that names its glyphs is never mixed" {
  expect not is_mixed("/n/д") and is_mixed("n/д")
}
